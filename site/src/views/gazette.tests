import test_tabs { BrowserTab, css }
import ../page_helpers {
  forecast, lay, play_week, poll_column, polled, press_all, roving_weeks, start_deal,
  start_first_deal, text_of, totals,
}
import ../rules/rival { Mayor }

with test_tabs

test "the map and the newspaper both give the latest poll" {
  tab = start_first_deal()
  expect polled(tab) == "? ? ? ? ? ? ?"
  play_week(tab, ["Port Grumble", "Gull's End", "Old Crumpet"])
  play_week(tab, ["Mount Smug", "Mount Smug", "Mount Smug"])
  expect polled(tab) == "≈0 ≈0 ≈3 ≈0 ≈12 ≈21 ≈18"
  expect poll_column(tab, 3) == ["18", "21", "12", "0", "3", "0", "0"]
  expect poll_column(tab, 4) == ["+10", "+11", "0", "-1", "+3", "0", "-3"]
  expect tab.texts(css(".poll th")) == ["District", "You", "Mayor", "Mayor's change"]
  expect tab.is_visible("Bunting shortage hits Old Crumpet")
  expect tab.has_text(css(".story"), "busy in Mount Smug")

  // The paper is up to five out about you too, while the map has your exact totals.
  expect poll_column(tab, 2) == ["9", "11", "0", "19", "5", "0", "5"]
  expect totals(tab) == "0 0 9 21 0 16 12"

  // Old Crumpet's 21 could be anything from 16 to 26, on a scale of 32.
  expect tab.attribute(css("#tag-crumpet .certain"), "style") == "width: 50%;"
  expect tab.attribute(css("#tag-crumpet .possible"), "style") == "width: 81%;"

  // One handshake brings Port Grumble's eight seats within the margin of error.
  expect forecast(tab) == ["Yours 9", "Too close 12", "Mayor's 14"]
  lay(tab, 1, "Port Grumble")
  expect forecast(tab) == ["Yours 9", "Too close 20", "Mayor's 6"]
  widths = ["ahead", "unsure", "behind"].map(
    lean => tab.attribute(css(".forecast .lean-{lean}"), "style") else ""
  )
  expect widths == ["flex-grow: 9;", "flex-grow: 20;", "flex-grow: 6;"]
}

test "against Vane alone, every poll comes with a warning, whether or not he's hushed a card yet" {
  mayor = each(Mayor.all)
  warning =
    "Cornelius Vane can hush up a card. Calls made from this poll are true only of what it can see."
  tab = start_deal(1, mayor: mayor)
  for _ in 0..5 {
    play_week(tab, ["Port Grumble", "Gull's End", "Old Crumpet"])
    expect tab.is_visible(warning) == (mayor == :vane)
    expect tab.count(css(".favor-badge")) == tab.count(css(".badges .is-left"))
  }
}

test "each week has its own headline, unless the mayor hasn't been seen" {
  tab = start_deal(13)
  for i, expected in [
    "Mayor sighted in Port Grumble",
    "Bunting shortage hits Mount Smug",
    "Has anyone seen the mayor?",
    "Mayor in late dash for Port Grumble",
  ] {
    press_all(tab, roving_weeks[i])
    expect text_of(tab, ".gazette h2") == expected
  }
}

fn your_figures(tab: BrowserTab) -> List<Int> {
  poll_column(tab, 2).map(figure => figure.to_int() else panic("that isn't a figure"))
}

test "a rise of just 5 doesn't make the news" {
  tab = start_deal(13)
  for week in roving_weeks[..2] { press_all(tab, week) }
  before = your_figures(tab)
  press_all(tab, roving_weeks[2])
  after = your_figures(tab)
  expect List.filled_by(7, i => after[i] - before[i]).max() == 5
  expect text_of(tab, ".story") == "The challenger's movements are a mystery."
}

test "on a phone, the newspaper's corner says when there's a poll to read" {
  tab = start_deal(4242)
  tab.resize(390, 780)
  expect text_of(tab, ".hint") == "The Daily Dither Read it below ↓"
  press_all(tab, "f 6 s 7 a 8 e")
  expect text_of(tab, ".hint") == "The Daily Dither New poll below ↓"
}
