import test_tabs { css, open_tab, wait }
import ./page_helpers {
  forecast, lay, open_save, pick, play_campaign, play_week, poll_column, polled, prompt, start_deal,
  start_first_deal, text_of, totals,
}
import ./rules/helpers { Scene, save_at }
import ./rules/rival { Mayor }

with test_tabs

test "the map names every district, with its seats" {
  tab = start_first_deal()
  expect tab.texts(css(".nameplate .seats")) == ["2", "3", "4", "5", "6", "7", "8"]
  expect tab.texts(css(".nameplate .name")) == [
    "The Nubbin", "Soggy Bottom", "Gull's End", "Mount Smug", "Nether Wallow", "Old Crumpet",
    "Port Grumble",
  ]
}

test "a week can end only when three cards are down" {
  tab = start_first_deal()
  lay(tab, 1, "Port Grumble")
  expect prompt(tab) == "Pick two more cards."
  lay(tab, 2, "Port Grumble")
  expect prompt(tab) == "Pick one more card." and tab.is_disabled("End the week")
  pick(tab, 5)
  tab.click(css(".land-gull"))
  expect tab.texts(css(".address b")) == ["Port Grumble", "Port Grumble", "Gull's End"]
  tab.double_click("End the week")
  expect tab.is_visible("Week 2 of 5") and tab.count(css(".hand .face")) == 5
  expect prompt(tab) == "Pick a card, then a district. You play three a week."
}

test "a fourth card is refused until one is taken back" {
  tab = start_first_deal()
  for place in 1..=4 { lay(tab, place, "Mount Smug") }
  expect prompt(tab) == "Three stunts fill a week. Take one back to make room."
  expect tab.count(css(".hand .laid")) == 3
  pick(tab, 2)
  lay(tab, 4, "The Nubbin")
  expect tab.texts(css(".address b")) == ["Mount Smug", "Mount Smug", "The Nubbin"]
}

test "a card that's been put down again isn't played" {
  tab = start_first_deal()
  pick(tab, 1)
  pick(tab, 1)
  tab.click("Mount Smug")
  expect prompt(tab) == "Pick a card from your hand first." and tab.count(css(".hand .laid")) == 0
}

test "a held card shows what it would add in each district, and then adds just that" {
  tab = start_first_deal()
  pick(tab, 1)
  expect tab.texts(css(".offer")) == ["+8", "+8", "+12 loved", "+8", "+12 loved", "+8", "+12 loved"]
  tab.click("Port Grumble")
  expect tab.count(css(".offer")) == 0
  pick(tab, 2)
  expect tab.texts(css(".offer"))
    == ["+8", "+8", "+9 stale", "+6 stale", "+9 stale", "+8", "+6 stale"]
  tab.click("Gull's End")
  lay(tab, 3, "Port Grumble")
  expect totals(tab) == "0 0 9 0 0 0 24"
  expect tab.texts(css("#pile-grumble li")) == ["12", "12"]
  expect tab.attribute(css("#tag-grumble .yours"), "style") == "width: 75%;"
}

test "taking a card back from the map freshens the one that came after it" {
  tab = start_first_deal()
  lay(tab, 1, "Port Grumble")
  lay(tab, 2, "Gull's End")
  tab.click("Take back the pie contest worth 12")
  expect totals(tab) == "0 0 12 0 0 0 0"
}

test "each district wears its soft spot" {
  tab = start_first_deal()
  for i, stunt in ["baby", "handshake", "pie", "handshake", "pie", "baby", "pie"] {
    expect tab.count(css(".marker:nth-of-type({i + 1}) .soft-spot.tint-{stunt}")) == 1
  }
}

test "the map and the newspaper both give the latest poll" {
  tab = start_first_deal()
  expect polled(tab) == "? ? ? ? ? ? ?"
  play_week(tab, ["Port Grumble", "Gull's End", "Old Crumpet"])
  play_week(tab, ["Mount Smug", "Mount Smug", "Mount Smug"])
  expect polled(tab) == "≈0 ≈0 ≈3 ≈0 ≈12 ≈21 ≈18"
  expect poll_column(tab, 3) == ["18", "21", "12", "0", "3", "0", "0"]
  expect poll_column(tab, 4) == ["+10", "+11", "0", "-1", "+3", "0", "-3"]
  expect tab.texts(css(".poll th")) == ["District", "You", "Mayor", "Mayor's change"]
  expect tab.is_visible("Bunting shortage hits Old Crumpet")
  expect tab.has_text(css(".story"), "busy in Mount Smug")

  // The paper is up to five out about you too, while the map has your exact totals.
  expect poll_column(tab, 2) == ["9", "11", "0", "19", "5", "0", "5"]
  expect totals(tab) == "0 0 9 21 0 16 12"

  // Old Crumpet's 21 could be anything from 16 to 26, on a scale of 32.
  expect tab.attribute(css("#tag-crumpet .certain"), "style") == "width: 50%;"
  expect tab.attribute(css("#tag-crumpet .possible"), "style") == "width: 81%;"

  // One handshake brings Port Grumble's eight seats within the margin of error.
  expect forecast(tab) == ["Yours 9", "Too close 12", "Mayor's 14"]
  lay(tab, 1, "Port Grumble")
  expect forecast(tab) == ["Yours 9", "Too close 20", "Mayor's 6"]
  widths = ["ahead", "unsure", "behind"].map(
    lean => tab.attribute(css(".forecast .lean-{lean}"), "style") else ""
  )
  expect widths == ["flex-grow: 9;", "flex-grow: 20;", "flex-grow: 6;"]
}

test "the deck and the babies run out" {
  tab = start_first_deal()
  expect tab.is_visible("24 cards in the deck") and tab.is_visible("3 babies left")
  expect tab.texts(css(".deck li")) == ["7", "4", "1"]
  lay(tab, 3, "Old Crumpet")
  lay(tab, 5, "The Nubbin")
  expect tab.is_visible("1 baby left") and tab.count(css(".baby.spent")) == 2
  lay(tab, 1, "The Nubbin")
  tab.click("End the week")
  expect tab.is_visible("18 cards in the deck") and tab.is_visible("1 baby left")
  expect tab.texts(css(".deck li")) == ["5", "3", "1"]
  for _ in 2..5 { play_week(tab, ["Mount Smug", "Mount Smug", "Mount Smug"]) }
  expect tab.is_visible("The deck is empty") and tab.count(css(".heap .back")) == 0
  for place in 1..=5 {
    if tab.has_text(css(".hand li:nth-child({place})"), "Kiss a baby") {
      lay(tab, place, "Gull's End")
    }
  }

  expect tab.is_visible("Out of babies")
}

test "the rules state the tiebreak, and reading them doesn't disturb the week" {
  tab = start_first_deal()
  lay(tab, 1, "Port Grumble")
  tab.click("How to play")
  expect tab.has_text(css("dialog"), "A tie goes to whoever first played there in an earlier week.")
  tab.click("Got it")
  expect tab.count(css("dialog")) == 0 and prompt(tab) == "Pick two more cards."
}

test "the rules explain each favor" {
  tab = open_tab("/")
  tab.click("How to play")
  for words in [
    "only one in any week",
    "loses nothing to staleness",
    "polls never include it",
    "the mayor's exact totals",
  ] {
    expect tab.has_text(css("dialog"), words)
  }
}

test "the rules explain starting the week over, and give its key" {
  tab = open_tab("/")
  tab.click("How to play")
  rules = text_of(tab, "dialog dd")
  for words in ["“Restart week” takes back", "poll stays spent.", "X starts the week over"] {
    expect rules.contains(words)
  }
}

test "the rules say what goes on the record" {
  tab = open_tab("/")
  tab.click("How to play")
  for words in [
    "A deal counts once against each mayor",
    "all 5 weeks",
    "A replay after that adds nothing",
  ] {
    expect tab.has_text(css("dialog"), words)
  }
}

test "against Vane alone, every poll comes with a warning, whether or not he's hushed a card yet" {
  mayor = each(Mayor.all)
  warning =
    "Cornelius Vane can hush up a card. Calls made from this poll are true only of what it can see."
  tab = start_deal(1, mayor: mayor)
  for _ in 0..5 {
    play_week(tab, ["Port Grumble", "Gull's End", "Old Crumpet"])
    expect tab.is_visible(warning) == (mayor == :vane)
    expect tab.count(css(".favor-badge")) == tab.count(css(".badges .is-left"))
  }
}

test "on every screen, the keyboard can reach each tooltip that says more than its picture" {
  scene = each(Scene.all)
  tab = open_save(save_at(scene, :plumb))
  expect scene == :title or tab.count(css("[data-tip]")) > 0

  // A soft spot's tooltip only names the stunt that's drawn on it.
  expect tab.count(css(`[data-tip]:not(button, [tabindex="0"], .soft-spot)`)) == 0
}

test "every screen fits a phone" {
  set_time_limit(120s)
  tab = open_tab("/?deal=1")
  tab.resize(360, 740)
  expect not tab.overflows_horizontally(css("html"))
  tab.click("Start the campaign")
  wait(1s)
  expect not tab.overflows_horizontally(css("html"))
  play_campaign(tab)
  for _ in 0..15 {
    expect not tab.overflows_horizontally(css("html"))
    tab.click(css(".stage .big"))
  }

  expect tab.is_visible("Run again") and not tab.overflows_horizontally(css("html"))

  // That button is some way down the page, but the new campaign begins at the top.
  tab.click("Run again")
  wait(1s)
  expect tab.bounding_box(css(".masthead")).y == 0.0
}

test "pressing things at random breaks nothing, in the campaign or after it" {
  set_time_limit(120s)
  tab = start_first_deal()
  if each(false, true) { play_campaign(tab) }
  expect tab.run_random_steps(80) returns _
}
