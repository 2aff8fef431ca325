import test_tabs { BrowserTab, css, wait }
import ../page_helpers {
  forecast, lay_opening, poll_column, press_all, prompt, reasons, start_on_a_touch_screen,
}

with test_tabs

// The cards that are laid out are counted in order, starting at 1.
fn choose(tab: BrowserTab, favor: Favor, place: Int) {
  tab.click("Favors")
  tab.click(css("#favor-{favor.name} button:nth-child({place})"))
}

fn grumble(tab: BrowserTab) -> Text {
  "{tab.texts(css("#pile-grumble li")).join(" + ")} = {tab.texts(css("#tag-grumble .your-total"))[0]}"
}

test "hushing the baby keeps it out of the poll, and changes no other figure" {
  is_hushed = each(false, true)
  tab = lay_opening()
  if is_hushed { choose(tab, :hush_up, 1) }
  tab.click("End the week")
  (figure, place) = if is_hushed { (1, "Old Crumpet") } else { (17, "Nether Wallow") }
  expect tab.texts(css("#tag-wallow .your-total")) == ["16"]
  expect poll_column(tab, 2) == ["9", "10", "{figure}", "2", "0", "0", "1"]
  expect poll_column(tab, 3) == ["10", "5", "5", "0", "10", "0", "0"]
  expect tab.has_text(css(".story"), "busy in {place}")
  expect forecast(tab) == ["Yours 13", "Too close 18", "Mayor's 4"]
}

test "the page shows which favors are left, and why one can't be used" {
  tab = lay_opening()
  expect tab.count(css(".badges .is-left")) == 3
    and reasons(tab) == ["", "", "There's nothing to poll until week 2."]
  choose(tab, :hush_up, 1)
  taken = "One favor a week, and this week's is the hush-up."
  expect reasons(tab)[..2] == [taken, ""] and tab.count(css(".is-laid .badge-hush_up")) == 1
  tab.press("b")
  expect prompt(tab) == taken and tab.count(css(".hand .badge-band")) == 0
  tab.press("e")
  expect reasons(tab)[0] == "Lay a card for it to go on first."
  for _ in 2..=5 {
    press_all(tab, "a 2 s 2 d 2 h")
    expect prompt(tab) == "You used the hush-up in week 1."
      and reasons(tab)[..2] == ["", "You used the hush-up in week 1."]
    expect tab.count(css(".is-spent .badge-hush_up")) == 1
      and tab.count(css(".badges .is-left")) == 2
    expect tab.count(css(".pile .favor-badge")) == 1
    expect tab.attribute(css("#pile-wallow .small-card"), "aria-label")
      == "A baby kiss worth 16, hushed up"
    expect poll_column(tab, 2)[2].to_int() is some(0..=5)
    tab.press("e")
  }
}

test "your totals follow the band as it's put on, moved and freed" {
  tab = lay_opening()
  press_all(tab, "e a 8 g 8")
  expect grumble(tab) == "8 + 4 + 2 = 14"
  tab.click("Favors")
  expect tab.texts(css(".choices i")) == ["4 → 8", "2 → 8", "Hide 4", "Hide 2"]
  tab.press("escape")
  choose(tab, :band, 1)
  expect grumble(tab) == "8 + 8 + 2 = 18"
  choose(tab, :band, 1)
  expect grumble(tab) == "8 + 4 + 2 = 14"
  choose(tab, :band, 1)
  choose(tab, :band, 2)
  tab.reload()
  expect grumble(tab) == "8 + 4 + 8 = 20"
    and tab.count(css(".hand li:nth-child(5) .badge-band")) == 1
  tab.click("Take back the handshake worth 8, with the brass band")
  expect grumble(tab) == "8 + 4 = 12" and reasons(tab) == ["", "", ""]
}

test "a key passes its favor along the cards, and then takes it off" {
  tab = lay_opening()
  press_all(tab, "e a 8 g 8")
  for sum in ["8 + 4 + 8 = 20", "8 + 8 + 2 = 18", "8 + 4 + 2 = 14"] {
    tab.press("b")
    expect grumble(tab) == sum
  }

  tab.press("h")
  expect tab.is_visible("Take back the handshake worth 2, hushed up")
}

test "a finger can call in a favor" {
  tab = start_on_a_touch_screen(4242, 390, 780)
  press_all(tab, "a 8 g 8")
  tab.tap("Favors")
  wait(1s)
  panel = tab.bounding_box(css(".favors .floating-panel"))
  expect panel.x >= 0.0 and panel.y >= 0.0 and panel.x + panel.width <= 390.0
  tab.tap(css("#favor-band button:nth-child(2)"))
  expect grumble(tab) == "8 + 8 = 16" and not tab.is_visible(css(".favors .floating-panel"))
}
