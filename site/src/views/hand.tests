import test_tabs { BrowserTab, css, wait }
import ../page_helpers { lay, pick, prompt, start_first_deal, start_on_a_touch_screen, totals }

with test_tabs

test "a week can end only when three cards are down" {
  tab = start_first_deal()
  lay(tab, 1, "Port Grumble")
  expect prompt(tab) == "Pick two more cards."
  lay(tab, 2, "Port Grumble")
  expect prompt(tab) == "Pick one more card." and tab.is_disabled("End the week")
  pick(tab, 5)
  tab.click(css(".land-gull"))
  expect tab.texts(css(".address b")) == ["Port Grumble", "Port Grumble", "Gull's End"]
  tab.double_click("End the week")
  expect tab.is_visible("Week 2 of 5") and tab.count(css(".hand .face")) == 5
  expect prompt(tab) == "Pick a card, then a district. You play three a week."
}

test "a fourth card is refused until one is taken back" {
  tab = start_first_deal()
  for place in 1..=4 { lay(tab, place, "Mount Smug") }
  expect prompt(tab) == "Three stunts fill a week. Take one back to make room."
  expect tab.count(css(".hand .laid")) == 3
  pick(tab, 2)
  lay(tab, 4, "The Nubbin")
  expect tab.texts(css(".address b")) == ["Mount Smug", "Mount Smug", "The Nubbin"]
}

test "a card that's been put down again isn't played" {
  tab = start_first_deal()
  pick(tab, 1)
  pick(tab, 1)
  tab.click("Mount Smug")
  expect prompt(tab) == "Pick a card from your hand first." and tab.count(css(".hand .laid")) == 0
}

fn lift_first_card(tab: BrowserTab) {
  tab.point_at(css(".hand li:nth-child(1)"), 40.0, 60.0)
  tab.pointer_down()
  tab.point_at(css("#tag-smug"), 30.0, 30.0)
  tab.point_at(css("#tag-grumble"), 30.0, 30.0)
}

test "a card can be dragged to a district" {
  tab = start_first_deal()
  lift_first_card(tab)
  expect tab.count(css("#tag-grumble.aimed")) == 1 and tab.count(css(".offer")) == 7
  tab.pointer_up()
  expect totals(tab) == "0 0 0 0 0 0 12" and prompt(tab) == "Pick two more cards."
  expect tab.count(css(".aimed, .in-flight, .offer")) == 0
}

test "a card that's dropped off the island, or let go with Escape, goes back to the hand" {
  tab = start_first_deal()
  tab.drag(css(".hand li:nth-child(1)"), css(".paper-name"))
  expect totals(tab) == "0 0 0 0 0 0 0" and tab.count(css(".offer")) == 0
  lift_first_card(tab)
  tab.press("escape")
  tab.pointer_up()
  expect totals(tab) == "0 0 0 0 0 0 0" and tab.count(css(".aimed, .in-flight, .offer")) == 0
}

test "starting the week over in the middle of a drag puts the card down for good" {
  tab = start_first_deal()
  lift_first_card(tab)
  tab.press("x")
  tab.point_at(css("#tag-smug"), 30.0, 30.0)
  expect tab.count(css(".aimed, .in-flight, .offer")) == 0
  tab.pointer_up()
  expect totals(tab) == "0 0 0 0 0 0 0" and prompt(tab) == "You've started the week over."
}

test "a card that's already down can't be dragged to a second district" {
  tab = start_first_deal()
  lay(tab, 1, "The Nubbin")
  tab.drag(css(".hand li:nth-child(1)"), "Port Grumble")
  expect totals(tab) == "8 0 0 0 0 0 0"
}

test "a finger can play a card with two taps" {
  tab = start_on_a_touch_screen(1, 390, 800)
  wait(1s)
  tab.tap(css(".hand li:nth-child(3)"))
  tab.tap("Mount Smug")
  expect totals(tab) == "0 0 0 12 0 0 0"
}
