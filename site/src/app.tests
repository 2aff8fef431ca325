import test_tabs { css, open_tab }
import ./playing { lay, pick, prompt }

with test_tabs

test "the map names every district, with its seats" {
  tab = open_tab("/")
  expect tab.texts(css(".nameplate .seats")) == ["2", "3", "4", "5", "6", "7", "8"]
  expect tab.texts(css(".nameplate .name")) == [
    "The Nubbin", "Soggy Bottom", "Gull's End", "Mount Smug", "Nether Wallow", "Old Crumpet",
    "Port Grumble",
  ]
}

test "a week can end only when three cards are down" {
  tab = open_tab("/")
  lay(tab, 1, "Port Grumble")
  expect prompt(tab) == "Pick two more cards."
  lay(tab, 2, "Port Grumble")
  expect prompt(tab) == "Pick one more card." and tab.is_disabled("End the week")
  pick(tab, 5)
  tab.click(css(".land-gull"))
  expect tab.texts(css(".address b")) == ["Port Grumble", "Port Grumble", "Gull's End"]
  tab.double_click("End the week")
  expect tab.is_visible("Week 2 of 5") and tab.count(css(".hand .face")) == 5
}

test "a fourth card is refused until one is taken back" {
  tab = open_tab("/")
  for place in 1..=4 { lay(tab, place, "Mount Smug") }
  expect prompt(tab) == "Three stunts fill a week. Take one back to make room."
  expect tab.count(css(".hand .laid")) == 3
  pick(tab, 2)
  lay(tab, 4, "The Nubbin")
  expect tab.texts(css(".address b")) == ["Mount Smug", "Mount Smug", "The Nubbin"]
}

test "a card that's been put down again isn't played" {
  tab = open_tab("/")
  pick(tab, 1)
  pick(tab, 1)
  tab.click("Mount Smug")
  expect prompt(tab) == "Pick a card from your hand first." and tab.count(css(".hand .laid")) == 0
}
