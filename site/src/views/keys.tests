import test_tabs { css }
import ../page_helpers { play_campaign, press_all, prompt, start_first_deal, totals }

with test_tabs

test "a week can be played from the keyboard, mistakes and all" {
  tab = start_first_deal()
  press_all(tab, "z e a 8 s escape 4")
  expect prompt(tab) == "Pick a card from your hand first."
  press_all(tab, "d 2 z g 7 f 3")
  expect totals(tab) == "0 8 0 0 0 16 12"
  press_all(tab, "e e")
  expect tab.is_visible("Week 2 of 5") and tab.is_focused(css("#hand"))
}

test "the keys do nothing behind the rules, on the title screen or on election night" {
  tab = start_first_deal()
  tab.click("How to play")
  press_all(tab, "a 8 escape")
  tab.click("Title screen")
  press_all(tab, "a 8")
  tab.click("Carry on against Barnaby Plumb")
  expect tab.count(css(".hand .laid")) == 0
  play_campaign(tab)
  press_all(tab, "g 8 e")
  expect tab.is_visible("The polls have closed")
}
