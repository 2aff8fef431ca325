import test_tabs { css }
import ../page_helpers { lay, play_week, start_first_deal }

with test_tabs

test "the deck and the babies run out" {
  tab = start_first_deal()
  expect tab.is_visible("24 cards in the deck") and tab.is_visible("3 babies left")
  expect tab.texts(css(".deck li")) == ["7", "4", "1"]
  lay(tab, 3, "Old Crumpet")
  lay(tab, 5, "The Nubbin")
  expect tab.is_visible("1 baby left") and tab.count(css(".baby.spent")) == 2
  lay(tab, 1, "The Nubbin")
  tab.click("End the week")
  expect tab.is_visible("18 cards in the deck") and tab.is_visible("1 baby left")
  expect tab.texts(css(".deck li")) == ["5", "3", "1"]
  for _ in 2..5 { play_week(tab, ["Mount Smug", "Mount Smug", "Mount Smug"]) }
  expect tab.is_visible("The deck is empty") and tab.count(css(".heap .back")) == 0
  for place in 1..=5 {
    if tab.has_text(css(".hand li:nth-child({place})"), "Kiss a baby") {
      lay(tab, place, "Gull's End")
    }
  }

  expect tab.is_visible("Out of babies")
}
