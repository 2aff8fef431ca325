import test_tabs { css }
import ../page_helpers { start_first_deal }

with test_tabs

test "the map names every district, with its seats" {
  tab = start_first_deal()
  expect tab.texts(css(".nameplate .seats")) == ["2", "3", "4", "5", "6", "7", "8"]
  expect tab.texts(css(".nameplate .name")) == [
    "The Nubbin", "Soggy Bottom", "Gull's End", "Mount Smug", "Nether Wallow", "Old Crumpet",
    "Port Grumble",
  ]
}
