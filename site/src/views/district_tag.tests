import test_tabs { css }
import ../page_helpers { lay, pick, start_first_deal, totals }

with test_tabs

test "each district wears its soft spot" {
  tab = start_first_deal()
  for i, stunt in ["baby", "handshake", "pie", "handshake", "pie", "baby", "pie"] {
    expect tab.count(css(".marker:nth-of-type({i + 1}) .soft-spot.tint-{stunt}")) == 1
  }
}

test "a held card shows what it would add in each district, and then adds just that" {
  tab = start_first_deal()
  pick(tab, 1)
  expect tab.texts(css(".offer")) == ["+8", "+8", "+12 loved", "+8", "+12 loved", "+8", "+12 loved"]
  tab.click("Port Grumble")
  expect tab.count(css(".offer")) == 0
  pick(tab, 2)
  expect tab.texts(css(".offer"))
    == ["+8", "+8", "+9 stale", "+6 stale", "+9 stale", "+8", "+6 stale"]
  tab.click("Gull's End")
  lay(tab, 3, "Port Grumble")
  expect totals(tab) == "0 0 9 0 0 0 24"
  expect tab.texts(css("#pile-grumble li")) == ["12", "12"]
  expect tab.attribute(css("#tag-grumble .yours"), "style") == "width: 75%;"
}

test "taking a card back from the map freshens the one that came after it" {
  tab = start_first_deal()
  lay(tab, 1, "Port Grumble")
  lay(tab, 2, "Gull's End")
  tab.click("Take back the pie contest worth 12")
  expect totals(tab) == "0 0 12 0 0 0 0"
}
