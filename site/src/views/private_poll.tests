import test_tabs { BrowserTab, css }
import ../page_helpers { forecast, lay_opening, polled, press_all, prompt, reasons, saved }

with test_tabs

const slip = "Your private poll, week 2. The mayor's exact totals at the end of week 1."

fn shows_slip(tab: BrowserTab) -> Bool {
  tab.is_visible(slip)
    and tab.texts(css(".slip li")) == [
      "Port Grumble 12", "Old Crumpet 0", "Nether Wallow 8", "Mount Smug 0", "Gull's End 12",
      "Soggy Bottom 0", "The Nubbin 0",
    ]
}

test "the private poll gives the map and the forecast exact totals, even after a reload" {
  tab = lay_opening()
  tab.press("p")
  expect prompt(tab) == "There's nothing to poll until week 2." and tab.count(css("dialog")) == 0
  tab.press("e")
  tab.click("Favors")
  tab.click("Take the private poll")
  expect polled(tab) == "≈0 ≈0 ≈10 ≈0 ≈5 ≈5 ≈10"
  tab.click("Take it")
  taken = "One favor a week, and this week's is the private poll."
  for _ in 0..2 {
    expect polled(tab) == "0 0 12 0 8 0 12"
    expect forecast(tab) == ["Yours 13", "Too close 10", "Mayor's 12"]
    expect tab.is_visible("These seats go by your private poll.")
    for bar in ["certain", "possible"] {
      expect tab.attribute(css("#tag-wallow .{bar}"), "style") == "width: 25%;"
    }

    expect reasons(tab) == [taken, taken, "You used the private poll in week 2."]
    tab.reload()
  }
}

test "afterwards the map goes back to the newspaper, and the figures can be read to the end" {
  tab = lay_opening()
  press_all(tab, "e p")
  tab.press_in("Take it", "enter")
  press_all(tab, "a 2 s 2 d 2 b h")
  expect tab.count(css(".pile .favor-badge")) == 0
  press_all(tab, "e a 2")
  expect reasons(tab) == ["", "", "You used the private poll in week 2."]
  expect tab.texts(css(".polled")).all(figure => figure.starts_with("≈"))
  expect not tab.is_visible("These seats go by your private poll.")
  tab.click("Favors")
  expect shows_slip(tab)
  press_all(tab, "escape z")
  for _ in 3..=5 { press_all(tab, "a 2 s 2 d 2 e") }
  expect tab.is_visible("The polls have closed") and shows_slip(tab)
  tab.click("Skip to the result")
  expect shows_slip(tab)
}

test "declining the private poll shows nothing and spends nothing" {
  tab = lay_opening()
  tab.press("e")
  before = (tab.screen(), saved(tab))
  tab.press("p")
  if each(true, false) { tab.click("Not yet") } else { tab.press("escape") }
  expect (tab.screen(), saved(tab)) == before
}
