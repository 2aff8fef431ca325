import test_tabs { css, open_tab }

with test_tabs

test "the campaign is against the mayor who was chosen, and the easiest is chosen at first" {
  tab = open_tab("/")
  expect tab.is_checked(css("#mayor-plumb"))
  tab.click(css(".choice", showing: "Cornelius Vane"))
  tab.click("Start the campaign")
  expect tab.is_visible("Newcomer takes on Cornelius Vane") and tab.is_visible("Week 1 of 5")
}

test "each mayor's favors are named" {
  expect open_tab("/").texts(css(".owed"))
    == ["Has no favors.", "Has the brass band.", "Has the brass band and the hush-up."]
}
