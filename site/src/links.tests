import test_tabs { css, open_tab }
import ./page_helpers { play_campaign, play_week, start_deal, start_first_deal }

with test_tabs

test "a friend who follows the link gets the same cards and the same mayor" {
  tab = start_deal(77, mayor: :vane)
  hand = tab.texts(css(".hand li"))
  play_campaign(tab)
  tab.click("Skip to the result")
  tab.click("Challenge a friend")
  expect tab.is_visible("Copied a link to this deal.")
  (_, query) = (tab.copied() else "").cut('?')

  friend = open_tab("/?{query else ""}", browser: "friend")
  friend.click("Start the campaign")
  expect friend.texts(css(".hand li")) == hand
  expect friend.is_visible("Newcomer takes on Cornelius Vane")

  tab.click("Run again")
  expect tab.is_visible("Newcomer takes on Cornelius Vane") and tab.texts(css(".hand li")) != hand
}

test "a link doesn't replace a campaign that's under way" {
  tab = start_first_deal()
  play_week(tab, ["Port Grumble", "Gull's End", "Old Crumpet"])
  tab.visit("/?deal=2")
  expect tab.has_text(css(".invitation"), "deal 2")
  tab.click("Carry on against Barnaby Plumb")
  expect tab.is_visible("Week 2 of 5")
}

test "a link that makes no sense is ignored" {
  query = each("deal=0", "deal=pie", "deal=100000", "mayor=cat")
  tab = open_tab("/?{query}")
  expect tab.count(css(".invitation")) == 0
  tab.click("Start the campaign")
  expect tab.is_visible("Newcomer takes on Barnaby Plumb")
}

test "a link that names only a mayor chooses that mayor, who stays chosen after the game begins" {
  tab = open_tab("/?mayor=crake")
  expect tab.is_checked(css("#mayor-crake")) and tab.count(css(".invitation")) == 0
  tab.click("Start the campaign")
  expect tab.is_visible("Newcomer takes on Odette Crake")
  tab.visit("/")
  tab.click("Title screen")
  expect tab.is_checked(css("#mayor-crake"))
}
