// Which results go on the record, and what the page says of that before a campaign is given up.
import json
import test_tabs { BrowserTab, css }
import ./page_helpers {
  ask_to_give_up, count_every_box, open_save, play_campaign, play_crowded_game, play_steadily,
  play_week, records, seat_totals, start_deal, start_first_deal, text_of, win_campaign,
}
import ./rules/career { Career }
import ./rules/helpers { Scene, play_to }
import ./rules/rival { Mayor }

with test_tabs

const will_count = "The votes are in, so its result will still count."

const already_counted =
  "This deal has already counted against this mayor, so your record won't change."

fn promise(tab: BrowserTab) -> Text { text_of(tab, "dialog p") }

test "a result goes on the record against that mayor, but a replay doesn't" {
  tab = start_first_deal()
  win_campaign(tab)
  tab.click("Skip to the result")
  tab.click("Replay this deal")
  play_campaign(tab)
  tab.click("Skip to the result")
  tab.reload()
  tab.click("Choose another mayor")
  expect records(tab) == ["Easy · You've won 1 of 1", "Medium", "Hard"]

  tab.click("Start the campaign")
  for _ in 0..5 { play_week(tab, ["The Nubbin", "The Nubbin", "The Nubbin"]) }
  tab.click("Skip to the result")
  tab.click("Choose another mayor")
  expect records(tab) == ["Easy · You've won 1 of 2", "Medium", "Hard"]
}

test "a campaign is given up only after asking" {
  tab = start_first_deal()
  play_week(tab, ["Port Grumble", "Gull's End", "Old Crumpet"])
  ask_to_give_up(tab)
  tab.click("Keep it")
  tab.click("Carry on against Barnaby Plumb")
  expect tab.is_visible("Week 2 of 5")
  ask_to_give_up(tab)
  expect not tab.has_text(css("dialog"), "The votes are in")
  tab.click("Give it up")
  expect tab.is_visible("Week 1 of 5")
}

fn give_up_for(tab: BrowserTab, link: Str) {
  tab.visit(link)
  tab.click("Start a new campaign")
  expect tab.has_text(css("dialog"), will_count)
  tab.click("Give it up")
}

test "a win that's been declared stays on the record, though the morning paper was never read" {
  tab = start_first_deal()
  win_campaign(tab)
  count_every_box(tab)
  give_up_for(tab, "/?deal=2")
  tab.click("Title screen")
  expect records(tab)[0] == "Easy · You've won 1 of 1"
}

test "a defeat can't be turned into a win by leaving the count, and playing the deal again" {
  tab = start_first_deal()
  play_campaign(tab)
  count_every_box(tab)
  give_up_for(tab, "/?deal=1")
  win_campaign(tab)
  tab.click("Skip to the result")
  tab.click("Choose another mayor")
  expect records(tab)[0] == "Easy · You've won 0 of 1"
}

fn lose_the_steady_game() -> BrowserTab {
  tab = start_deal(4242)
  play_steadily(tab, 5)
  count_every_box(tab)
  tab.click("Read the morning paper")
  expect seat_totals(tab) == ["7", "28"]
  tab
}

test "leaving a replay's count says that the deal has counted already, and adds nothing" {
  tab = lose_the_steady_game()
  tab.click("Replay this deal")
  play_crowded_game(tab)
  count_every_box(tab)
  expect seat_totals(tab) == ["18", "17"]
  ask_to_give_up(tab)
  expect promise(tab) == already_counted
  tab.click("Give it up")
  tab.click("Title screen")
  expect records(tab) == ["Easy · You've won 0 of 1", "Medium", "Hard"]
}

test "the same deal against another mayor is promised to count, and does" {
  tab = lose_the_steady_game()
  tab.visit("/?deal=4242&mayor=vane")
  tab.click("Start the campaign")
  play_steadily(tab, 5)
  ask_to_give_up(tab)
  expect promise(tab) == will_count
  tab.click("Give it up")
  tab.click("Title screen")
  expect records(tab) == ["Easy · You've won 0 of 1", "Medium", "Hard · You've won 0 of 1"]
}

test "whatever has been played before, the record does what the question said that it would" {
  var career = Career()
  play_to(edit career, each(Scene.all), each(Mayor.plumb, Mayor.vane))
  scene = each(Scene.second_week, Scene.night)
  play_to(edit career, scene, :plumb)
  tab = open_save(json.encode(career))
  ask_to_give_up(tab)
  (said, before) = (promise(tab), records(tab))
  tab.click("Give it up")
  tab.click("Title screen")
  is_added = records(tab) != before
  expect (said == will_count) == is_added
  expect (said == already_counted) == (scene == :night and not is_added)
}
