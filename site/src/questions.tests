// The questions that the page asks before a step that can't be undone.
import json
import test_tabs { BrowserTab }
import ./page_helpers {
  ask_to_give_up, count_every_box, open_save, play_crowded_game, play_steadily, records,
  seat_totals, start_deal, text_of,
}
import ./rules/career { Career }
import ./rules/helpers { Scene, play_to }
import ./rules/rival { Mayor }

with test_tabs

const will_count = "The votes are in, so its result will still count."
const has_counted = "This deal has already counted against this mayor, so your record won't change."

fn promise(tab: BrowserTab) -> Text { text_of(tab, "dialog p") }

fn lose_the_steady_game() -> BrowserTab {
  tab = start_deal(4242)
  play_steadily(tab, 5)
  count_every_box(tab)
  tab.click("Read the morning paper")
  expect seat_totals(tab) == ["7", "28"]
  tab
}

test "leaving a replay's count says that the deal has counted already, and adds nothing" {
  tab = lose_the_steady_game()
  tab.click("Replay this deal")
  play_crowded_game(tab)
  count_every_box(tab)
  expect seat_totals(tab) == ["18", "17"]
  ask_to_give_up(tab)
  expect promise(tab) == has_counted
  tab.click("Give it up")
  tab.click("Title screen")
  expect records(tab) == ["Easy · You've won 0 of 1", "Medium", "Hard"]
}

test "the same deal against another mayor is promised to count, and does" {
  tab = lose_the_steady_game()
  tab.visit("/?deal=4242&mayor=vane")
  tab.click("Start the campaign")
  play_steadily(tab, 5)
  ask_to_give_up(tab)
  expect promise(tab) == will_count
  tab.click("Give it up")
  tab.click("Title screen")
  expect records(tab) == ["Easy · You've won 0 of 1", "Medium", "Hard · You've won 0 of 1"]
}

test "whatever has been played before, the record does what the question said that it would" {
  var career = Career()
  play_to(edit career, each(Scene.all), each(Mayor.plumb, Mayor.vane))
  scene = each(Scene.second_week, Scene.night)
  play_to(edit career, scene, :plumb)
  tab = open_save(json.encode(career))
  ask_to_give_up(tab)
  (said, before) = (promise(tab), records(tab))
  tab.click("Give it up")
  tab.click("Title screen")
  is_added = records(tab) != before
  expect (said == will_count) == is_added
  expect (said == has_counted) == (scene == :night and not is_added)
}
