// The questions that the page asks before a step that can't be undone.
import json
import test_tabs { BrowserTab, css, open_tab, wait }
import ./page_helpers {
  ask_to_give_up, count_every_box, lay_opening, open_save, play_crowded_game, play_steadily,
  press_all, records, saved, seat_totals, start_deal, text_of,
}
import ./rules/career { Career }
import ./rules/helpers { Scene, play_to, take_any_step }
import ./rules/rival { Mayor }

with test_tabs

const out_of_date = "That didn't go through. The game may have changed in another tab."

// Deal 4242 in week 2, and a second tab that's asking whether to give it up.
fn ask_in_a_second_tab() -> (BrowserTab, BrowserTab) {
  playing = lay_opening()
  playing.press("e")
  asking = open_tab("/")
  ask_to_give_up(asking)
  (playing, asking)
}

test "giving up doesn't throw away a campaign that was begun while the question was open" {
  (playing, asking) = ask_in_a_second_tab()
  playing.visit("/?deal=7&mayor=vane")
  playing.click("Start a new campaign")
  playing.click("Give it up")
  play_steadily(playing, 4)
  against_vane = saved(playing)
  asking.click("Give it up")
  wait(1s)
  expect saved(asking) == against_vane and playing.is_visible("Week 5 of 5")
  expect asking.is_visible(out_of_date) and asking.is_visible("Carry on against Cornelius Vane")

  asking.click("Start a new campaign")
  asking.click("Give it up")
  expect asking.is_visible("Week 1 of 5") and saved(asking) != against_vane
}

test "giving up doesn't put a loss on the record for weeks that were played since it was asked" {
  (playing, asking) = ask_in_a_second_tab()
  play_steadily(playing, 4)
  asking.click("Give it up")
  wait(1s)
  expect asking.is_visible(out_of_date) and playing.is_visible("The polls have closed")
  expect records(asking) == ["Easy", "Medium", "Hard"]
}

test "giving up is refused if so much as a card has been laid, and goes through if none has" {
  (playing, asking) = ask_in_a_second_tab()
  has_laid = each(true, false)
  if has_laid { press_all(playing, "a 8") }
  asking.click("Give it up")
  wait(1s)
  expect asking.is_visible(out_of_date) == has_laid
  expect playing.is_visible(if has_laid { "Week 2 of 5" } else { "Week 1 of 5" })
  expect playing.count(css(".hand .laid")) == Int(has_laid)
}

const will_count = "The votes are in, so its result will still count."
const has_counted = "This deal has already counted against this mayor, so your record won't change."

fn promise(tab: BrowserTab) -> Text { text_of(tab, "dialog p") }

fn lose_the_steady_game() -> BrowserTab {
  tab = start_deal(4242)
  play_steadily(tab, 5)
  count_every_box(tab)
  tab.click("Read the morning paper")
  expect seat_totals(tab) == ["7", "28"]
  tab
}

test "leaving a replay's count says that the deal has counted already, and adds nothing" {
  tab = lose_the_steady_game()
  tab.click("Replay this deal")
  play_crowded_game(tab)
  count_every_box(tab)
  expect seat_totals(tab) == ["18", "17"]
  ask_to_give_up(tab)
  expect promise(tab) == has_counted
  tab.click("Give it up")
  tab.click("Title screen")
  expect records(tab) == ["Easy · You've won 0 of 1", "Medium", "Hard"]
}

test "the same deal against another mayor is promised to count, and does" {
  tab = lose_the_steady_game()
  tab.visit("/?deal=4242&mayor=vane")
  tab.click("Start the campaign")
  play_steadily(tab, 5)
  ask_to_give_up(tab)
  expect promise(tab) == will_count
  tab.click("Give it up")
  tab.click("Title screen")
  expect records(tab) == ["Easy · You've won 0 of 1", "Medium", "Hard · You've won 0 of 1"]
}

test "whatever has been played before, the record does what the question said that it would" {
  var career = Career()
  play_to(edit career, each(Scene.all), each(Mayor.plumb, Mayor.vane))
  scene = each(Scene.second_week, Scene.night)
  play_to(edit career, scene, :plumb)
  tab = open_save(json.encode(career))
  ask_to_give_up(tab)
  (said, before) = (promise(tab), records(tab))
  tab.click("Give it up")
  tab.click("Title screen")
  is_added = records(tab) != before
  expect (said == will_count) == is_added
  expect (said == has_counted) == (scene == :night and not is_added)
}

// Every question that the page has, and where it can be asked.
table Question          | scene: Scene | yes: Str {
  give_up_the_campaign  | :second_week | "Give it up"
  give_up_the_count     | :night       | "Give it up"
  take_the_private_poll | :second_week | "Take it"
}

// What another tab does meanwhile. It may well come back to the position that was asked about.
type Errand = take_a_step | start_week_over | begin(Scene) | begin_against_vane(Scene)
type Errands = List<Errand> where it.size <= 3

fn run(errand: Errand, edit career: Career) {
  match errand {
    :take_a_step => take_any_step(edit career)
    :start_week_over => _ = career.play(:start_week_over, copy career)
    :begin(scene) => play_to(edit career, scene, :plumb)
    :begin_against_vane(scene) => play_to(edit career, scene, :vane)
  }
}

fn expect_answer_fits_question(question: Question, meanwhile: [Errand], is_heard: Bool) {
  var career = Career()
  play_to(edit career, question.scene, :plumb)
  asked_about = json.encode(career)
  tab = open_save(asked_about)
  if question == :take_the_private_poll { tab.press("p") } else { ask_to_give_up(tab) }
  for errand in meanwhile { run(errand, edit career) }
  newest = json.encode(career)
  tab.store(:local, "career", newest, is_heard: is_heard)
  wait(1s)
  tab.click(question.yes)
  wait(1s)
  expect (saved(tab) == newest) == (newest != asked_about)
  expect tab.is_visible(out_of_date) == (newest != asked_about)
}

test "a yes goes through only if all is as it was when it was asked" (
  question: Question,
  meanwhile: Errands,
  is_heard: Bool,
) {
  set_time_limit(120s)
  expect_answer_fits_question(question, meanwhile, is_heard)
}

test "a yes doesn't carry over to a replay that has come to the very same position" {
  question = each(Question.all)
  expect_answer_fits_question(question, [:begin(:morning), :begin(question.scene)], true)
}
