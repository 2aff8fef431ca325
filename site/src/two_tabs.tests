// Two tabs share one save, and either may fall behind the other.
import json
import test_tabs { BrowserTab, css, open_tab, wait }
import ./page_helpers {
  ask_to_give_up, lay_by_key, lay_opening, open_save, pick, play_campaign, play_four_weeks,
  play_steadily, play_week, press_all, prompt, reasons, records, saved, start_deal,
  start_first_deal, totals,
}
import ./rules/career { Career }
import ./rules/helpers { Scene, play_to, save_at, take_any_step }

with test_tabs

const out_of_date = "That didn't go through. The game may have changed in another tab."

// Saves a game without the tab's hearing of it, as happens when a tab is frozen.
fn save_unheard(tab: BrowserTab, text: Text?) { tab.store(:local, "career", text, is_heard: false) }

test "a card that's held in one tab can't be played again after another tab has played it" {
  tab = start_first_deal()
  other = open_tab("/")
  pick(other, 1)
  play_week(tab, ["Port Grumble", "Gull's End", "Old Crumpet"])
  wait(1s)
  other.click("The Nubbin")
  expect prompt(other) == "Pick a card from your hand first."
  expect totals(other) == "0 0 9 0 0 16 12"
}

// A press in a tab that's behind

test "a tab that's behind says so when its week is refused, and catches up" {
  tab = start_first_deal()
  lay_by_key(tab, 1, "Port Grumble")
  lay_by_key(tab, 2, "Gull's End")
  two_laid = saved(tab)
  lay_by_key(tab, 3, "Old Crumpet")
  save_unheard(tab, two_laid)
  tab.click("End the week")
  wait(1s)
  expect tab.is_visible(out_of_date)
  expect tab.is_visible("Week 1 of 5") and tab.count(css(".hand .laid")) == 2
  lay_by_key(tab, 3, "Old Crumpet")
  tab.click("End the week")
  expect tab.is_visible("Week 2 of 5")
  expect prompt(tab) == "Pick a card, then a district. You play three a week."
}

test "a tab that's behind can't play a card again, or take back one that's been played" {
  ahead = start_first_deal()
  play_week(ahead, ["Port Grumble", "Gull's End", "Old Crumpet"])
  tab = start_deal(1, browser: "behind")
  lay_by_key(tab, 1, "The Nubbin")
  save_unheard(tab, saved(ahead))
  if each(true, false) { lay_by_key(tab, 2, "The Nubbin") } else { tab.press("z") }
  wait(1s)
  expect tab.is_visible(out_of_date)
  expect totals(tab) == "0 0 9 0 0 16 12"
}

test "a tab that's left on an old result can't throw away the campaign that came after it" {
  ahead = start_deal(5)
  play_four_weeks(ahead)
  tab = start_deal(1, browser: "behind")
  play_campaign(tab)
  tab.click("Skip to the result")
  save_unheard(tab, saved(ahead))
  tab.click("Run again")
  wait(1s)
  expect tab.is_visible("Week 5 of 5")
}

test "a tab that's behind can't end a week whose cards it isn't showing" {
  tab = start_first_deal()
  for place in 1..=3 { lay_by_key(tab, place, "The Nubbin") }
  all_in_the_nubbin = saved(tab)
  for _ in 0..3 { tab.press("z") }
  for place in 1..=3 { lay_by_key(tab, place, "Port Grumble") }
  save_unheard(tab, all_in_the_nubbin)
  tab.click("End the week")
  wait(1s)
  expect tab.is_visible("Week 1 of 5")
  expect tab.texts(css(".address b")) == List.filled(3, "The Nubbin")
}

test "a tab that's behind clears nothing, even if it shows nothing to undo, and catches up" {
  ahead = lay_opening()
  press_all(ahead, "e a 8")
  tab = start_deal(4242, browser: "behind")
  press_all(tab, each("f 6 s 7 a 8", "s", "escape"))
  save_unheard(tab, saved(ahead))
  tab.click("Restart week")
  wait(1s)
  expect tab.is_visible(out_of_date) and saved(tab) == saved(ahead)
  expect tab.is_visible("Week 2 of 5") and totals(tab) == "0 0 0 0 16 12 12"
  expect tab.texts(css(".address b")) == ["Port Grumble"] and prompt(tab) == "Pick two more cards."
}

test "whatever is pressed in a tab that's behind, it says so and leaves the saved game alone" {
  set_time_limit(120s)
  (shown, button) = each(
    (Scene.title, "Start the campaign"),
    (Scene.one_laid, "Port Grumble"),
    (Scene.one_laid, "Take back the pie contest worth 8"),
    (Scene.three_laid, "End the week"),
    (Scene.three_laid, "Restart week"),
    (Scene.night, "Count The Nubbin"),
    (Scene.night, "Skip to the result"),
    (Scene.morning, "Run again"),
    (Scene.morning, "Replay this deal"),
  )
  tab = open_save(save_at(shown, :plumb))
  if button == "Port Grumble" { tab.press("g") }
  newest = save_at(each(Scene.all[1..]), :vane)
  save_unheard(tab, newest)
  tab.click(button)
  wait(1s)
  expect saved(tab) == newest
  expect tab.is_visible(out_of_date)
}

test "a tab that's behind says so when a card is refused because the count has begun" {
  tab = open_save(save_at(:one_laid, :plumb))
  save_unheard(tab, save_at(:night, :plumb))
  lay_by_key(tab, 5, "Port Grumble")
  wait(1s)
  expect tab.is_visible("The polls have closed") and tab.is_visible(out_of_date)
}

test "on a phone, the message covers neither the hand nor its button, and then goes" {
  tab = open_save(save_at(:three_laid, :plumb))
  tab.resize(390, 740)
  save_unheard(tab, save_at(:one_laid, :plumb))
  tab.click("End the week")
  wait(1s)
  expect not tab.bounding_box(css(".toast")).overlaps(tab.bounding_box(css(".tray")))
  wait(10s)
  expect not tab.is_visible(out_of_date)
}

test "a refusal isn't carried into the next campaign" {
  ahead = start_first_deal()
  play_campaign(ahead)
  tab = start_deal(1, browser: "behind")
  save_unheard(tab, saved(ahead))
  lay_by_key(tab, 1, "The Nubbin")
  tab.click("Skip to the result")
  tab.click("Run again")
  expect prompt(tab) == "Pick a card, then a district. You play three a week."
}

// An answer to a question that was asked before the other tab moved on

// Deal 4242 in week 2, and a second tab that's asking whether to give it up.
fn ask_in_a_second_tab() -> (BrowserTab, BrowserTab) {
  playing = lay_opening()
  playing.press("e")
  asking = open_tab("/")
  ask_to_give_up(asking)
  (playing, asking)
}

test "giving up doesn't throw away a campaign that was begun while the question was open" {
  (playing, asking) = ask_in_a_second_tab()
  playing.visit("/?deal=7&mayor=vane")
  playing.click("Start a new campaign")
  playing.click("Give it up")
  play_steadily(playing, 4)
  against_vane = saved(playing)
  asking.click("Give it up")
  wait(1s)
  expect saved(asking) == against_vane and playing.is_visible("Week 5 of 5")
  expect asking.is_visible(out_of_date) and asking.is_visible("Carry on against Cornelius Vane")

  asking.click("Start a new campaign")
  asking.click("Give it up")
  expect asking.is_visible("Week 1 of 5") and saved(asking) != against_vane
}

test "giving up doesn't put a loss on the record for weeks that were played since it was asked" {
  (playing, asking) = ask_in_a_second_tab()
  play_steadily(playing, 4)
  asking.click("Give it up")
  wait(1s)
  expect asking.is_visible(out_of_date) and playing.is_visible("The polls have closed")
  expect records(asking) == ["Easy", "Medium", "Hard"]
}

test "giving up is refused if so much as a card has been laid, and goes through if none has" {
  (playing, asking) = ask_in_a_second_tab()
  has_laid = each(true, false)
  if has_laid { press_all(playing, "a 8") }
  asking.click("Give it up")
  wait(1s)
  expect asking.is_visible(out_of_date) == has_laid
  expect playing.is_visible(if has_laid { "Week 2 of 5" } else { "Week 1 of 5" })
  expect playing.count(css(".hand .laid")) == Int(has_laid)
}

test "a yes doesn't spend the poll in a week that another tab has moved on to" {
  tab = lay_opening()
  press_all(tab, "e p")
  press_all(open_tab("/"), "a 2 s 2 d 2 e")
  wait(1s)
  tab.click("Take it")
  expect tab.is_visible(out_of_date)
  expect tab.is_visible("Week 3 of 5") and reasons(tab)[2] == ""
}

// Every question that the page has, and where it can be asked.
table Question          | scene: Scene | yes: Str {
  give_up_the_campaign  | :second_week | "Give it up"
  give_up_the_count     | :night       | "Give it up"
  take_the_private_poll | :second_week | "Take it"
}

// What another tab does meanwhile. It may well come back to the position that was asked about.
type Errand = take_a_step | start_week_over | begin(Scene) | begin_against_vane(Scene)
type Errands = List<Errand> where it.size <= 3

fn run(errand: Errand, edit career: Career) {
  match errand {
    :take_a_step => take_any_step(edit career)
    :start_week_over => _ = career.play(:start_week_over, copy career)
    :begin(scene) => play_to(edit career, scene, :plumb)
    :begin_against_vane(scene) => play_to(edit career, scene, :vane)
  }
}

fn expect_answer_fits_question(question: Question, meanwhile: [Errand], is_heard: Bool) {
  var career = Career()
  play_to(edit career, question.scene, :plumb)
  asked_about = json.encode(career)
  tab = open_save(asked_about)
  if question == :take_the_private_poll { tab.press("p") } else { ask_to_give_up(tab) }
  for errand in meanwhile { run(errand, edit career) }
  newest = json.encode(career)
  tab.store(:local, "career", newest, is_heard: is_heard)
  wait(1s)
  tab.click(question.yes)
  wait(1s)
  expect (saved(tab) == newest) == (newest != asked_about)
  expect tab.is_visible(out_of_date) == (newest != asked_about)
}

test "a yes goes through only if all is as it was when it was asked" (
  question: Question,
  meanwhile: Errands,
  is_heard: Bool,
) {
  set_time_limit(120s)
  expect_answer_fits_question(question, meanwhile, is_heard)
}

test "a yes doesn't carry over to a replay that has come to the very same position" {
  question = each(Question.all)
  expect_answer_fits_question(question, [:begin(:morning), :begin(question.scene)], true)
}
