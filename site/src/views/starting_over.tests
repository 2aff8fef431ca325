// Starting the week over, from the tray's button and from its key.
import test_tabs { css }
import ../page_helpers {
  forecast, lay_opening, open_save, poll_column, polled, press_all, prompt, reasons, saved,
  start_deal, start_on_a_touch_screen, totals,
}
import ../rules/helpers { Scene, save_at }

with test_tabs

const started_over = "You've started the week over."
const nothing_to_undo = "There's nothing to undo this week."

test "one press returns the cards to their places, and a second finds nothing to undo" {
  tab = lay_opening()
  expect tab.is_visible("2 babies left")
  tab.click("Restart week")
  expect prompt(tab) == started_over
  expect tab.texts(css(".hand .title"))
    == ["Shake hands", "Pie contest", "Shake hands", "Kiss a baby", "Shake hands"]
  expect tab.count(css(".hand .laid")) == 0 and totals(tab) == "0 0 0 0 0 0 0"
  expect tab.is_visible("3 babies left") and tab.is_disabled("End the week")

  (screen, save) = (tab.screen(), saved(tab))
  tab.press_in("Restart week", "enter")
  expect tab.screen() == screen.replace(started_over, nothing_to_undo) and saved(tab) == save
  expect prompt(tab) == nothing_to_undo
}

test "a hush-up that was cleared is yours again, and the game goes on as if it had never been" {
  tab = lay_opening()
  tab.click("Favors")
  tab.click(css("#favor-hush_up button:nth-child(1)"))
  expect tab.count(css(".is-laid")) == 1
  press_all(tab, "x f 6 s 7 a 8 e")
  expect poll_column(tab, 2)[2] == "17"
    and forecast(tab) == ["Yours 13", "Too close 18", "Mayor's 4"]
  expect tab.count(css(".badges .is-left")) == 3

  plain = start_deal(4242, browser: "plain")
  press_all(plain, "f 6 s 7 a 8 e")
  expect saved(tab) == saved(plain)
}

test "this week's band comes back and last week's hush-up doesn't, even after a reload" {
  tab = start_deal(4242)
  press_all(tab, "f 6 h s 7 a 8 e a 8 g 8 b d 5")
  expect totals(tab) == "0 0 0 6 16 12 20"
    and forecast(tab) == ["Yours 26", "Too close 5", "Mayor's 4"]
  tab.press("x")
  for _ in 0..2 {
    expect totals(tab) == "0 0 0 0 16 12 8"
      and forecast(tab) == ["Yours 13", "Too close 18", "Mayor's 4"]
    expect tab.count(css(".is-left .badge-band")) == 1 and poll_column(tab, 2)[2] == "1"
    expect reasons(tab)[1] == "You used the hush-up in week 1."
    tab.reload()
  }
}

test "a card that's been picked up is put down, whether or not any is laid" {
  tab = start_deal(4242)
  press_all(tab, each("f 6 s", "s"))
  expect tab.count(css(`.hand [aria-pressed="true"]`)) == 1
  tab.press("x")
  expect tab.count(css(`.hand .laid, .hand [aria-pressed="true"]`)) == 0
  expect prompt(tab) == started_over
  tab.press("7")
  expect totals(tab) == "0 0 0 0 0 0 0" and prompt(tab) == "Pick a card from your hand first."
}

test "a week that has ended can't be started over" {
  tab = lay_opening()
  press_all(tab, "e x")
  expect tab.is_visible("Week 2 of 5") and totals(tab) == "0 0 0 0 16 12 8"
  expect prompt(tab) == nothing_to_undo
}

test "it isn't offered on election night or in the morning paper, where X does nothing" {
  tab = open_save(save_at(each(Scene.night, Scene.morning), :plumb))
  before = (tab.screen(), saved(tab))
  tab.press("x")
  expect (tab.screen(), saved(tab)) == before and not tab.is_visible("Restart week")
}

test "a private poll stays spent and on the map, and the page says so" {
  tab = lay_opening()
  press_all(tab, "e a 8 p")
  tab.click("Take it")
  for said in [
    "Week started over. The private poll stays spent.",
    "Nothing to undo. The private poll stays spent.",
  ] {
    tab.press("x")
    expect prompt(tab) == said
      and totals(tab) == "0 0 0 0 16 12 8"
      and forecast(tab) == ["Yours 13", "Too close 10", "Mayor's 12"]
    expect polled(tab) == "0 0 12 0 8 0 12"
  }

  taken = "One favor a week, and this week's is the private poll."
  expect reasons(tab) == [taken, taken, "You used the private poll in week 2."]
  press_all(tab, "a 2 s 2 d 2 e a 2 x")
  expect prompt(tab) == started_over
}

test "a finger can start the week over" {
  tab = start_on_a_touch_screen(4242, 390, 780)
  press_all(tab, "f 6 s 7 a 8")
  tab.tap("Restart week")
  expect totals(tab) == "0 0 0 0 0 0 0" and prompt(tab) == started_over
}
