// Fitting a district's count into the window, however many cards it has.
import test_tabs { BrowserTab, css, wait }
import ../playing { count_every_box, play_crowded_game, play_steadily, press_all, start_deal }

with test_tabs

fn cards(tab: BrowserTab) -> (Int, Int) {
  (tab.count(css(".tally-rival .face")), tab.count(css(".tally-you .face")))
}

fn verdict(tab: BrowserTab) -> Text { tab.texts(css(".stage footer p")).join("") }

fn expect_in_view(tab: BrowserTab, selector: Str, width: Int, height: Int) {
  tab.resize(width, height)
  wait(2s)
  for part in tab.bounding_boxes(css(selector)) {
    expect part.x >= 0.0 and part.x + part.width <= F64(width)
    expect part.y >= 0.0 and part.y + part.height <= F64(height)
  }
}

// The masthead is in view only if the page hasn't been scrolled.
const whole_count = ".masthead, .tally li, .ribbon, .score, .stage footer > *"

test "the mayor's 9 cards against your 5 fit a small window" {
  set_time_limit(120s)
  tab = start_deal(4242)
  play_steadily(tab, 5)
  count_every_box(tab)
  expect cards(tab) == (9, 5) and verdict(tab) == "The mayor holds Port Grumble, 39 to 31."
  expect_in_view(tab, whole_count, 1024, 700)
  expect_in_view(tab, whole_count, 1366, 650)
}

test "so do 12 against 6, and 2 against 15, and a phone keeps the verdict and the button in view" {
  set_time_limit(120s)
  tab = start_deal(4242)
  if each(true, false) {
    play_crowded_game(tab)
    count_every_box(tab)
    expect cards(tab) == (12, 6) and tab.texts(css(".score b")) == ["49", "38"]
  } else {
    for _ in 0..5 { press_all(tab, "a 8 s 8 d 8 e") }
    count_every_box(tab)
    expect cards(tab) == (2, 15) and tab.texts(css(".score b")) == ["18", "61"]
  }

  for (width, height) in [(1024, 650), (1366, 768), (1920, 950)] {
    expect_in_view(tab, whole_count, width, height)
  }

  expect_in_view(tab, ".stage footer > *", 390, 780)
}
