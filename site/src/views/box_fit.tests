import random
import test_tabs { BoundingBox, BrowserTab, css }
import ../page_helpers {
  count_every_box, open_save, play_crowded_game, play_steadily, press_all, start_deal, verdict,
}
import ../rules/deck { Card }
import ../rules/force { Play }
import ../rules/helpers { save_with_piles }
import ../rules/sides { Both }

with test_tabs

test "a box's rows are as short as they can be, and a side that never came still takes up one" {
  pile = Play { card: Card { number: 0, stunt: :pie }, district: :smug, week: 1, force: 8 }
  for (you, rival, across) in [
    (5, 9, [9, 5, 5, 3]),
    (15, 15, [15, 15, 8, 8]),
    (0, 7, [7, 4, 3, 2]),
  ] {
    plays = Both { you: List.filled(you, pile), rival: List.filled(rival, pile) }
    expect [2, 3, 4, 5].map(rows => fewest_across(Contest { district: :smug, plays }, rows))
      == across
  }
}

fn cards(tab: BrowserTab) -> (Int, Int) {
  (tab.count(css(".tally-rival .face")), tab.count(css(".tally-you .face")))
}

fn expect_in_view(tab: BrowserTab, selector: Str, width: Int, height: Int) {
  tab.resize(width, height)
  for part in tab.bounding_boxes(css(selector)) {
    expect part.x >= 0.0 and part.x + part.width <= F64(width)
    expect part.y >= 0.0 and part.y + part.height <= F64(height)
  }
}

// The masthead is in view only if the page hasn't been scrolled.
const whole_count = ".masthead, .tally li, .ribbon, .score, .stage footer > *"

test "the mayor's 9 cards against your 5 fit a small window" {
  set_time_limit(120s)
  tab = start_deal(4242)
  tab.set_reduced_motion(true)
  play_steadily(tab, 5)
  count_every_box(tab)
  expect cards(tab) == (9, 5) and verdict(tab) == "The mayor holds Port Grumble, 39 to 31."
  expect_in_view(tab, whole_count, 1024, 700)
  expect_in_view(tab, whole_count, 1366, 650)
}

test "so do 12 against 6, and 2 against 15, and a phone keeps the verdict and the button in view" {
  set_time_limit(120s)
  tab = start_deal(4242)
  tab.set_reduced_motion(true)
  if each(true, false) {
    play_crowded_game(tab)
    count_every_box(tab)
    expect cards(tab) == (12, 6) and tab.texts(css(".score b")) == ["49", "38"]
  } else {
    for _ in 0..5 { press_all(tab, "a 8 s 8 d 8 e") }
    count_every_box(tab)
    expect cards(tab) == (2, 15) and tab.texts(css(".score b")) == ["18", "61"]
  }

  for (width, height) in [(1024, 650), (1366, 768), (1920, 950)] {
    expect_in_view(tab, whole_count, width, height)
  }

  expect_in_view(tab, ".stage footer > *", 390, 780)
}

// In this deal, 15 cards against 15 are a tie that settles the election, which is the longest
// verdict that there is.
const deal_with_a_tie = 7

fn open_piles(rival: Int, you: Int) -> BrowserTab {
  tab = open_save(save_with_piles(deal_with_a_tie, Both { you, rival }))
  tab.set_reduced_motion(true)
  expect cards(tab) == (rival, you)
  tab
}

// A line of text has some air around its letters.
fn ink(box: BoundingBox) -> BoundingBox {
  BoundingBox { ..box, y: box.y + 1.5, height: box.height - 3.0 }
}

fn expect_readable(tab: BrowserTab, width: Int, height: Int) {
  expect_in_view(tab, whole_count, width, height)
  expect not tab.overflows_horizontally(css("html, .face"))
  marks = tab.bounding_boxes(css(".title, .strength, .ribbon, .stamp b, .score, .stage footer > *"))
  expect marks.all(mark => mark.height >= 10.0)
  expect marks.all(mark => marks.count(other => ink(mark).overlaps(ink(other))) == 1)
}

// The two sides are laid out alike, so the mayor is given the larger pile.
test "however the cards were spread, each can be read in any window from 1024 by 650 up" {
  set_time_limit(120s)
  rival = each(1..=15)
  tab = open_piles(rival, 0)
  var rng = random.new(rival)
  for you in 0..=rival {
    tab.store(:local, "career", save_with_piles(deal_with_a_tie, Both { you, rival }))
    expect cards(tab) == (rival, you)
    expect_readable(tab, 1024, 650)
    expect_readable(tab, 1024 + rng.below(1000), 650 + rng.below(500))
  }
}

test "all thirty cards fit one box, above the longest verdict" {
  set_time_limit(120s)
  tab = open_piles(15, 15)
  expect verdict(tab).starts_with("A tie") and verdict(tab).ends_with("a majority for the mayor!")
  for width in [1024, 1201, 1366, 1920] {
    for height in [650, 721, 950] { expect_readable(tab, width, height) }
  }

  for (width, height) in [(360, 740), (844, 390), (932, 430), (1000, 600)] {
    expect_in_view(tab, ".stage footer > *", width, height)
  }
}

test "a small box keeps its large cards" {
  set_time_limit(120s)
  tab = open_piles(4, 4)
  for (width, height, card_width) in [(1024, 650, 87), (1366, 768, 103), (1920, 950, 128)] {
    expect_in_view(tab, whole_count, width, height)
    expect tab.bounding_boxes(css(".face")).all(card => card.width >= F64(card_width))
  }
}

test "in a small window, the button stays under the pointer from one box to the next" {
  set_time_limit(120s)
  tab = open_piles(1, 1)
  tab.resize(1024, 650)
  before = tab.bounding_box(css(".stage .big"))
  tab.store(:local, "career", save_with_piles(deal_with_a_tie, Both { you: 15, rival: 15 }))
  expect cards(tab) == (15, 15)
  expect (tab.bounding_box(css(".stage .big")).y - before.y).abs() < before.height / 2.0
}
