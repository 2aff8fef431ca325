import test_tabs { css, wait }
import ../page_helpers { press_all, start_first_deal }

with test_tabs

test "at 390 by 780, the hand covers no district, whatever the tray has to say" {
  set_time_limit(120s)
  tab = start_first_deal()
  tab.resize(390, 780)
  for keys in ["escape", "b", "p", "a 2 s", "3 d 2 f", "h b", "x", "x", "a 2 s 3 d 2 e a", "x"] {
    press_all(tab, keys)
    wait(1s)
    expect tab.bounding_box(css(".masthead")).y == 0.0
    hint = tab.bounding_box(css(".hint"))
    markers = tab.bounding_boxes(css(".marker"))
    expect not markers.any(marker => marker.overlaps(hint))
    for cover in tab.bounding_boxes(css(".tray, .hand-card")) {
      expect cover.y + cover.height <= 780.5 and not cover.overlaps(hint)
      expect not markers.any(marker => marker.overlaps(cover))
    }
  }
}

test "a phone has a hint that leads down to the newspaper, which a wide screen doesn't need" {
  tab = start_first_deal()
  expect not tab.is_visible(css(".hint"))
  tab.resize(390, 780)
  wait(1s)
  expect tab.bounding_box(css(".hint")).y < 600.0 and tab.bounding_box(css(".gazette")).y > 700.0
  tab.click(css(".hint"))
  wait(1s)
  paper = tab.bounding_box(css(".gazette"))
  expect paper.y >= 0.0 and paper.y + paper.height <= 780.0
}

test "the button that restarts the week is large enough, and well away from the one that ends it" {
  set_time_limit(120s)
  tab = start_first_deal()
  for (width, height) in [
    (360, 740), (390, 780), (667, 375), (901, 650), (1201, 650), (1920, 1080),
  ] {
    tab.resize(width, height)
    wait(1s)
    (restart, end) = (tab.bounding_box("Restart week"), tab.bounding_box("End the week"))
    expect restart.width >= 44.0 and restart.height >= 40.0
    expect restart.y + restart.height <= F64(height)
    expect end.x - (restart.x + restart.width) >= 40.0
      or end.y - (restart.y + restart.height) >= 40.0
  }
}

test "the hand and its buttons stay inside the tray at any width" {
  set_time_limit(120s)
  tab = start_first_deal()
  for _ in 0..4 { press_all(tab, "a 8 s 7 d 4 e") }
  for width in [360, 641, 901, 1024, 1201, 1920] {
    tab.resize(width, 780)
    wait(1s)
    tray = tab.bounding_box(css(".tray"))
    for button in tab.bounding_boxes(css(".tray button")) {
      expect button.x >= tray.x and button.x + button.width <= tray.x + tray.width
    }
  }
}
