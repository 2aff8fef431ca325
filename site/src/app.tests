// The page as a whole: README.md's example, and what has to be true of every screen.
import test_tabs { css, open_tab, wait }
import ./page_helpers {
  forecast, open_save, play_campaign, press_all, start_deal, start_first_deal, totals,
}
import ./rules/helpers { Scene, save_at }

with test_tabs

test "the README's first week goes as it says" {
  tab = start_deal(4242, mayor: :plumb)
  press_all(tab, "f 6 s 7 a 8 e")
  expect tab.is_visible("Week 2 of 5") and tab.is_visible("2 babies left")
  expect totals(tab) == "0 0 0 0 16 12 8" and tab.is_visible("Mayor sighted in Gull's End")
  expect forecast(tab) == ["Yours 13", "Too close 18", "Mayor's 4"]
}

test "on every screen, the keyboard can reach each tooltip that says more than its picture" {
  scene = each(Scene.all)
  tab = open_save(save_at(scene, :plumb))
  expect scene == :title or tab.count(css("[data-tip]")) > 0

  // A soft spot's tooltip only names the stunt that's drawn on it.
  expect tab.count(css(`[data-tip]:not(button, [tabindex="0"], .soft-spot)`)) == 0
}

test "every screen fits a phone" {
  set_time_limit(120s)
  tab = open_tab("/?deal=1")
  tab.resize(360, 740)
  expect not tab.overflows_horizontally(css("html"))
  tab.click("Start the campaign")
  wait(1s)
  expect not tab.overflows_horizontally(css("html"))
  play_campaign(tab)
  for _ in 0..15 {
    expect not tab.overflows_horizontally(css("html"))
    tab.click(css(".stage .big"))
  }

  expect tab.is_visible("Run again") and not tab.overflows_horizontally(css("html"))

  // That button is some way down the page, but the new campaign begins at the top.
  tab.click("Run again")
  wait(1s)
  expect tab.bounding_box(css(".masthead")).y == 0.0
}

test "pressing things at random breaks nothing, in the campaign or after it" {
  set_time_limit(120s)
  tab = start_first_deal()
  if each(false, true) { play_campaign(tab) }
  expect tab.run_random_steps(80) returns _
}
