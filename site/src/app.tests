// What has to be true of every screen.
import test_tabs { css, open_tab, wait }
import ./page_helpers { open_save, play_campaign, start_first_deal }
import ./rules/helpers { Scene, save_at }

with test_tabs

test "on every screen, the keyboard can reach each tooltip that says more than its picture" {
  scene = each(Scene.all)
  tab = open_save(save_at(scene, :plumb))
  expect scene == :title or tab.count(css("[data-tip]")) > 0

  // A soft spot's tooltip only names the stunt that's drawn on it.
  expect tab.count(css(`[data-tip]:not(button, [tabindex="0"], .soft-spot)`)) == 0
}

test "every screen fits a phone" {
  set_time_limit(120s)
  tab = open_tab("/?deal=1")
  tab.resize(360, 740)
  expect not tab.overflows_horizontally(css("html"))
  tab.click("Start the campaign")
  wait(1s)
  expect not tab.overflows_horizontally(css("html"))
  play_campaign(tab)
  for _ in 0..15 {
    expect not tab.overflows_horizontally(css("html"))
    tab.click(css(".stage .big"))
  }

  expect tab.is_visible("Run again") and not tab.overflows_horizontally(css("html"))

  // That button is some way down the page, but the new campaign begins at the top.
  tab.click("Run again")
  wait(1s)
  expect tab.bounding_box(css(".masthead")).y == 0.0
}

test "pressing things at random breaks nothing, in the campaign or after it" {
  set_time_limit(120s)
  tab = start_first_deal()
  if each(false, true) { play_campaign(tab) }
  expect tab.run_random_steps(80) returns _
}
