#!/usr/bin/env python3
"""Presses buttons on election night while the cards are moving. A page test's clock doesn't govern
animations, so this holds them still at the moment that it wants."""
from chromium import open_tab

# Presses the main button, and holds whatever that sets moving at its first moment.
GO_ON = """async () => {
  document.querySelector(".stage .big").click()
  await new Promise(requestAnimationFrame)
  window.moving = document.getAnimations()
  for (const animation of moving) animation.pause()
}"""
GO_TO_MOMENT = "ms => { for (const animation of moving) animation.currentTime = ms }"


def text(tab, selector):
    return tab.run("selector => document.querySelector(selector)?.textContent", selector)


def reach_the_count(tab, keys):
    tab.visit("/")
    tab.run("() => localStorage.clear()")
    tab.visit("/?deal=4242&mayor=vane")
    tab.click("Start the campaign")
    tab.press(keys)


def a_press_just_after_a_hushed_card_goes_on(tab):
    tab.resize(1366, 768)
    reach_the_count(tab, "a 6 s 7 d 8 e " * 5)
    for _ in range(8):
        tab.run(GO_ON)
    assert (text(tab, ".stage h2"), text(tab, ".ribbon")) == ("Mount Smug 5 seats", "Hushed up")
    tab.run(GO_TO_MOMENT, 100)
    box = tab.run("() => document.querySelector('.stage .big').getBoundingClientRect().toJSON()")
    middle = {"x": box["x"] + box["width"] / 2, "y": box["y"] + box["height"] / 2}
    for kind in ["mousePressed", "mouseReleased"]:
        tab.call("Input.dispatchMouseEvent", type=kind, button="left", clickCount=1, **middle)
    tab.settle()
    assert text(tab, ".stage h2") == "Nether Wallow 6 seats", "the press was swallowed"


with open_tab() as tab:
    a_press_just_after_a_hushed_card_goes_on(tab)
