#!/usr/bin/env python3
"""Presses buttons on election night while the cards are moving. A page test's clock doesn't govern
animations, so this holds them still at the moment that it wants."""
from chromium import open_tab

HOLD = """() => {
  window.moving = document.getAnimations()
  for (const animation of moving) animation.pause()
  if (moving.length == 0) throw "nothing is moving"
}"""
GO_TO_MOMENT = "ms => { for (const animation of moving) animation.currentTime = ms }"

# Names whatever would take a press meant for a button, at any moment, however far down the page is.
FIND_THIEVES = """() => {
  const thieves = new Set()
  for (let ms = 0; ms <= 1500; ms += 100) {
    for (const animation of moving) animation.currentTime = ms
    for (const button of document.querySelectorAll(".masthead button, .night button")) {
      for (const block of ["end", "start"]) {
        button.scrollIntoView({block})
        const box = button.getBoundingClientRect()
        for (const across of [0.1, 0.5, 0.9]) for (const down of [0.1, 0.5, 0.9]) {
          const hit = document.elementFromPoint(box.x + box.width * across, box.y + box.height * down)
          const name = button.ariaLabel ?? button.textContent
          if (!button.contains(hit)) thieves.add(`${hit?.className || hit?.tagName} over "${name}"`)
        }
      }
    }
  }
  return [...thieves]
}"""

WINDOWS = [(390, 780), (844, 390), (1024, 650), (1366, 768), (1920, 950)]

# Between them, these have both sides' favors and wasted cards, in large boxes and small.
GAMES = [
    "a 6 s 7 d 8 e " * 5,
    "a 8 s 8 d 8 b e a 8 s 8 d 8 h e " + "a 8 s 8 d 8 e " * 3,
    "a 7 s 7 d 7 e " * 4 + "a 2 s 3 b d 7 e",
    "a 2 s 2 d 2 e a 2 s 2 d 2 h e " + "a 8 s 7 d 6 e " * 3,
]


def reach_the_count(tab, keys):
    tab.visit("/")
    tab.run("() => localStorage.clear()")
    tab.visit("/?deal=4242&mayor=vane")
    # No animation can end before it's been held, however slow this machine is.
    tab.call("Animation.setPlaybackRate", playbackRate=0)
    tab.click("Start the campaign")
    tab.press(keys)
    assert tab.text(".stage h2") == "The polls have closed"


def turn_over_the_next_box(tab):
    tab.click(tab.text(".stage .big"))
    if tab.text(".stage .big") == "Turn them all over":
        tab.click("Turn them all over")
    tab.run(HOLD)


def a_press_just_after_a_hushed_card_goes_on(tab):
    tab.resize(1366, 768)
    reach_the_count(tab, "a 6 s 7 d 8 e " * 5)
    for _ in range(4):
        turn_over_the_next_box(tab)
    assert (tab.text(".stage h2"), tab.text(".ribbon")) == ("Mount Smug 5 seats", "Hushed up")
    tab.run(GO_TO_MOMENT, 100)
    box = tab.run("() => document.querySelector('.stage .big').getBoundingClientRect().toJSON()")
    middle = {"x": box["x"] + box["width"] / 2, "y": box["y"] + box["height"] / 2}
    for kind in ["mousePressed", "mouseReleased"]:
        tab.call("Input.dispatchMouseEvent", type=kind, button="left", clickCount=1, **middle)
    tab.settle()
    assert tab.text(".stage h2") == "Nether Wallow 6 seats", "the press was swallowed"


def nothing_that_moves_takes_a_press(tab):
    faults = []
    for keys in GAMES:
        reach_the_count(tab, keys)
        tab.run(HOLD)
        while True:
            for width, height in WINDOWS:
                tab.resize(width, height)
                faults += [f"{width} by {height}: {thief}" for thief in tab.run(FIND_THIEVES)]
            if tab.text(".stage .big") == "Read the morning paper":
                break
            turn_over_the_next_box(tab)
    assert not faults, "\n" + "\n".join(faults)


with open_tab() as tab:
    nothing_that_moves_takes_a_press(tab)
    a_press_just_after_a_hushed_card_goes_on(tab)
