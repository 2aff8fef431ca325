#!/usr/bin/env python3
"""Tries the page with a larger font in the browser's settings, which a page test can't change."""
import sys
from chromium import open_tab

FONTS = [16, 20, 24]

# Besides the common sizes, these are on either side of each width where the layout changes.
WINDOWS = [
    (390, 780), (480, 800), (640, 800), (641, 800), (667, 375), (844, 390), (900, 700), (901, 650),
    (932, 430), (1024, 700), (1024, 1366), (1200, 800), (1201, 800), (1366, 768), (1536, 730),
    (1801, 1000), (1920, 950),
]

HAND = ".hand-card, .prompt, .restart, .favors > button, .controls .big"
CAMPAIGN = f"{HAND}, .masthead button, .week"
NIGHT = ".masthead button, .stage header, .stage footer > *, .night .link"
STILLNESS = {"name": "prefers-reduced-motion", "value": "reduce"}

# Names each match that isn't whole and uncovered, even once the page is scrolled down to it.
FIND_FAULTS = """selector => {
  const page = document.documentElement, faults = []
  if (page.scrollWidth > page.clientWidth) faults.push("the page scrolls sideways")
  const parts = [...document.querySelectorAll(selector)]
  if (parts.length == 0) faults.push(`nothing matches ${selector}`)
  for (const part of parts) {
    part.scrollIntoView({block: "nearest"})
    const box = part.getBoundingClientRect(), name = part.textContent.slice(0, 30)
    const isOnTop = (across, down) => part.contains(
      document.elementFromPoint(box.x + box.width * across, box.y + box.height * down))
    // A favor's badge is meant to hang over its card's corner.
    const spillsOut = part.scrollWidth > part.clientWidth + 1 && !part.matches(".laid")
    if (box.left < 0 || box.right > page.clientWidth) faults.push(`"${name}" is off the side`)
    else if (spillsOut) faults.push(`"${name}" spills out`)
    else if (![0.1, 0.5, 0.9].every(x => [0.1, 0.5, 0.9].every(y => isOnTop(x, y))))
      faults.push(`"${name}" is covered`)
    scrollTo(0, 0)
  }
  return faults
}"""

faults = []


def check(tab, scene, selector):
    for font in FONTS:
        tab.call("Page.setFontSizes", fontSizes={"standard": font})
        assert tab.run("() => getComputedStyle(document.documentElement).fontSize") == f"{font}px"
        for width, height in WINDOWS:
            tab.resize(width, height)
            for fault in tab.run(FIND_FAULTS, selector):
                faults.append(f"{scene}, {font} pixels, {width} by {height}: {fault}")


with open_tab() as tab:
    tab.call("Emulation.setEmulatedMedia", features=[STILLNESS])
    tab.visit("/?deal=4242")
    check(tab, "title screen", "h1, .choice, .buttons button")
    tab.click("Start the campaign")
    tab.press("f 6 s 7 a 8 e")
    check(tab, "week 2", CAMPAIGN)
    tab.press("a 8 s 7 d 6 h f")
    check(tab, "a full week", CAMPAIGN)
    tab.press("e a 8 s 7 d 6 e a 8 s 7 d 6 e a")
    check(tab, "a card held in week 5", CAMPAIGN)
    tab.click("How to play")
    check(tab, "the rules", "dialog h2, dialog button")
    tab.click("Got it")
    tab.click("Title screen")
    check(tab, "title screen with a game", ".buttons button")
    tab.click("Carry on against Barnaby Plumb")
    tab.press("a 8 s 7 d 6 e")
    check(tab, "the exit poll", NIGHT)
    for _ in range(14):
        tab.run("() => document.querySelector('.stage .big').click()")
        tab.settle()
    check(tab, "the last box", NIGHT)
    tab.click("Read the morning paper")
    check(tab, "the morning paper", ".masthead button, .headline, .again button")

sys.exit("\n".join(faults) or None)
