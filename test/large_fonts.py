#!/usr/bin/env -S python3 -B
"""Tries the page with a larger font in the browser's settings, which a page test can't change."""
import sys
from chromium import open_tab

HAND = ".hand-card, .prompt, .restart, .favors > button, .controls .big"

# Names each match that isn't whole and uncovered, even once the page is scrolled down to it.
FIND_FAULTS = """selector => {
  const page = document.documentElement, faults = []
  if (page.scrollWidth > page.clientWidth) faults.push("the page scrolls sideways")
  const parts = [...document.querySelectorAll(selector)]
  if (parts.length == 0) faults.push(`nothing matches ${selector}`)
  for (const part of parts) {
    part.scrollIntoView({block: "nearest"})
    const box = part.getBoundingClientRect(), name = part.textContent.slice(0, 30)
    const isOnTop = (across, down) => part.contains(
      document.elementFromPoint(box.x + box.width * across, box.y + box.height * down))
    if (box.left < 0 || box.right > page.clientWidth) faults.push(`"${name}" is off the side`)
    else if (part.scrollWidth > part.clientWidth + 1) faults.push(`"${name}" spills out`)
    else if (![0.1, 0.5, 0.9].every(x => [0.1, 0.5, 0.9].every(y => isOnTop(x, y))))
      faults.push(`"${name}" is covered`)
    scrollTo(0, 0)
  }
  return faults
}"""

faults = []


def check(tab, scene, selector, fonts, windows):
    for font in fonts:
        tab.call("Page.setFontSizes", fontSizes={"standard": font})
        for width, height in windows:
            tab.resize(width, height)
            assert tab.run("() => getComputedStyle(document.documentElement).fontSize") == f"{font}px"
            for fault in tab.run(FIND_FAULTS, selector):
                faults.append(f"{scene}, {font} pixels, {width} by {height}: {fault}")


with open_tab() as tab:
    tab.call("Emulation.setEmulatedMedia", features=[{"name": "prefers-reduced-motion", "value": "reduce"}])
    tab.visit("/?deal=4242")
    tab.click("Start the campaign")
    tab.press("f 6 s 7 a 8 e")
    check(tab, "week 2", HAND, [16, 20, 24], [(1024, 700), (1366, 768), (390, 780)])

sys.exit("\n".join(faults) or None)
