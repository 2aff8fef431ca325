#!/usr/bin/env python3
"""Challenges a friend in a browser that refuses to copy. A page test's clipboard never does."""
import time
from chromium import open_tab

with open_tab() as tab:
    tab.call("Browser.setPermission", permission={"name": "clipboard-write"}, setting="denied")
    tab.visit("/?deal=4242")
    tab.click("Start the campaign")
    tab.press("a 8 s 7 d 6 e " * 5)
    tab.click("Skip to the result")
    tab.click("Challenge a friend")

    # The link has to stay for as long as it takes to copy it by hand.
    for seconds in [1, 12]:
        time.sleep(seconds)
        shown = (tab.text(".toast") or "no message").removesuffix("×")
        assert shown == f"Send them this link: {tab.origin}/?deal=4242&mayor=plumb", shown
