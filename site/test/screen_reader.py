#!/usr/bin/env python3
"""Reads a district's description as a screen reader gets it. A page test sees only what shows."""
from chromium import open_tab


def expect_description(tab, expected):
    nodes = tab.call("Accessibility.getFullAXTree")["nodes"]
    found = [
        node["description"]["value"]
        for node in nodes
        if node["role"]["value"] == "button" and node["name"]["value"] == "Port Grumble"
    ]
    assert found == [expected], found


with open_tab() as tab:
    tab.visit("/?deal=4242")
    tab.click("Start the campaign")
    expect_description(tab, "8 seats. Loves handshakes. You have 0.")
    tab.press("f 6 s 7 a 8 e")
    after_a_week = "8 seats. Loves handshakes. You have 8. The mayor polls about 10."
    expect_description(tab, after_a_week)
    tab.press("a")
    expect_description(tab, f"{after_a_week} Your card would add 4.")
    tab.press("p")
    tab.click("Take it")
    exactly = "8 seats. Loves handshakes. You have 8. Your private poll gives the mayor exactly 12."
    expect_description(tab, exactly)
