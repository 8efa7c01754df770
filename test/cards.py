#!/usr/bin/env -S python3 -B
"""A card's words scroll above its buttons, and never show beside or beneath them."""
from chromium import expect, finish, open_tab, promised_screens

# The last two are small enough that the waiting room and a report have to scroll too.
SCREENS = promised_screens() + [(1280, 720), (1280, 1000), (568, 240), (320, 400)]


def check(tab, card, buttons):
    for screen in SCREENS:
        tab.resize(*screen)
        faults = tab.call("footFaults", card, buttons, [tenth / 10 for tenth in range(11)])
        expect(f"{card} at {screen}", faults, [])


with open_tab() as tab:
    tab.add_script("layout.js")
    tab.visit("/?walkin=9998")
    check(tab, ".menu", "footer button")
    tab.press("p")
    check(tab, ".help", "button")
    tab.click(".help button")
    tab.click(".go")
    tab.key_down(" ")
    tab.call("playUntil", ".report:not(.fresh)")
    check(tab, ".report", "footer button")

finish()
