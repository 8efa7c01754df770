#!/usr/bin/env -S python3 -B
"""A card's words scroll above its buttons, and never show beside or beneath them."""
from helpers.chromium import open_tab
from helpers.faults import expect, finish
from helpers.player import hold_to_the_end, open_game
from helpers.screens import PROMISED_SCREENS

# The last two are small enough that the waiting room and a report have to scroll too.
SCREENS = PROMISED_SCREENS + [(1280, 720), (1280, 1000), (568, 240), (320, 400)]


def check(tab, card, buttons):
    for screen in SCREENS:
        tab.resize(*screen)
        faults = tab.call("footFaults", card, buttons, [tenth / 10 for tenth in range(11)])
        expect(f"{card} at {screen}", faults, [])


with open_tab() as tab:
    tab.add_script("fit.js")
    open_game(tab, "/?walkin=9998")
    check(tab, ".menu", "footer button")
    tab.press("p")
    check(tab, ".help", "button")
    tab.click(".help button")
    tab.click(".go")
    hold_to_the_end(tab)
    check(tab, ".report", "footer button")

finish()
