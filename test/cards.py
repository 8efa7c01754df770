#!/usr/bin/env -S python3 -B
"""A card's words scroll above its buttons, and never show beside or beneath them."""
from chromium import expect, finish, open_tab

with open_tab() as tab:
    tab.add_script("layout.js")
    for screen in [(568, 320), (320, 568), (390, 664), (1280, 720)]:
        tab.resize(*screen)
        tab.visit()
        tab.press("p")
        expect(f"the help at {screen}", tab.call("footFaults", ".help", "button", [0, 0.5, 1]), [])

finish()
