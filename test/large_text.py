#!/usr/bin/env -S python3 -B
"""With the browser's font size at 24 px, the game has to fit a phone."""
from chromium import expect, finish, open_tab

with open_tab() as tab:
    tab.add_script("layout.js")
    tab.set_font_size(24)
    for screen in [(390, 664), (320, 568), (568, 320)]:
        tab.resize(*screen)
        tab.visit("/?walkin=9999")
        expect(f"the waiting room at {screen}", tab.call("reachFaults", ".menu"), [])
        tab.press("p")
        tab.call("settle")
        expect(f"the help at {screen}", tab.call("reachFaults", ".help"), [])
        tab.click(".help button")

        tab.click(".go")
        tab.key_down(" ")
        expect(f"holding at {screen}", tab.call("playToReport"), [])
        tab.key_up(" ")
        tab.click("button", "Show me")
        expect(f"the demonstration at {screen}", tab.call("playToReport"), [])
        expect(f"the demonstration's score at {screen}", tab.call("texts", ".report dd")[2], "3,600")

finish()
