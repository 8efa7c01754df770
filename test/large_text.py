#!/usr/bin/env -S python3 -B
"""With the browser's font size at 24 px, the game has to fit a phone."""
from helpers.chromium import open_tab
from helpers.faults import expect, finish
from helpers.player import REPORT, hold_to_the_end, open_game

with open_tab() as tab:
    tab.add_script("fit.js")
    tab.set_font_size(24)
    for screen in [(390, 664), (320, 568), (568, 320)]:
        tab.resize(*screen)
        open_game(tab, "/?walkin=9999")
        expect(f"the waiting room at {screen}", tab.call("reachFaults", ".menu"), [])
        tab.press("p")
        tab.call("settle")
        expect(f"the help at {screen}", tab.call("reachFaults", ".help"), [])
        tab.click(".help button")

        tab.click(".go")
        expect(f"holding at {screen}", hold_to_the_end(tab, "faultsUntil"), [])
        tab.click("button", "Show me")
        expect(f"the demonstration at {screen}", tab.call("faultsUntil", REPORT), [])
        expect(f"the demonstration's score at {screen}", tab.call("texts", ".report dd")[2], "3,600")

finish()
