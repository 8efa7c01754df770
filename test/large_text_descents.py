#!/usr/bin/env -S python3 -B
"""At any font size up to 24 px, descents and reports fit the screen, and no word has shrunk."""
from helpers.faults import expect, finish
from helpers.player import REPORT, descend, hold_to_the_end, open_game
from helpers.screens import RECORDS, devices, growth, layouts


def film(tab):
    """Shows every prompt, the widest gauges, and the fullest reports of both kinds."""
    tab.add_script("stills.js")
    tab.resize(800, 410)
    open_game(tab, "/?walkin=9998", RECORDS)
    descend(tab, "filmUntil")
    tab.press("ArrowUp")
    hold_to_the_end(tab, "filmUntil")
    tab.click("button", "Next patient")
    hold_to_the_end(tab, "filmUntil")
    tab.click("button", "Show me")
    tab.call("filmUntil", REPORT)
    tab.press("q")
    tab.click(".patients button", "Granny Granite")
    tab.click(".go")
    hold_to_the_end(tab, "filmUntil")
    tab.press("q")
    tab.click(".patients button", "Today")
    tab.click(".go")
    hold_to_the_end(tab, "filmUntil")
    tab.click("button", "Show me")
    tab.call("filmUntil", REPORT)
    tab.call("refuseToCopy")
    tab.click("button", "Copy link")
    tab.call("filmUntil", ".report input")


for device, tab in devices():
    film(tab)
    for layout, size in layouts(tab):
        where = f"{device} of {layout}"
        expect(f"on {where}", tab.call("stillFaults"), [])
        sizes = tab.call("stillSizes")
        usual = sizes if size == 16 else usual
        expect(f"the words that have shrunk on {where}", [share for share in growth(sizes, usual) if share < 1], [])

finish()
