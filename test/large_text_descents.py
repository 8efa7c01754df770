#!/usr/bin/env -S python3 -B
"""At any font size up to 24 px, descents and reports fit the screen, and no word has shrunk."""
from chromium import expect, finish
from layouts import RECORDS, devices, growth, layouts


def hold_to_the_end(tab):
    tab.key_down(" ")
    tab.call("filmUntil", ".report:not(.fresh)")
    tab.key_up(" ")


def film(tab):
    """Shows every prompt, the widest gauges, and the fullest reports of both kinds."""
    tab.add_script("stills.js")
    tab.resize(800, 410)
    tab.visit("/?walkin=9998", RECORDS)
    tab.click(".go")
    tab.call("filmUntil", ".prompt")
    tab.press("ArrowUp")
    hold_to_the_end(tab)
    tab.click("button", "Next patient")
    hold_to_the_end(tab)
    tab.click("button", "Show me")
    tab.call("filmUntil", ".report:not(.fresh)")
    tab.press("q")
    tab.click(".patients button", "Granny Granite")
    tab.click(".go")
    hold_to_the_end(tab)
    tab.press("q")
    tab.click(".patients button", "Today")
    tab.click(".go")
    hold_to_the_end(tab)
    tab.click("button", "Show me")
    tab.call("filmUntil", ".report:not(.fresh)")
    tab.call("refuseToCopy")
    tab.click("button", "Copy link")
    tab.call("filmUntil", ".report input")


for device, tab in devices():
    film(tab)
    for layout, size in layouts(tab):
        where = f"{device} of {layout}"
        expect(f"on {where}", tab.call("stillFaults"), [])
        sizes = tab.call("stillSizes")
        usual = sizes if size == 16 else usual
        expect(f"the words that have shrunk on {where}", [share for share in growth(sizes, usual) if share < 1], [])

finish()
