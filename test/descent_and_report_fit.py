#!/usr/bin/env -S python3 -B
"""At any font size up to 24 px, descents and reports fit the screen, and no word has shrunk."""
from helpers.faults import expect, finish
from helpers.player import descend, figures, hold_to_the_end, open_game, wait_for_report
from helpers.screens import FOOT_SCREENS, PROMISED_SCREENS, RECORDS, at_usual_size, devices, growth, layouts


def check_foot(device, tab):
    """A report's words never show beside or beneath its buttons, even on a screen where it scrolls."""
    open_game(tab, "/?walkin=9998")
    descend(tab)
    hold_to_the_end(tab)
    for screen in at_usual_size(tab, PROMISED_SCREENS + FOOT_SCREENS):
        expect(f"the report on {device} of {screen}", tab.call("footFaults", ".report", "footer button"), [])


def film(tab):
    """Shows every prompt, the widest gauges, and the fullest reports of both kinds. It's played on the
    smallest phone with the largest text, where a button is likeliest to be out of reach."""
    tab.add_script("stills.js")
    tab.resize(320, 568)
    tab.set_font_size(24)
    open_game(tab, "/?walkin=9998", RECORDS)
    descend(tab)
    tab.press("ArrowUp")
    hold_to_the_end(tab)

    tab.click("button", "Next patient")
    hold_to_the_end(tab)
    tab.click("button", "Show me")
    wait_for_report(tab)
    expect("the score of No. 9,999's demonstration", figures(tab)[2], "3,600")

    for name in ["Granny Granite", "Today"]:
        tab.press("q")
        tab.click(".patients button", name)
        tab.click(".go")
        hold_to_the_end(tab)

    tab.click("button", "Show me")
    wait_for_report(tab)
    tab.call("refuseToCopy")
    tab.click("button", "Copy link")
    tab.call("playUntil", ".report input")


def check_stills(device, tab):
    for layout, size in layouts(tab):
        where = f"{device} of {layout}"
        expect(f"on {where}", tab.call("stillFaults"), [])
        sizes = tab.call("stillSizes")
        usual = sizes if size == 16 else usual
        expect(f"the words that have shrunk on {where}", [share for share in growth(sizes, usual) if share < 1], [])


for device, tab in devices():
    check_foot(device, tab)
    film(tab)
    check_stills(device, tab)

finish()
