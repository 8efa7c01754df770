#!/usr/bin/env -S python3 -B
"""With forced colors, on every screen of the game, each word can be read, each row of stars or
flinches is painted as its label says, and a button that's pressed or dimmed looks it."""
from helpers.chromium import open_tab
from helpers.faults import expect, finish
from helpers.player import hold_to_the_end, open_game

RECORDS = {
    "brine": {"score": 400, "stars": 1},
    "granite": {"score": 1500, "stars": 2},
    "frost": {"score": 3000, "stars": 3},
    "walkin-9999": {"score": 3600, "stars": 3},
}


def check(tab, where):
    tab.call("readPicture", tab.screenshot())
    expect(f"{where}, the unreadable words", tab.call("unreadableWords"), [])
    if tab.call("texts", ".help"):
        return

    expect(f"{where}, the false marks", tab.call("falseMarks"), [])
    expect(f"{where}, the faint icons", tab.call("faintIcons"), [])
    for buttons in [".patients button", ".toolbar button"]:
        if len(pressed := tab.call("arePressed", buttons)) > 2:
            places = [place for place, is_pressed in enumerate(pressed) if is_pressed]
            expect(f"{where}, what stands out of {buttons}", tab.call("standingOut", buttons), places)


def waiting_room(tab, theme):
    open_game(tab, "/?walkin=0", RECORDS)
    check(tab, f"{theme}, with a bad number")
    for name in ["Brine", "Granite", "Frostbeard", "Today"]:
        tab.click(".patients button", name)
        check(tab, f"{theme}, with {name} chosen")
    for name in ["Today", "Brine"]:
        tab.point_at(".patients button", name)
        check(tab, f"{theme}, with the mouse on {name}")

    tab.press("p")
    check(tab, f"{theme}, in the help")


def three_flinches(tab, theme):
    open_game(tab)
    tab.click(".patients button", "Granite")
    tab.click(".go")
    check(tab, f"{theme}, as the camera goes in")
    dimmed = tab.call("contrastOf", "#hauls-left")
    tab.call("playUntil", ".prompt")
    check(tab, f"{theme}, at the top")
    expect(f"{theme}, Haul was dimmed", dimmed < tab.call("contrastOf", "#hauls-left"), True)

    tab.press("m")
    for grip, run in [(7, 18), (12, 18), (10, 8), (22, 6), (19, 16), (5, 18)]:
        tab.call("play", grip)
        tab.key_down(" ")
        tab.call("play", run)
        if gauges := tab.call("texts", ".gauges dd"):
            check(tab, f"{theme}, at {gauges[0]}")
            tenths = 10 * float(gauges[0].split()[0]) / 24
            expect(f"{theme}, the bar is true at {gauges[0]}", abs(tab.call("barTenths") - tenths) < 1, True)
        tab.key_up(" ")

    tab.call("playUntil", ".report")
    expect(f"{theme}, the flinches", tab.call("texts", ".report dd")[1], "3")
    check(tab, f"{theme}, on a new best's report")


def demonstration(tab, theme):
    open_game(tab, "/?walkin=9999", RECORDS)
    tab.click(".go")
    hold_to_the_end(tab)
    check(tab, f"{theme}, on a walk-in's report")
    tab.click("button", "Show me")
    tab.call("playUntil", ".streak")
    check(tab, f"{theme}, in a demonstration")


with open_tab() as tab:
    tab.add_script("pixels.js")
    tab.resize(430, 932)  # The whole help fits this.
    for theme in ["light", "dark"]:
        tab.force_colors(theme)
        waiting_room(tab, theme)
        three_flinches(tab, theme)
        demonstration(tab, theme)

finish()
