#!/usr/bin/env -S python3 -B
"""With forced colors, light and dark, what's painted has to be readable and true."""
from helpers.chromium import open_tab
from helpers.faults import expect, finish
from helpers.player import hold_to_the_end, open_game


def look(tab):
    tab.call("readPicture", tab.screenshot())


def waiting_room(tab, theme):
    open_game(tab)
    for place, name in [(0, "Old Bramble"), (1, "Captain Brine"), (5, "Today")]:
        if place > 0:
            tab.click(".patients button", name)
        look(tab)
        where = f"{theme}, with {name} chosen"
        expect(f"{where}, the name is readable", tab.call("areReadable", "[aria-pressed=true] b"), True)
        expect(f"{where}, who stands out", tab.call("standingOut", ".patients button"), [place])
        expect(f"{where}, the stars", tab.call("marks", ".stars"), ["○○○"] * 6)

    open_game(tab, records={"frost": {"score": 400, "stars": 1}})
    for name in ["Old Bramble", "Jarl Frostbeard"]:
        tab.click(".patients button", name)
        look(tab)
        expect(f"{theme}, with {name} chosen, the Jarl's stars", tab.call("marks", ".stars")[3], "●○○")


def descent_and_demonstration(tab, theme):
    open_game(tab, "/?walkin=9999")
    tab.click(".go")
    tab.key_down(" ")
    tab.call("playUntil", ".prompt")
    look(tab)
    expect(f"{theme}, the bar at first", tab.call("barTenths"), 9)
    expect(f"{theme}, the flinches at first", tab.call("marks", ".flinches"), ["○○○"])
    tab.call("play", 15)
    look(tab)
    expect(f"{theme}, the flinches after 1.5 s", tab.call("marks", ".flinches"), ["●○○"])

    hold_to_the_end(tab)
    look(tab)
    expect(f"{theme}, the report", tab.call("texts", ".report dd")[:3], ["1 of 10", "2", "100"])
    expect(f"{theme}, the report's stars", tab.call("marks", ".stars"), ["○○○", "○○○"])

    tab.click("button", "Show me")
    tab.call("playUntil", ".report")
    look(tab)
    expect(f"{theme}, the demonstration's score", tab.call("texts", ".report dd")[2], "3,600")
    expect(f"{theme}, the demonstration's stars", tab.call("marks", ".stars"), ["●●●", "○○○"])


with open_tab() as tab:
    tab.add_script("pixels.js")
    tab.resize(1280, 720)
    for theme in ["light", "dark"]:
        tab.force_colors(theme)
        waiting_room(tab, theme)
        descent_and_demonstration(tab, theme)

finish()
