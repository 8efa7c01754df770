#!/usr/bin/env -S python3 -B
"""Only the main mouse button starts the rope or a haul, but the rope runs until every one is up."""
from chromium import expect, finish, open_tab

LEFT, RIGHT = 1, 2


def mouse(tab, point, kind, button, still_down):
    tab.send("Input.dispatchMouseEvent", type=kind, button=button, buttons=still_down, clickCount=1, **point)


def rope(tab):
    return tab.call("texts", ".gauges dd")[0]


def is_rope_running(tab):
    before = rope(tab)
    tab.call("play", 6)
    return rope(tab) != before


with open_tab() as tab:
    tab.resize(800, 410)
    tab.visit()
    tab.click(".go")
    tab.call("playUntil", ".prompt")
    picture = tab.point_at(".stage")
    mouse(tab, picture, "mousePressed", "right", RIGHT)
    tab.call("play", 9)
    expect("the rope, with the right button held", rope(tab), "20.5 m")
    mouse(tab, picture, "mouseReleased", "right", 0)

    haul = tab.point_at(".haul")
    mouse(tab, haul, "mousePressed", "right", RIGHT)
    mouse(tab, haul, "mouseReleased", "right", 0)
    tab.call("settle")
    expect("the hauls, after a right click", tab.call("texts", "#hauls-left"), ["2 left"])

    tab.point_at(".stage")
    mouse(tab, picture, "mousePressed", "left", LEFT)
    mouse(tab, picture, "mousePressed", "right", LEFT + RIGHT)
    mouse(tab, picture, "mouseReleased", "left", RIGHT)
    expect("the rope runs with the right button still down", is_rope_running(tab), True)
    mouse(tab, picture, "mouseReleased", "right", 0)
    expect("the rope runs with both buttons up", is_rope_running(tab), False)

finish()
