#!/usr/bin/env -S python3 -B
"""Only the main mouse button starts the rope or a haul, but the rope runs until every one is up."""
from helpers.chromium import open_tab
from helpers.faults import expect, finish
from helpers.player import descend, open_game, rope


def is_rope_running(tab):
    before = rope(tab)
    tab.call("play", 6)
    return rope(tab) != before


with open_tab() as tab:
    tab.resize(800, 410)
    open_game(tab)
    descend(tab)
    tab.point_at(".stage")
    tab.mouse_down("right")
    tab.call("play", 9)
    expect("the rope, with the right button held", rope(tab), "20.5 m")
    tab.mouse_up("right")

    tab.click(".haul", button="right")
    tab.call("settle")
    expect("the hauls, after a right click", tab.call("texts", "#hauls-left"), ["2 left"])

    tab.point_at(".stage")
    tab.mouse_down("left")
    tab.mouse_down("right")
    tab.mouse_up("left")
    expect("the rope runs with the right button still down", is_rope_running(tab), True)
    tab.mouse_up("right")
    expect("the rope runs with both buttons up", is_rope_running(tab), False)

finish()
