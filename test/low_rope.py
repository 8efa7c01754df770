#!/usr/bin/env -S python3 -B
"""The Rope gauge's figure is pink just while less than a sixth of the rope is left."""
from helpers.chromium import open_tab
from helpers.faults import expect, finish
from helpers.player import descend, open_game, rope

PLAIN, PINK = "rgb(255, 250, 240)", "rgb(255, 143, 165)"


def gauge(tab):
    return rope(tab), tab.call("colorOf", ".rope dd")


with open_tab() as tab:
    tab.resize(800, 410)
    open_game(tab)
    descend(tab)
    tab.key_down(" ")

    # At ten frames a second, the gauge would skip 3.6 m.
    readings = [gauge(tab)]
    while readings[-1][1] == PLAIN and len(readings) < 600:
        tab.call("play", 1, 50)
        readings.append(gauge(tab))
    expect("the last plain figure and the next", readings[-2:], [("3.8 m", PLAIN), ("3.6 m", PINK)])

    tab.key_up(" ")
    tab.press("ArrowUp")
    tab.call("play", 20, 50)
    expect("the figure after a haul", gauge(tab), ("5.6 m", PLAIN))

finish()
