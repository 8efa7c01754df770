"""The devices, screens and font sizes on which the game has to fit."""
import json
import pathlib

from helpers.chromium import open_tab

# The sizes that README.md promises. The Stet tests read the same file.
PROMISED_SCREENS = [tuple(size) for size in json.loads(pathlib.Path("site/src/promised_screens.json").read_text())]
assert len(PROMISED_SCREENS) >= 16

# These take as much room as any.
RECORDS = {key: {"score": 4000, "stars": 3} for key in ["bramble", "frost", "walkin-9997", "walkin-9998"]}

# Tall phones have a waiting room of their own, and the two windows are tight for a large report.
MORE_SCREENS = [(360, 800), (390, 844), (1000, 640), (1024, 768)]

# A card's buttons have to stay in view on these too. On the last two, every card has to scroll.
FOOT_SCREENS = [(1280, 720), (1280, 1000), (568, 240), (320, 400)]


def devices():
    """A tab with a mouse, and one with a touch screen, where Stet's look has larger words and buttons."""
    for has_touch_screen in [False, True]:
        with open_tab() as tab:
            tab.set_touch_screen(has_touch_screen)
            tab.add_script("fit.js")
            yield "a touch screen" if has_touch_screen else "a window", tab


def layouts(tab):
    """Goes through every screen and size. On each screen, the usual size comes first."""
    for screen in PROMISED_SCREENS + MORE_SCREENS:
        tab.resize(*screen)
        for size in [16, 17, 20, 24]:
            tab.set_font_size(size)
            yield f"{screen} at {size} px", size


def at_usual_size(tab, screens):
    """Goes through these screens with the usual font size."""
    tab.set_font_size(16)
    for screen in screens:
        tab.resize(*screen)
        yield screen


def growth(sizes, usual):
    return {round(size / was, 2) for size, was in zip(sizes, usual, strict=True)}
