#!/usr/bin/env -S python3 -B
"""With forced colors, on every screen of the game, each word can be read, each row of stars or
flinches is painted as its label says, and a button that's pressed or dimmed looks it."""
from helpers.chromium import open_tab
from helpers.faults import expect, finish
from helpers.player import figures, hold_to_the_end, open_game, rope

RECORDS = {
    "brine": {"score": 3000, "stars": 3},
    "granite": {"score": 1500, "stars": 2},
    "frost": {"score": 400, "stars": 1},
    "walkin-9999": {"score": 3600, "stars": 3},
}

WINDOW, TALL_PHONE = (1280, 720), (430, 932)


def check_words(tab, where):
    tab.call("readPicture", tab.screenshot())
    expect(f"{where}, the unreadable words", tab.call("unreadableWords"), [])


def check(tab, where, marks=None):
    """`marks` spells out each row of stars or flinches, so that a wrong label can't hide a fault."""
    check_words(tab, where)
    expect(f"{where}, the false marks", tab.call("falseMarks"), [])
    if marks:
        expect(f"{where}, the marks", tab.call("marks", ".stars, .flinches"), marks.split())
    expect(f"{where}, the faint icons", tab.call("faintIcons"), [])
    for buttons in [".patients button", ".toolbar button"]:
        if len(pressed := tab.call("arePressed", buttons)) > 2:
            places = [place for place, is_pressed in enumerate(pressed) if is_pressed]
            expect(f"{where}, what stands out of {buttons}", tab.call("standingOut", buttons), places)


def waiting_room(tab, where, address, records, stars):
    open_game(tab, address, records)
    for place, name in [(0, "Bramble"), (1, "Brine"), (2, "Granite"), (3, "Frostbeard"), (5, "Today")]:
        if place > 0:
            tab.click(".patients button", name)
        check(tab, f"{where}, with {name} chosen", stars)
        expect(f"{where}, who stands out for {name}", tab.call("standingOut", ".patients button"), [place])
    for name in ["Today", "Brine"]:
        tab.point_at(".patients button", name)
        check(tab, f"{where}, with the mouse on {name}")


def help_card(tab, where):
    open_game(tab)
    tab.press("p")
    check_words(tab, f"{where}, in the help")


def three_flinches(tab, where):
    open_game(tab)
    tab.click(".patients button", "Granite")
    tab.click(".go")
    check(tab, f"{where}, as the camera goes in")
    dimmed = tab.call("contrastOf", "#hauls-left")
    tab.call("playUntil", ".prompt")
    check(tab, f"{where}, at the top")
    expect(f"{where}, Haul was dimmed", dimmed < tab.call("contrastOf", "#hauls-left"), True)

    tab.press("m")
    for grip, run in [(7, 18), (12, 18), (10, 8), (22, 6), (19, 16), (5, 18)]:
        tab.call("play", grip)
        tab.key_down(" ")
        tab.call("play", run)
        if tab.call("texts", ".gauges"):
            left = rope(tab)
            check(tab, f"{where}, at {left}")
            tenths = 10 * float(left.split()[0]) / 24
            expect(f"{where}, the bar is true at {left}", abs(tab.call("barTenths") - tenths) < 1, True)
        tab.key_up(" ")

    tab.call("playUntil", ".report")
    expect(f"{where}, the flinches", figures(tab)[1], "3")
    check(tab, f"{where}, on a new best's report")


def walk_in(tab, where, records, best_stars):
    open_game(tab, "/?walkin=9999", records)
    tab.click(".go")
    tab.key_down(" ")
    tab.call("playUntil", ".prompt")
    check(tab, f"{where}, as a walk-in's descent begins", "○○○")
    expect(f"{where}, the bar at first", tab.call("barTenths"), 9)
    tab.call("play", 15)
    check(tab, f"{where}, after 1.5 s", "●○○")

    hold_to_the_end(tab)
    check(tab, f"{where}, on a walk-in's report", f"○○○ {best_stars}")
    expect(f"{where}, that report", figures(tab)[:3], ["1 of 10", "2", "100"])

    tab.click("button", "Show me")
    tab.call("playUntil", ".streak")
    check(tab, f"{where}, in a demonstration")
    tab.call("playUntil", ".report")
    check(tab, f"{where}, on a demonstration's report", f"●●● {best_stars}")
    expect(f"{where}, the demonstration's score", figures(tab)[2], "3,600")


with open_tab() as tab:
    tab.add_script("pixels.js")
    for theme in ["light", "dark"]:
        tab.force_colors(theme)
        for screen in [WINDOW, TALL_PHONE]:
            tab.resize(*screen)
            waiting_room(tab, f"{theme} at {screen}", "/?walkin=0", RECORDS, "○○○ ●●● ●●○ ●○○ ○○○ ○○○")

        tab.resize(*WINDOW)
        waiting_room(tab, f"{theme} with nothing saved", "/", None, "○○○ " * 6)
        walk_in(tab, f"{theme} with nothing saved", None, "○○○")

        tab.resize(*TALL_PHONE)  # The whole help fits this.
        help_card(tab, theme)
        three_flinches(tab, theme)
        walk_in(tab, theme, RECORDS, "●●●")

finish()
