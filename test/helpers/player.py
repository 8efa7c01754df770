"""The steps of the game that the scripts share, as site/src/player.tests has for the Stet tests."""
import json

# A report that takes clicks.
REPORT = ".report:not(.fresh)"


def open_game(tab, address="/", records=None):
    """Opens the waiting room, with just these bests saved."""
    tab.visit("/tooth.svg")
    tab.call("localStorage.clear")
    if records:
        tab.call("localStorage.setItem", "molar.records", json.dumps({"by_patient": records}))
    tab.visit(address)
    tab.call("playUntil", ".menu")
    tab.call("play", 2)


def descend(tab, until="playUntil"):
    """Returns on the frame in which the descent's clock starts."""
    tab.click(".go")
    tab.call(until, ".prompt")


def hold_to_the_end(tab, until="playUntil"):
    """Holds Space until the report takes clicks. `until` names the function in the page that plays
    the frames, and this returns its answer."""
    tab.key_down(" ")
    answer = tab.call(until, REPORT)
    tab.key_up(" ")
    return answer


def figures(tab):
    return tab.call("texts", ".report dd")


def rope(tab):
    return tab.call("texts", ".rope dd")[0]
