"""The steps of the game that the scripts share, as site/src/player.tests has for the Stet tests."""
import json


def open_game(tab, address="/", records=None):
    """Opens the waiting room, with just these bests saved."""
    tab.visit("/tooth.svg")
    tab.call("localStorage.clear")
    if records:
        tab.call("localStorage.setItem", "molar.records", json.dumps({"by_patient": records}))
    tab.visit(address)
    tab.call("playUntil", ".menu")
    tab.call("play", 2)


def descend(tab):
    """Returns on the frame in which the descent's clock starts."""
    tab.click(".go")
    tab.call("playUntil", ".prompt")


def wait_for_report(tab):
    """Returns once the report takes clicks."""
    tab.call("playUntil", ".report:not(.fresh)")


def hold_to_the_end(tab):
    tab.key_down(" ")
    wait_for_report(tab)
    tab.key_up(" ")


def figures(tab):
    return tab.call("texts", ".report dd")


def rope(tab):
    return tab.call("texts", ".rope dd")[0]
