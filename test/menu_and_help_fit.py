#!/usr/bin/env -S python3 -B
"""At any font size up to 24 px, all of the waiting room and the help can be reached and read."""
from helpers.faults import expect, finish
from helpers.player import open_game
from helpers.screens import FOOT_SCREENS, RECORDS, at_usual_size, devices, growth, layouts


def check(device, tab, card, buttons):
    tab.call("settle")
    for screen in at_usual_size(tab, FOOT_SCREENS):
        expect(f"{card} on {device} of {screen}", tab.call("footFaults", card, buttons), [])

    for layout, size in layouts(tab):
        where = f"{device} of {layout}"
        expect(f"{card} on {where}", tab.call("reachFaults", card) + tab.call("footFaults", card, buttons), [])
        if card == ".menu":
            expect(f"the toolbar on {where}", tab.call("crowdingFaults", ".menu, .toolbar button"), [])
            expect(f"the patients on {where}", tab.call("crowdingFaults", ".patients button", False), [])

        # A card that scrolls has room for its words to grow all the way. The title follows the screen.
        sizes = tab.call("wordSizes", f"{card} > :not(h1)")
        usual = sizes if size == 16 else usual
        expect(f"how {card} has grown on {where}", growth(sizes, usual), {round(size / 16, 2)})


for device, tab in devices():
    for address, records in [("/?walkin=0", RECORDS), ("/?walkin=9998", RECORDS), ("/?walkin=9999", None)]:
        open_game(tab, address, records)
        check(device, tab, ".menu", "footer button")

    # The page's own font size differs between the waiting room and a descent.
    tab.press("p")
    check(device, tab, ".help", "button")
    tab.click(".help button")
    tab.click(".go")
    tab.press("p")
    check(device, tab, ".help", "button")

finish()
