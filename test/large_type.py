#!/usr/bin/env python3
"""On a phone 390 pixels wide, the page fits with the browser's type at up to 32 pixels."""
import pathlib
import sys

from chromium import open_tab

WIDTH = 390
SPILLS = pathlib.Path(__file__).with_name("spills.js").read_text()
SCREENS = ["/", "/?screen=series", "/?screen=pickup", "/?screen=reservations"]

faults = []


def expect_fit(tab, where, sizes, wide=()):
    """Nothing spills, and each selector in `wide` finds something half as wide as the window."""
    for size in sizes:
        tab.set_type_size(size)
        found = tab.evaluate(SPILLS)
        for selector in wide:
            if tab.evaluate(f"document.querySelector('{selector}').offsetWidth") < WIDTH / 2:
                found.append(f"{selector} is too narrow")
        faults.extend(f"{where}, at {size} pixels: {fault}" for fault in found)


def sample_list_fits(tab):
    tab.visit("/?screen=pickup")
    tab.click(".empty button", then=".pick")
    for address in SCREENS + ["/?work=the-salt-ledger"]:
        tab.visit(address)
        wide = [".search input", "#work-the-salt-ledger .blurb"] if address == "/" else []
        expect_fit(tab, address, [24, 32], wide)


with open_tab() as phone:
    phone.resize(WIDTH, 800)
    sample_list_fits(phone)

if faults:
    sys.exit("\n".join(faults[:40] + [f"{len(faults)} faults in all"]))
