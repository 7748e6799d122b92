#!/usr/bin/env python3
"""On a phone 390 pixels wide, the page fits with the browser's type at up to 32 pixels."""
import json
import pathlib
import sys

from chromium import open_tab

WIDTH = 390
SPILLS = pathlib.Path(__file__).with_name("spills.js").read_text()
SCREENS = ["/", "/?screen=series", "/?screen=pickup", "/?screen=reservations"]

# A browser's "large" type is 20 pixels, and the layout for large type starts there.
LARGE = 20
SIZES = [16, LARGE - 1, LARGE, 24, 32]

faults = []


def expect_fit(tab, where, sizes, wide=()):
    """Nothing spills, and with large type, what each of `wide` finds is half as wide as the window."""
    for size in sizes:
        tab.set_type_size(size)
        found = tab.evaluate(SPILLS)
        for selector in wide if size >= LARGE else []:
            if tab.evaluate(f"document.querySelector('{selector}').offsetWidth") < WIDTH / 2:
                found.append(f"{selector} is too narrow")
        faults.extend(f"{where}, at {size} pixels: {fault}" for fault in found)


def sample_list_fits(tab):
    tab.visit("/?screen=pickup")
    tab.click(".empty button", then=".pick")
    for address in SCREENS + ["/?work=the-salt-ledger"]:
        tab.visit(address)
        wide = [".search input", "#work-the-salt-ledger .blurb"] if address == "/" else []
        expect_fit(tab, address, [24, 32], wide)


def ticks_move_no_line(tab):
    tops = "[...document.querySelectorAll('main li, footer')].map(it => it.offsetTop)"
    for size in SIZES:
        tab.set_type_size(size)
        for address in ["/?screen=pickup", "/?screen=reservations"]:
            tab.visit(address)
            before = tab.evaluate(tops)
            for selector in ["input", "input:checked"]:
                click_all(tab, f":is(.pick, .request) {selector}")
                if tab.evaluate(tops) != before:
                    faults.append(f"{address}, at {size} pixels: a tick moves a line")


def notice_is_in_sight(tab):
    box = "document.querySelector('.copies input')"
    is_seen = f"""[...document.querySelectorAll('.left-out')].some(it => {{
      const [notice, box] = [it, {box}].map(it => it.getBoundingClientRect())
      return notice.top >= 0 && notice.bottom <= innerHeight && (notice.top >= box.bottom || notice.bottom <= box.top)
    }})"""
    for size in SIZES:
        tab.set_type_size(size)
        for place in ["start", "center", "end"]:
            tab.evaluate(f"localStorage.profile = JSON.stringify({json.dumps({'wanted': ['low-water']})})")
            tab.visit("/?work=the-pilots-widow")
            tab.evaluate(f"{box}.scrollIntoView({{block: '{place}'}})")
            tab.click(".copies input", then=".left-out")
            expect_fit(tab, "a notice", [size])
            if not tab.evaluate(is_seen):
                faults.append(f"a box at the window's {place}, at {size} pixels: its notice is out of sight")


def every_screen_fits(tab, state, works):
    for address in SCREENS + [f"/?work={work}" for work in works]:
        tab.visit(address)
        wide = [".search input", ".blurb"] if address == "/" else []
        expect_fit(tab, f"{address} {state}", SIZES, wide)


def every_state_fits(tab):
    """Takes a reader who wants every work through their trip, so that each control gets drawn."""
    tab.evaluate("localStorage.clear()")
    every_screen_fits(tab, "on a first visit", ["no-such-work"])

    tab.visit("/")
    works = tab.evaluate("[...document.querySelectorAll('.work')].map(it => it.id.slice('work-'.length))")
    tab.evaluate(f"localStorage.profile = JSON.stringify({json.dumps({'wanted': works})})")
    for work in works:
        tab.visit(f"/?work={work}")
        click_all(tab, "tbody tr:first-child input")
        expect_fit(tab, f"{work} with a choice", SIZES, [".blurb"])

    tab.visit("/?screen=reservations")
    click_all(tab, ".request input")
    tab.visit("/?screen=pickup")
    click_all(tab, ".stop:first-of-type input")
    tab.click(".toolbar .primary", then=".at-home")
    click_all(tab, ".pick input")
    every_screen_fits(tab, "with volumes reserved, bagged and at home", works)


def click_all(tab, selector):
    tab.evaluate(f"document.querySelectorAll('{selector}').forEach(it => it.click())")


def what_opens_over_the_page_fits(tab):
    for size in SIZES:
        tab.evaluate("localStorage.clear()")
        tab.set_type_size(size)
        tab.visit("/?query=nothing-has-this&scope=subject")
        expect_fit(tab, "an empty search", [size])

        tab.visit("/")
        tab.evaluate("document.querySelector('.search input').focus()")
        tab.call("Input.insertText", text="ma")
        tab.wait_for(".suggestion")
        expect_fit(tab, "the suggestions", [size])

        tab.visit("/")
        tab.click(".sooner button", then=".toast")
        tab.click(".opener", then="dialog")
        expect_fit(tab, "a toast and the sheet of ticks", [size])


with open_tab() as phone:
    phone.resize(WIDTH, 800)
    phone.call("Emulation.setTouchEmulationEnabled", enabled=True)
    sample_list_fits(phone)
    ticks_move_no_line(phone)
    notice_is_in_sight(phone)
    every_state_fits(phone)
    what_opens_over_the_page_fits(phone)

if faults:
    sys.exit("\n".join(faults[:40] + [f"{len(faults)} faults in all"]))
