#!/usr/bin/env python3
"""Tries swipes and drags in Chromium, on touch screens that are too short for the whole picture."""
import signal
import sys

sys.dont_write_bytecode = True
from chromium import TIME_LIMIT_SECONDS, find_chromium, open_page, overlaps

SIDEWAYS = [(844, 340), (667, 320)]


def scroll_to_middle(tab, selector):
    tab.run(f"document.querySelector('{selector}').scrollIntoView({{ block: 'center', behavior: 'instant' }})")
    tab.settle()


def swipe_scrolls(tab, x, y):
    """The finger is canceled rather than lifted, so that the page doesn't glide on."""
    before = tab.run("scrollY")
    tab.call("Input.dispatchTouchEvent", type="touchStart", touchPoints=[{"x": x, "y": y}])
    for up in [25, 50]:
        tab.call("Input.dispatchTouchEvent", type="touchMove", touchPoints=[{"x": x, "y": y - up}])
    tab.settle()
    tab.call("Input.dispatchTouchEvent", type="touchCancel", touchPoints=[])
    tab.settle()
    return tab.run("scrollY") > before


def a_fifth_scrolls(tab, selector, width, height):
    points = [(width * (column + 0.5) / 3, height * (row + 0.5) / 10) for column in range(3) for row in range(10)]
    scrolled = 0
    for x, y in points:
        scroll_to_middle(tab, selector)
        scrolled += swipe_scrolls(tab, x, y)
    assert scrolled >= len(points) / 5, f"{scrolled} of {len(points)} swipes scroll past {selector} at {width} x {height}"


def drag_turns_globe(tab):
    scroll_to_middle(tab, ".space")
    land = "document.querySelector('.land').getAttribute('d')"
    before, globe = tab.run(land), tab.box(".globe")
    assert not swipe_scrolls(tab, globe["x"] + globe["width"] / 2, globe["y"] + globe["height"] / 2)
    assert tab.run(land) != before, "a drag doesn't turn the globe"


def flag_is_clear(tab):
    flag, viewer = tab.box(".flag"), tab.box(".viewer")
    assert viewer["top"] <= flag["top"] and flag["bottom"] <= tab.box(".timeline")["top"], "the flag is cut off"
    assert not overlaps(flag, tab.box(".air")) and not overlaps(flag, tab.box(".viewer > header"))


def main():
    signal.signal(signal.SIGALRM, lambda *_: sys.exit("out of time"))
    signal.alarm(TIME_LIMIT_SECONDS)
    with open_page(find_chromium()) as tab:
        tab.call("Emulation.setTouchEmulationEnabled", enabled=True)
        tab.click(".examples button:nth-child(7)")  # Falling rocket
        for width, height in SIDEWAYS:
            tab.resize(width, height)
            flag_is_clear(tab)
            drag_turns_globe(tab)
            a_fifth_scrolls(tab, ".space", width, height)


main()
