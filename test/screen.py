#!/usr/bin/env -S python3 -B
"""Checks in Chromium how the page looks on a screen, and the wheel, for what a page test can't do."""
import math
import re

from driver import open_page
from page import FALLING_AND_UNCHECKED, SPARSE, UNREADABLE_TEXT, overlaps, set_site, show_time, wait_for_passes

CTRL, COMMAND = 2, 4

# Every field is full, so each value is as wide as it can be.
WIDEST = """
A NAME THAT IS FAR TOO LONG TO FIT BESIDE THE BUTTONS
1 Z9999U 98067ABC 08264.51782528 -.00002182 -12345-6 -11606-4 0 12926
2 Z9999 151.6416 247.4627 0006703 130.5360 325.0288 15.72125391563534
"""


def wheel_zooms(tab, key):
    tab.resize(1280, 1000)
    tab.press("Reset view")
    radius = "Number(document.querySelector('.globe').getAttribute('r'))"
    unzoomed = tab.run(radius)
    box = tab.box(".space")
    middle = {"x": box["x"] + box["width"] / 2, "y": box["y"] + box["height"] / 2}

    def zoom_after(pixels_down, times=1):
        for _ in range(times):
            tab.run("void (wheeled = new Promise(done => addEventListener('wheel', done, { once: true })))")
            tab.call("Input.dispatchMouseEvent", type="mouseWheel", deltaX=0, deltaY=pixels_down, modifiers=key, **middle)
            assert tab.run("wheeled.then(event => event.defaultPrevented)"), "the browser would zoom or scroll too"
        tab.settle()
        return tab.run(radius) / unzoomed

    assert zoom_after(-20) > 1, "the wheel doesn't zoom in"
    assert math.isclose(zoom_after(20), 1), "the wheel doesn't zoom back out"
    assert math.isclose(zoom_after(-500, times=20), 16), "the wheel doesn't stop at 16 times the size"
    assert math.isclose(zoom_after(500, times=20), 0.5), "the wheel doesn't stop at half the size"


def warnings_are_painted(tab, text, count):
    """A warning that's transparent or covered looks the same once its ink is taken away. This tries four widths."""
    tab.type("textarea", text)
    for width in [320, 600, 900, 1280]:
        tab.resize(width, 400)
        alerts = "document.querySelectorAll('main .alert')"
        assert tab.run(f"{alerts}.length") == count
        for index in range(count):
            alert = f"{alerts}[{index}]"
            tab.run(f"{alert}.scrollIntoView({{ block: 'center', behavior: 'instant' }})")
            box = tab.run(f"{alert}.getBoundingClientRect().toJSON()")
            clip = {"x": box["x"], "y": box["y"] + tab.run("scrollY"), "width": box["width"], "height": box["height"]}
            pictures = []
            for ink in ["transparent", ""]:
                tab.run(f"{alert}.style.color = '{ink}'")
                tab.settle()
                pictures.append(tab.call("Page.captureScreenshot", clip={**clip, "scale": 1}))
            assert pictures[0] != pictures[1], f"can't be seen at {width} pixels: {tab.run(alert + '.textContent')}"


def flag_leaves_globe_clear(tab):
    """The Earth is off center in a long orbit's picture, so these put perigee on each side of it, at 22 widths."""
    # Each is an inclination, an eccentricity, an argument of perigee and a mean motion.
    orbits = [(90, "0000000", 0, 17.04363), (90, "0000000", 0, 16.9), (90, "9999990", 90, 0.001)]
    orbits += [(tilt, "5400000", perigee, 6.9) for tilt in [0, 90] for perigee in [55, 90, 235, 270]]
    first = FALLING_AND_UNCHECKED.split("\n")[1]
    boxes = """[
      document.querySelector('.flag'),
      document.querySelector('.air'),
      [...document.querySelectorAll('.label')].find(label => label.textContent == 'N'),
    ].map(element => element.getBoundingClientRect().toJSON())"""
    covered = set()
    for width in [320, 360, 390, 480, 560, 561, 620, 701, *range(780, 900, 20), 1001, *range(1200, 1320, 20), 1920]:
        tab.resize(width, 800)
        for tilt, eccentricity, perigee, motion in orbits:
            second = f"2 28872 {tilt:8.4f} 157.9986 {eccentricity} {perigee:8.4f} 110.6523 {motion:11.8f} 10700"
            tab.type("textarea", f"{first}\n{second}")
            flag, globe, north = tab.run(boxes)
            if overlaps(flag, globe) or overlaps(flag, north):
                covered.add(width)
    assert not covered, f"the flag covers the globe or the N at these widths: {sorted(covered)}"


def far_side_looks_behind(tab):
    """Each kind of line is broken where it's behind the globe. A buried one still stands out."""
    tab.type("textarea", FALLING_AND_UNCHECKED)
    styles = tab.run("""[...document.querySelectorAll('.curve')].map(curve => {
      const { stroke, strokeDasharray, strokeWidth, opacity } = getComputedStyle(curve);
      return [[...curve.classList], stroke, strokeDasharray, parseFloat(strokeWidth), Number(opacity)];
    })""")
    for classes, color, dashes, width, opacity in styles:
        assert "behind" not in classes or dashes != "none", f"is solid behind the globe: {classes}"
        if "buried" in classes:
            assert color == "rgb(255, 107, 107)" and width >= 3 and opacity >= 0.7, f"is faint: {classes}"
    assert sum("buried" in classes for classes, *_ in styles) == 2


def text_is_readable(tab, text, notch="700"):
    """Searches the panels, at 27 widths, for text that's overprinted or cut off."""
    tab.type("textarea", text)
    tab.click("[data-field=eccentricity]")
    tab.type(".what-if input", notch)
    set_site(tab, "20", "0")
    wait_for_passes(tab)
    assert tab.run("document.querySelector('.viewer h2').textContent").endswith("(altered)")
    faults = {}
    for width in [*range(320, 420, 10), *range(420, 1400, 70), 561, 701, 1001]:
        tab.resize(width, 800)
        faults[width] = tab.run(UNREADABLE_TEXT)
    assert not any(faults.values()), {width: found for width, found in faults.items() if found}


def passes_fit(tab):
    """The table scrolls down and never sideways, and a press anywhere on a row chooses that pass."""
    tab.type("textarea", WIDEST)
    show_time(tab, "2008-10-17 13:00")
    set_site(tab, "20", "0")
    wait_for_passes(tab)
    table = "document.querySelector('.pass-table')"
    for index, width in enumerate([320, 390, 561, 641, 701, 769, 1001, 1280]):
        tab.resize(width, 800)
        assert tab.run(f"{table}.scrollWidth <= {table}.clientWidth"), f"the passes are cut off at {width}"
        assert tab.run("document.documentElement.scrollWidth <= innerWidth"), width
        number = index % 2 + 1
        cell = f".pass-table tbody tr:nth-child({number}) td:last-child"
        tab.run(f"document.querySelector('{cell}').scrollIntoView({{ block: 'center', behavior: 'instant' }})")
        box = tab.box(cell)
        for kind in ["mousePressed", "mouseReleased"]:
            at = {"x": box["right"] - 20, "y": box["y"] + box["height"] / 2}
            tab.call("Input.dispatchMouseEvent", type=kind, button="left", clickCount=1, **at)
        tab.settle()
        assert tab.run("document.querySelector('.passes [aria-current=true]').textContent") == f"Pass {number}"


def selected_angle_is_readable(tab):
    """A low orbit fills the picture, and turning it takes the label to each side. On a phone, it's a caption."""
    tab.type("textarea", WIDEST)
    left = "new KeyboardEvent('keydown', { key: 'ArrowLeft', bubbles: true })"
    turn = f"for (let press = 0; press < 4; press++) document.querySelector('.space').dispatchEvent({left})"
    for width in [320, 561, 701, 850, 1001, 1150, 1280, 1400]:
        tab.resize(width, 800)
        for field in ["inclination", "node", "perigee", "mean_anomaly", "epoch_day"]:
            tab.click(f"[data-field={field}]")
            for _ in range(9):
                before = tab.box(".land")
                tab.run(turn)
                while tab.box(".land") == before:
                    tab.settle()
                label = tab.box(".caption" if width <= 700 else ".label.lit")
                assert label["width"] > 0, (field, width)
                frame = tab.box(".space")
                assert frame["left"] <= label["left"] and label["right"] <= frame["right"], (field, width)


def main():
    with open_page() as tab:
        wheel_zooms(tab, CTRL)
        wheel_zooms(tab, COMMAND)
        warnings_are_painted(tab, FALLING_AND_UNCHECKED, count=3)
        warnings_are_painted(tab, re.sub(" +", " ", FALLING_AND_UNCHECKED), count=2)
        flag_leaves_globe_clear(tab)
        far_side_looks_behind(tab)
        passes_fit(tab)
        text_is_readable(tab, WIDEST)
        text_is_readable(tab, SPARSE)
        text_is_readable(tab, WIDEST, notch="2")  # This clears the Earth, so it has look angles.
        selected_angle_is_readable(tab)


main()
