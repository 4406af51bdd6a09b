#!/usr/bin/env -S python3 -B
"""Tries swipes and drags in Chromium, on touch screens that are too short for the whole picture."""
from driver import open_page
from page import overlaps, set_site, wait_for_passes

# Two phones, held sideways.
SIDEWAYS = [(844, 340), (667, 320)]

# The least share of the screen, wherever the page is scrolled to, that's clear of everything that
# keeps a swipe for itself, by taking it for a drag or by having a scroll of its own.
LEAST_SHARE_FREE = """(() => {
  const boxes = [...document.querySelectorAll('main *')].filter(element => {
    const { touchAction, overflowY } = getComputedStyle(element);
    return !/auto|manipulation|pan-y/.test(touchAction)
      || (/auto|scroll/.test(overflowY) && element.scrollHeight > element.clientHeight);
  }).map(element => element.getBoundingClientRect());
  let most = 0;
  for (let top = -scrollY; top < document.documentElement.scrollHeight - scrollY; top++) {
    const heightOf = box => Math.max(0, Math.min(box.bottom, top + innerHeight) - Math.max(box.top, top));
    most = Math.max(most, boxes.reduce((area, box) => area + box.width * heightOf(box), 0));
  }
  return 1 - most / (innerWidth * innerHeight);
})()"""

# This takes more of Newton's guesses than their table has room for.
MANY_GUESSES = """
1 08195U 75081A   06176.33215444  .00000099  00000-0  11873-3 0   813
2 08195  64.1586 279.0717 9800000 264.7651   0.5000  0.03000000225656
"""

GRAZING_AND_FALLING = """
1 25544U 98067A   08264.51782528  .05000000  00000-0 -11606-4 0  2928
2 25544  51.6416 247.4627 0006703 130.5360 325.0288 16.90000000563537
"""


def scroll_to_middle(tab, selector):
    tab.run(f"document.querySelector('{selector}').scrollIntoView({{ block: 'center', behavior: 'instant' }})")
    tab.settle()


def swipe_scrolls(tab, x, y):
    """The finger is canceled rather than lifted, so that the page doesn't glide on."""
    before = tab.run("scrollY")
    tab.call("Input.dispatchTouchEvent", type="touchStart", touchPoints=[{"x": x, "y": y}])
    for up in [25, 50]:
        tab.call("Input.dispatchTouchEvent", type="touchMove", touchPoints=[{"x": x, "y": y - up}])
    tab.settle()
    tab.call("Input.dispatchTouchEvent", type="touchCancel", touchPoints=[])
    tab.settle()
    return tab.run("scrollY") > before


def a_fifth_scrolls(tab, selector, width, height):
    points = [(width * (column + 0.5) / 3, height * (row + 0.5) / 10) for column in range(3) for row in range(10)]
    scrolled = 0
    for x, y in points:
        tab.run(f"document.querySelector('{selector}').scrollTop = 0")
        scroll_to_middle(tab, selector)
        scrolled += swipe_scrolls(tab, x, y)
    assert scrolled >= len(points) / 5, f"{scrolled} of {len(points)} swipes scroll past {selector} at {width} x {height}"


def drag_turns_globe(tab):
    tab.press("Reset view")  # Other swipes may have tipped it as far as it goes.
    scroll_to_middle(tab, ".space")
    land = "document.querySelector('.land').getAttribute('d')"
    before, globe = tab.run(land), tab.box(".globe")
    assert not swipe_scrolls(tab, globe["x"] + globe["width"] / 2, globe["y"] + globe["height"] / 2)
    assert tab.run(land) != before, "a drag doesn't turn the globe"


def flag_is_clear(tab):
    flag, viewer = tab.box(".flag"), tab.box(".viewer")
    assert viewer["top"] <= flag["top"] and flag["bottom"] <= tab.box(".timeline")["top"], "the flag is cut off"
    assert not overlaps(flag, tab.box(".air")) and not overlaps(flag, tab.box(".viewer > header"))


def nothing_traps_a_swipe(tab):
    """Measures what's left to swipe on 70 screens."""
    trapped = []
    for width in [320, 480, 560, 561, 667, 701, 844, 1000, 1001, 1400]:
        for height in [320, 340, 400, 500, 501, 600, 720]:
            tab.resize(width, height)
            if tab.run(LEAST_SHARE_FREE) < 1 / 5:
                trapped.append((width, height))
    assert not trapped, f"under a fifth of the screen scrolls the page at {len(trapped)} sizes: {trapped}"


def main():
    with open_page() as tab:
        tab.call("Emulation.setTouchEmulationEnabled", enabled=True)
        set_site(tab, "20", "0")
        wait_for_passes(tab)
        tab.type("textarea", MANY_GUESSES)
        assert tab.box(".guesses table")["height"] > tab.box(".guesses")["height"]
        nothing_traps_a_swipe(tab)

        tab.press("Space station")
        tab.type("[aria-label^=Lowest]", "0")
        wait_for_passes(tab)
        nothing_traps_a_swipe(tab)
        for width, height in SIDEWAYS:
            tab.resize(width, height)
            a_fifth_scrolls(tab, ".pass-table", width, height)

        tab.press("Falling rocket")
        for width, height in SIDEWAYS:
            tab.resize(width, height)
            flag_is_clear(tab)
            drag_turns_globe(tab)
            a_fifth_scrolls(tab, ".space", width, height)

        tab.type("textarea", GRAZING_AND_FALLING)
        for width, height in [*SIDEWAYS, (844, 320), (480, 320)]:
            tab.resize(width, height)
            flag_is_clear(tab)
            assert not overlaps(tab.box(".flag"), tab.box(".reentry")), (width, height)


main()
