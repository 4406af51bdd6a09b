#!/usr/bin/env -S python3 -B
"""Checks in Chromium that the page's text can be read in print, with backgrounds on or off."""
import json

from driver import open_page
from page import FALLING_AND_UNCHECKED, SPARSE, UNREADABLE_TEXT, set_site, show_time, wait_for_passes

PASSES_AND_FIGURES = ".stamp, .passes strong, .entries input, .figure, .ruler .restored"

# Lists the text within some elements that has less than WCAG's contrast of 4.5, against either the
# backgrounds beneath it or bare paper. A canvas does the mixing, so any form of color will do.
FAINT_TEXT = """(selector => {
  const canvas = new OffscreenCanvas(1, 1).getContext('2d', { willReadFrequently: true });
  const paint = (color, opacity = 1) => {
    Object.assign(canvas, { fillStyle: color, globalAlpha: opacity }).fillRect(0, 0, 1, 1);
    const [red, green, blue] = [...canvas.getImageData(0, 0, 1, 1).data].map(part => ((part / 255 + 0.055) / 1.055) ** 2.4);
    return 0.2126 * red + 0.7152 * green + 0.0722 * blue + 0.05;
  };
  const faults = new Set();
  for (const element of document.querySelectorAll(`:is(${selector}), :is(${selector}) *`)) {
    const own = [...element.childNodes].filter(node => node.nodeType == Node.TEXT_NODE).map(node => node.data).join('');
    const isField = element.matches('textarea, input:not([type])');
    const text = isField ? element.value || element.placeholder : own.trim();
    if (!text || !element.checkVisibility()) continue;
    const layers = [];
    for (let layer = element; layer; layer = layer.parentElement) layers.unshift(getComputedStyle(layer));
    const style = getComputedStyle(element, isField && !element.value ? '::placeholder' : null);
    const [ink, inkOpacity] = element.closest('svg') ? [style.fill, style.fillOpacity] : [style.color, 1];
    for (const backgrounds of ['on', 'off']) {
      let ground = paint('white');
      for (const layer of backgrounds == 'on' ? layers : []) {
        for (const color of [layer.backgroundColor, ...layer.backgroundImage.match(/rgba?\\(.*?\\)/g) ?? []]) ground = paint(color);
      }
      const figure = paint(ink, layers.reduce((opacity, layer) => opacity * layer.opacity, inkOpacity));
      if (Math.max(ground / figure, figure / ground) < 4.5) faults.add(`${text} (backgrounds ${backgrounds})`);
    }
  }
  return [...faults];
})"""

# Paper doesn't scroll, so this lists the boxes that would have to.
SCROLLING_BOXES = """[...document.querySelectorAll('main *')]
  .filter(box => box.matches('.data-table') || /auto|scroll/.test(getComputedStyle(box).overflowY))
  .filter(box => box.scrollHeight > box.clientHeight + 1 || box.scrollWidth > box.clientWidth + 1)
  .map(box => box.ariaLabel)"""

# Between them, these have every warning and refusal, and a long table of Newton's guesses.
ONE = "1 25544U 98067A   08264.51782528  .05000000  00000-0 -11606-4 0  2928\n"
OTHER_SETS = [
    ONE + "2 25544  51.6416 247.4627 0006703 130.5360 325.0288 16.90000000563531",
    ONE + "2 25544  51.6416 247.4627 9800000 130.5360   0.5000  0.03000000563531",
    ONE + "2 25544 51.6416 247.4627 0006703 130.5360 325.0288 16.90000000563531",
    "A NAME\n" + "\n" * 9 + SPARSE,
    FALLING_AND_UNCHECKED,
    "",
]


def expect_readable(tab, selector):
    tab.run("Promise.allSettled(document.getAnimations().map(animation => animation.finished))")
    faults = tab.run(f"{FAINT_TEXT}({json.dumps(selector)})")
    assert not faults, f"{len(faults)} pieces of text are too faint, such as {faults[:20]}"


def everything_is_readable(tab):
    """The widths are those of a sheet of paper, either way up."""
    wait_for_passes(tab)
    for width in [1000, 720]:
        tab.resize(width, 1000)
        expect_readable(tab, "main")
        assert not tab.run(SCROLLING_BOXES), (width, tab.run(SCROLLING_BOXES))
        assert not tab.run(UNREADABLE_TEXT), (width, tab.run(UNREADABLE_TEXT))


def main():
    with open_page() as tab:
        tab.call("Emulation.setEmulatedMedia", media="print")
        tab.resize(720, 1000)
        tab.press("Space station")
        set_site(tab, "40.7", "-74")
        wait_for_passes(tab)
        assert tab.run("document.querySelectorAll('.passes strong').length") == 18
        assert tab.box(".pass-table table")["bottom"] <= tab.box(".pass-table")["bottom"], "the list is cut off"
        expect_readable(tab, PASSES_AND_FIGURES)

        tab.press("Pass 2")
        tab.type(".what-if input", "180")
        for field in tab.run("[...document.querySelectorAll('[data-field]')].map(field => field.dataset.field)"):
            tab.click(f"[data-field={field}]")
            expect_readable(tab, ".rulers, .stage")

        tab.click("[data-field=mean_motion]")
        show_time(tab, "never")
        everything_is_readable(tab)
        for text in OTHER_SETS:
            tab.type("textarea", text)
            everything_is_readable(tab)


main()
