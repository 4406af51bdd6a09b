"""The sets, steps and checks that more than one script uses. Like driver.py, this isn't run by itself."""

# This orbit passes inside the Earth, and both of its check digits are wrong.
FALLING_AND_UNCHECKED = """
1 28872U 05037B   05333.02012661  .25992681  00000-0  24476-3 0  1530
2 28872  96.4736 157.9986 0303955 244.0492 110.6523 16.46015938 10700
"""

# "not given" is wider than any number that the narrowest of these fields could hold.
SPARSE = """
1 Z9999U 98067ABC 08264.51782528 -.00002182 12345-67          0     8
2 Z9999 151.6416 247.4627 0006703 130.5360 325.0288 15.72125391     2
"""

# Lists text that's printed over other text, or that leaves its panel or is cut off. That passes over
# what scrolls, the drawings, and the satellite's name, which may end in an ellipsis.
UNREADABLE_TEXT = """(() => {
  const pieces = [], faults = [];
  const nodes = document.createTreeWalker(document.querySelector('main'), NodeFilter.SHOW_TEXT);
  for (let node; node = nodes.nextNode(); ) {
    const panel = node.parentElement.closest('.panel');
    if (!panel || !node.data.trim() || node.parentElement.closest('svg, .guesses, .pass-table')) continue;
    const range = new Range();
    range.selectNode(node);
    if (node.data.startsWith('A NAME')) range.setStart(node, node.data.indexOf('BUTTONS') + 7);
    const frame = (node.parentElement.closest('h2') ?? panel).getBoundingClientRect();
    for (const box of range.getClientRects()) {
      if (box.width == 0) continue;
      if (box.left < frame.left - 1 || box.right > frame.right + 1) faults.push(`cut off: ${range}`);
      for (const [text, other] of pieces) {
        const across = Math.min(box.right, other.right) - Math.max(box.left, other.left);
        const down = Math.min(box.bottom, other.bottom) - Math.max(box.top, other.top);
        if (across > 1 && down > box.height / 2) faults.push(`overlap: ${text} | ${range}`);
      }
      pieces.push([`${range}`, box]);
    }
  }
  return faults;
})()"""


def set_site(tab, latitude, longitude):
    tab.type("[aria-label=Latitude]", latitude)
    tab.type("[aria-label=Longitude]", longitude)


def show_time(tab, text):
    tab.type("#time", text)
    tab.press("Show")


def wait_for_passes(tab):
    while tab.texts(".searching"):
        tab.settle()


def overlaps(a, b):
    return a["left"] < b["right"] and b["left"] < a["right"] and a["top"] < b["bottom"] and b["top"] < a["bottom"]
