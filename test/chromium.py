#!/usr/bin/env python3
"""Tries the built page in Chromium, for what a page test can't do."""
import contextlib
import functools
import http.server
import json
import math
import os
import re
import shutil
import signal
import subprocess
import sys
import tempfile
import threading
import time

CTRL, COMMAND = 2, 4
TIME_LIMIT_SECONDS = 180

# This orbit passes inside the Earth, and both of its check digits are wrong.
FALLING_AND_UNCHECKED = """
1 28872U 05037B   05333.02012661  .25992681  00000-0  24476-3 0  1530
2 28872  96.4736 157.9986 0303955 244.0492 110.6523 16.46015938 10700
"""

# Every field is full, so each value is as wide as it can be.
WIDEST = """
A NAME THAT IS FAR TOO LONG TO FIT BESIDE THE BUTTONS
1 Z9999U 98067ABC 08264.51782528 -.00002182 -12345-6 -11606-4 0 12926
2 Z9999 151.6416 247.4627 0006703 130.5360 325.0288 15.72125391563534
"""

# "not given" is wider than any number that the narrowest of these fields could hold.
SPARSE = """
1 Z9999U 98067ABC 08264.51782528 -.00002182 12345-67          0     8
2 Z9999 151.6416 247.4627 0006703 130.5360 325.0288 15.72125391     2
"""

# Lists text that's printed over other text, or that leaves its panel or is cut off. That passes over
# what scrolls, the drawings, and the satellite's name, which may end in an ellipsis.
UNREADABLE_TEXT = """(() => {
  const pieces = [], faults = [];
  const nodes = document.createTreeWalker(document.querySelector('main'), NodeFilter.SHOW_TEXT);
  for (let node; node = nodes.nextNode(); ) {
    const panel = node.parentElement.closest('.panel');
    if (!panel || !node.data.trim() || node.parentElement.closest('svg, .guesses, .pass-table')) continue;
    const range = new Range();
    range.selectNode(node);
    if (node.data.startsWith('A NAME')) range.setStart(node, node.data.indexOf('BUTTONS') + 7);
    const frame = (node.parentElement.closest('h2') ?? panel).getBoundingClientRect();
    for (const box of range.getClientRects()) {
      if (box.width == 0) continue;
      if (box.left < frame.left - 1 || box.right > frame.right + 1) faults.push(`cut off: ${range}`);
      for (const [text, other] of pieces) {
        const across = Math.min(box.right, other.right) - Math.max(box.left, other.left);
        const down = Math.min(box.bottom, other.bottom) - Math.max(box.top, other.top);
        if (across > 1 && down > box.height / 2) faults.push(`overlap: ${text} | ${range}`);
      }
      pieces.push([`${range}`, box]);
    }
  }
  return faults;
})()"""


class Tab:
    """Speaks the DevTools protocol over a pair of pipes."""

    def __init__(self, requests, replies):
        self.requests, self.replies = requests, replies
        self.unread, self.last_id, self.session = b"", 0, {}
        target = self.call("Target.createTarget", url="about:blank")
        self.session = self.call("Target.attachToTarget", flatten=True, **target)

    def call(self, method, **params):
        self.last_id += 1
        request = {"id": self.last_id, "method": method, "params": params, **self.session}
        self.requests.write(json.dumps(request).encode() + b"\0")
        self.requests.flush()
        while (reply := self.next_message()).get("id") != self.last_id:
            pass
        assert "error" not in reply, (method, reply)
        return reply["result"]

    def next_message(self):
        while b"\0" not in self.unread:
            more = self.replies.read1()
            assert more, "Chromium has gone"
            self.unread += more
        message, self.unread = self.unread.split(b"\0", 1)
        return json.loads(message)

    def run(self, script):
        reply = self.call("Runtime.evaluate", expression=script, returnByValue=True, awaitPromise=True)
        assert "exceptionDetails" not in reply, (script, reply)
        return reply["result"].get("value")

    def settle(self):
        self.run("new Promise(done => requestAnimationFrame(() => requestAnimationFrame(done)))")

    def resize(self, width, height):
        self.call("Emulation.setDeviceMetricsOverride", width=width, height=height, deviceScaleFactor=1, mobile=False)
        self.settle()

    def type(self, selector, text):
        field = f"document.querySelector('{selector}')"
        self.run(f"{field}.value = {json.dumps(text)}; {field}.dispatchEvent(new Event('input', {{ bubbles: true }}))")
        self.settle()

    def click(self, selector):
        self.run(f"document.querySelector('{selector}').click()")
        self.settle()

    def box(self, selector):
        return self.run(f"document.querySelector('{selector}').getBoundingClientRect().toJSON()")

    def visit(self, address):
        self.call("Page.navigate", url=address)
        while not self.run("document.readyState == 'complete' && document.querySelector('.globe') != null"):
            time.sleep(0.1)


@contextlib.contextmanager
def open_page(chromium):
    class QuietFiles(http.server.SimpleHTTPRequestHandler):
        def log_message(self, *_):
            pass

    files = functools.partial(QuietFiles, directory=os.environ["SITE"])
    server = http.server.ThreadingHTTPServer(("127.0.0.1", 0), files)
    threading.Thread(target=server.serve_forever, daemon=True).start()

    profile = tempfile.mkdtemp()
    flags = ["--headless", "--remote-debugging-pipe", "--disable-background-networking", f"--user-data-dir={profile}"]
    if os.geteuid() == 0:
        flags.append("--no-sandbox")  # Chromium has no sandbox for root. It opens only this page.

    # Chromium reads requests from descriptor 3, and writes replies to 4.
    command = ["sh", "-c", 'exec "$@" 3<&0 4>&1 </dev/null >/dev/null 2>&1', "sh", chromium, *flags]
    browser = subprocess.Popen(command, stdin=subprocess.PIPE, stdout=subprocess.PIPE, start_new_session=True)
    try:
        tab = Tab(browser.stdin, browser.stdout)
        tab.visit(f"http://127.0.0.1:{server.server_port}/")
        yield tab
    finally:
        os.killpg(browser.pid, signal.SIGKILL)
        browser.wait()
        shutil.rmtree(profile, ignore_errors=True)


def wheel_zooms(tab, key):
    tab.resize(1280, 1000)
    tab.run("[...document.querySelectorAll('button')].find(b => b.textContent == 'Reset view').click()")
    tab.settle()
    radius = "Number(document.querySelector('.globe').getAttribute('r'))"
    unzoomed = tab.run(radius)
    box = tab.box(".space")
    middle = {"x": box["x"] + box["width"] / 2, "y": box["y"] + box["height"] / 2}

    def zoom_after(pixels_down, times=1):
        for _ in range(times):
            tab.run("void (wheeled = new Promise(done => addEventListener('wheel', done, { once: true })))")
            tab.call("Input.dispatchMouseEvent", type="mouseWheel", deltaX=0, deltaY=pixels_down, modifiers=key, **middle)
            assert tab.run("wheeled.then(event => event.defaultPrevented)"), "the browser would zoom or scroll too"
        tab.settle()
        return tab.run(radius) / unzoomed

    assert zoom_after(-20) > 1, "the wheel doesn't zoom in"
    assert math.isclose(zoom_after(20), 1), "the wheel doesn't zoom back out"
    assert math.isclose(zoom_after(-500, times=20), 16), "the wheel doesn't stop at 16 times the size"
    assert math.isclose(zoom_after(500, times=20), 0.5), "the wheel doesn't stop at half the size"


def warnings_are_painted(tab, text, count):
    """A warning that's transparent or covered looks the same once its ink is taken away."""
    tab.type("textarea", text)
    for width in [320, 600, 900, 1280]:
        tab.resize(width, 400)
        alerts = "document.querySelectorAll('main .alert')"
        assert tab.run(f"{alerts}.length") == count
        for index in range(count):
            alert = f"{alerts}[{index}]"
            tab.run(f"{alert}.scrollIntoView({{ block: 'center', behavior: 'instant' }})")
            box = tab.run(f"{alert}.getBoundingClientRect().toJSON()")
            clip = {"x": box["x"], "y": box["y"] + tab.run("scrollY"), "width": box["width"], "height": box["height"]}
            pictures = []
            for ink in ["transparent", ""]:
                tab.run(f"{alert}.style.color = '{ink}'")
                tab.settle()
                pictures.append(tab.call("Page.captureScreenshot", clip={**clip, "scale": 1}))
            assert pictures[0] != pictures[1], f"can't be seen at {width} pixels: {tab.run(alert + '.textContent')}"


def overlaps(a, b):
    return a["left"] < b["right"] and b["left"] < a["right"] and a["top"] < b["bottom"] and b["top"] < a["bottom"]


def flag_leaves_globe_clear(tab):
    """The Earth is off center in a long orbit's picture, so these put perigee on each side of it."""
    # Each is an inclination, an eccentricity, an argument of perigee and a mean motion.
    orbits = [(90, "0000000", 0, 17.04363), (90, "0000000", 0, 16.9), (90, "9999990", 90, 0.001)]
    orbits += [(tilt, "5400000", perigee, 6.9) for tilt in [0, 90] for perigee in [55, 90, 235, 270]]
    first = FALLING_AND_UNCHECKED.split("\n")[1]
    boxes = """[
      document.querySelector('.flag'),
      document.querySelector('.air'),
      [...document.querySelectorAll('.label')].find(label => label.textContent == 'N'),
    ].map(element => element.getBoundingClientRect().toJSON())"""
    covered = set()
    for width in [320, 360, 390, 480, 560, 561, 620, 701, *range(780, 900, 20), 1001, *range(1200, 1320, 20), 1920]:
        tab.resize(width, 800)
        for tilt, eccentricity, perigee, motion in orbits:
            second = f"2 28872 {tilt:8.4f} 157.9986 {eccentricity} {perigee:8.4f} 110.6523 {motion:11.8f} 10700"
            tab.type("textarea", f"{first}\n{second}")
            flag, globe, north = tab.run(boxes)
            if overlaps(flag, globe) or overlaps(flag, north):
                covered.add(width)
    assert not covered, f"the flag covers the globe or the N at these widths: {sorted(covered)}"


def far_side_looks_behind(tab):
    """Each kind of line is broken where it's behind the globe. A buried one still stands out."""
    tab.type("textarea", FALLING_AND_UNCHECKED)
    styles = tab.run("""[...document.querySelectorAll('.curve')].map(curve => {
      const { stroke, strokeDasharray, strokeWidth, opacity } = getComputedStyle(curve);
      return [[...curve.classList], stroke, strokeDasharray, parseFloat(strokeWidth), Number(opacity)];
    })""")
    for classes, color, dashes, width, opacity in styles:
        assert "behind" not in classes or dashes != "none", f"is solid behind the globe: {classes}"
        if "buried" in classes:
            assert color == "rgb(255, 107, 107)" and width >= 3 and opacity >= 0.7, f"is faint: {classes}"
    assert sum("buried" in classes for classes, *_ in styles) == 2


def text_is_readable(tab, text, notch="700"):
    tab.type("textarea", text)
    tab.click("[data-field=eccentricity]")
    tab.type(".what-if input", notch)
    show_passes(tab)
    assert tab.run("document.querySelector('.viewer h2').textContent").endswith("(altered)")
    faults = {}
    for width in [*range(320, 420, 10), *range(420, 1400, 70), 561, 701, 1001]:
        tab.resize(width, 800)
        faults[width] = tab.run(UNREADABLE_TEXT)
    assert not any(faults.values()), {width: found for width, found in faults.items() if found}


def show_passes(tab):
    tab.type("[aria-label=Latitude]", "20")
    tab.type("[aria-label=Longitude]", "0")
    while tab.run("document.querySelector('.searching') != null"):
        tab.settle()


def passes_fit(tab):
    """The table scrolls down and never sideways, and a press anywhere on a row chooses that pass."""
    tab.type("textarea", WIDEST)
    tab.type("#time", "2008-10-17 13:00")
    tab.click(".time-entry button")
    show_passes(tab)
    table = "document.querySelector('.pass-table')"
    for index, width in enumerate([320, 390, 561, 641, 701, 769, 1001, 1280]):
        tab.resize(width, 800)
        assert tab.run(f"{table}.scrollWidth <= {table}.clientWidth"), f"the passes are cut off at {width}"
        assert tab.run("document.documentElement.scrollWidth <= innerWidth"), width
        number = index % 2 + 1
        cell = f".pass-table tbody tr:nth-child({number}) td:last-child"
        tab.run(f"document.querySelector('{cell}').scrollIntoView({{ block: 'center', behavior: 'instant' }})")
        box = tab.box(cell)
        for kind in ["mousePressed", "mouseReleased"]:
            at = {"x": box["right"] - 20, "y": box["y"] + box["height"] / 2}
            tab.call("Input.dispatchMouseEvent", type=kind, button="left", clickCount=1, **at)
        tab.settle()
        assert tab.run("document.querySelector('.passes [aria-current=true]').textContent") == f"Pass {number}"


def selected_angle_is_readable(tab):
    """A low orbit fills the picture, and turning it takes the label to each side. On a phone, it's a caption."""
    tab.type("textarea", WIDEST)
    left = "new KeyboardEvent('keydown', { key: 'ArrowLeft', bubbles: true })"
    turn = f"for (let press = 0; press < 4; press++) document.querySelector('.space').dispatchEvent({left})"
    for width in [320, 561, 701, 850, 1001, 1150, 1280, 1400]:
        tab.resize(width, 800)
        for field in ["inclination", "node", "perigee", "mean_anomaly", "epoch_day"]:
            tab.click(f"[data-field={field}]")
            for _ in range(9):
                before = tab.box(".land")
                tab.run(turn)
                while tab.box(".land") == before:
                    tab.settle()
                label = tab.box(".caption" if width <= 700 else ".label.lit")
                assert label["width"] > 0, (field, width)
                frame = tab.box(".space")
                assert frame["left"] <= label["left"] and label["right"] <= frame["right"], (field, width)


def find_chromium():
    names = [os.environ.get("CHROME_PATH"), os.environ.get("CHROME"), "chromium", "chromium-browser", "google-chrome"]
    chromium = next((name for name in names if name and shutil.which(name)), None)
    assert chromium, "Chromium isn't on PATH, or at CHROME_PATH"
    return chromium


def main():
    signal.signal(signal.SIGALRM, lambda *_: sys.exit("out of time"))
    signal.alarm(TIME_LIMIT_SECONDS)
    with open_page(find_chromium()) as tab:
        wheel_zooms(tab, CTRL)
        wheel_zooms(tab, COMMAND)
        warnings_are_painted(tab, FALLING_AND_UNCHECKED, count=3)
        warnings_are_painted(tab, re.sub(" +", " ", FALLING_AND_UNCHECKED), count=2)
        flag_leaves_globe_clear(tab)
        far_side_looks_behind(tab)
        passes_fit(tab)
        text_is_readable(tab, WIDEST)
        text_is_readable(tab, SPARSE)
        text_is_readable(tab, WIDEST, notch="2")  # This clears the Earth, so it has look angles.
        selected_angle_is_readable(tab)


if __name__ == "__main__":
    main()
