"""Drives Chromium for the scripts beside it. This has no tests, and no #! line, so stet doesn't run it."""
import contextlib
import functools
import http.server
import json
import os
import shutil
import signal
import subprocess
import sys
import tempfile
import threading
import time

TIME_LIMIT_SECONDS = 180


class Tab:
    """Speaks the DevTools protocol over a pair of pipes."""

    def __init__(self, requests, replies):
        self.requests, self.replies = requests, replies
        self.unread, self.last_id, self.session = b"", 0, {}
        target = self.call("Target.createTarget", url="about:blank")
        self.session = self.call("Target.attachToTarget", flatten=True, **target)

    def call(self, method, **params):
        self.last_id += 1
        request = {"id": self.last_id, "method": method, "params": params, **self.session}
        self.requests.write(json.dumps(request).encode() + b"\0")
        self.requests.flush()
        while (reply := self.next_message()).get("id") != self.last_id:
            pass
        assert "error" not in reply, (method, reply)
        return reply["result"]

    def next_message(self):
        while b"\0" not in self.unread:
            more = self.replies.read1()
            assert more, "Chromium has gone"
            self.unread += more
        message, self.unread = self.unread.split(b"\0", 1)
        return json.loads(message)

    def run(self, script):
        reply = self.call("Runtime.evaluate", expression=script, returnByValue=True, awaitPromise=True)
        assert "exceptionDetails" not in reply, (script, reply)
        return reply["result"].get("value")

    def settle(self):
        self.run("new Promise(done => requestAnimationFrame(() => requestAnimationFrame(done)))")

    def resize(self, width, height):
        self.call("Emulation.setDeviceMetricsOverride", width=width, height=height, deviceScaleFactor=1, mobile=False)
        self.settle()

    def type(self, selector, text):
        field = f"document.querySelector('{selector}')"
        self.run(f"{field}.value = {json.dumps(text)}; {field}.dispatchEvent(new Event('input', {{ bubbles: true }}))")
        self.settle()

    def click(self, selector):
        self.run(f"document.querySelector('{selector}').click()")
        self.settle()

    def press(self, label):
        """Clicks the one button that has this text."""
        buttons = f"[...document.querySelectorAll('button')].filter(b => b.textContent.trim() == {json.dumps(label)})"
        assert self.run(f"{buttons}.length") == 1, f"there isn't just one button called {label}"
        self.run(f"{buttons}[0].click()")
        self.settle()

    def texts(self, selector):
        return self.run(f"[...document.querySelectorAll('{selector}')].map(element => element.textContent.trim())")

    def box(self, selector):
        return self.run(f"document.querySelector('{selector}').getBoundingClientRect().toJSON()")

    def visit(self, address):
        self.call("Page.navigate", url=address)
        while not self.run("document.readyState == 'complete' && document.querySelector('.globe') != null"):
            time.sleep(0.1)


def find_chromium():
    names = [os.environ.get("CHROME_PATH"), os.environ.get("CHROME"), "chromium", "chromium-browser", "google-chrome"]
    chromium = next((name for name in names if name and shutil.which(name)), None)
    assert chromium, "Chromium isn't on PATH, or at CHROME_PATH"
    return chromium


@contextlib.contextmanager
def open_page():
    """Serves the built site and opens it. The script fails if that's still in use at the time limit."""
    signal.signal(signal.SIGALRM, lambda *_: sys.exit("out of time"))
    signal.alarm(TIME_LIMIT_SECONDS)

    class QuietFiles(http.server.SimpleHTTPRequestHandler):
        def log_message(self, *_):
            pass

    files = functools.partial(QuietFiles, directory=os.environ["SITE"])
    server = http.server.ThreadingHTTPServer(("127.0.0.1", 0), files)
    threading.Thread(target=server.serve_forever, daemon=True).start()

    profile = tempfile.mkdtemp()
    flags = ["--headless", "--remote-debugging-pipe", "--disable-background-networking", f"--user-data-dir={profile}"]
    if os.geteuid() == 0:
        flags.append("--no-sandbox")  # Chromium has no sandbox for root. It opens only this page.

    # Chromium reads requests from descriptor 3, and writes replies to 4.
    command = ["sh", "-c", 'exec "$@" 3<&0 4>&1 </dev/null >/dev/null 2>&1', "sh", find_chromium(), *flags]
    browser = subprocess.Popen(command, stdin=subprocess.PIPE, stdout=subprocess.PIPE, start_new_session=True)
    try:
        tab = Tab(browser.stdin, browser.stdout)
        tab.visit(f"http://127.0.0.1:{server.server_port}/")
        yield tab
    finally:
        os.killpg(browser.pid, signal.SIGKILL)
        browser.wait()
        shutil.rmtree(profile, ignore_errors=True)
