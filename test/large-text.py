#!/usr/bin/env python3
"""Checks the built page's layout in a browser whose default text size has been raised.

The usual size is 16 pixels, and Chromium's "Very large" is 24. A page test can't set that, so this
drives Chromium itself.
"""
import functools
import http.server
import json
import os
import shutil
import signal
import subprocess
import sys
import tempfile
import threading

# Each is a text size, and a window's width and height. The narrowest is 20 text sizes wide, as a
# small phone is at the usual size.
WINDOWS = [(320, 640), (600, 900), (870, 600), (1024, 680), (1366, 650), (1920, 950)]
CASES = [(size, *window) for size in (16, 20, 24, 32, 40) for window in WINDOWS if window[0] >= 20 * size]

# Waits for the page to be drawn, and then lists what's wrong with it.
FAULTS = """(async () => {
  const frame = () => new Promise(requestAnimationFrame);
  while (!document.querySelector("[role=option]")) await frame();
  for (let count = 0; count < 3; count++) await frame();

  const box = selector => document.querySelector(selector).getBoundingClientRect();
  const fits = selector => {
    const part = document.querySelector(selector);
    return part.scrollWidth <= part.clientWidth + 1 && part.scrollHeight <= part.clientHeight + 1;
  };
  const rules = {
    "the list has no room for two rows": box(".words").height >= 2 * box("[role=option]").height,
    "the picture is too small to see": box("#scene").height >= 150,
    "the goals cover the chart": box(".goals").bottom <= box("#chart").top,
    "the advice runs into the field": box(".advice p").bottom <= box("#word").top,
    "the controls spill out of their panel": fits(".desk"),
    "the page scrolls sideways": document.documentElement.scrollWidth <= innerWidth,
  };
  return Object.keys(rules).filter(fault => !rules[fault]);
})()"""


class QuietHandler(http.server.SimpleHTTPRequestHandler):
    def log_message(self, *_):
        pass


class Browser:
    """One tab, driven by the DevTools protocol, which Chromium speaks on descriptors 3 and 4."""

    def __init__(self, chromium, profile):
        flags = ["--headless", "--remote-debugging-pipe", f"--user-data-dir={profile}"]
        if os.environ.get("STET_NO_BROWSER_SANDBOX") == "1":
            flags.append("--no-sandbox")
        self.process = subprocess.Popen(
            ["sh", "-c", 'exec "$@" 3<&0 4>&1 </dev/null >/dev/null 2>&1', "sh", chromium, *flags],
            stdin=subprocess.PIPE,
            stdout=subprocess.PIPE,
            start_new_session=True,
        )
        self.session, self.sent = {}, 0

    def open_tab(self):
        target = self.call("Target.createTarget", url="about:blank")
        self.session = self.call("Target.attachToTarget", flatten=True, **target)

    def call(self, method, **params):
        self.sent += 1
        request = {"id": self.sent, "method": method, "params": params, **self.session}
        self.process.stdin.write(json.dumps(request).encode() + b"\0")
        self.process.stdin.flush()
        while (reply := self.receive()).get("id") != self.sent:
            pass
        if "error" in reply:
            sys.exit(f"{method} failed: {reply['error']}")
        return reply["result"]

    def receive(self):
        message = bytearray()
        while (byte := self.process.stdout.read(1)) != b"\0":
            message += byte or sys.exit("Chromium stopped.")
        return json.loads(message)

    def evaluate(self, code):
        reply = self.call("Runtime.evaluate", expression=code, awaitPromise=True, returnByValue=True)
        return reply["result"]["value"]

    def close(self):
        os.killpg(self.process.pid, signal.SIGKILL)
        self.process.wait()


def faults_at(browser, address, text_size, width, height):
    browser.call("Page.setFontSizes", fontSizes={"standard": text_size})
    browser.call(
        "Emulation.setDeviceMetricsOverride", width=width, height=height, deviceScaleFactor=1, mobile=False
    )
    browser.call("Page.navigate", url=address)
    faults = browser.evaluate(FAULTS)
    assert browser.evaluate("getComputedStyle(document.documentElement).fontSize") == f"{text_size}px"
    return [f"With {text_size}px text at {width} by {height}, {fault}." for fault in faults]


def main():
    chromium = shutil.which("chromium")
    if not chromium:
        with open(os.environ["SKIP_FILE"], "w") as reason:
            reason.write("There's no chromium on the PATH.")
        return

    signal.signal(signal.SIGALRM, lambda *_: sys.exit("The page didn't answer in time."))
    signal.alarm(300)
    handler = functools.partial(QuietHandler, directory=os.environ["SITE"])
    server = http.server.ThreadingHTTPServer(("127.0.0.1", 0), handler)
    threading.Thread(target=server.serve_forever, daemon=True).start()
    address = f"http://127.0.0.1:{server.server_port}/"

    with tempfile.TemporaryDirectory(ignore_cleanup_errors=True) as profile:
        browser = Browser(chromium, profile)
        try:
            browser.open_tab()
            faults = [fault for case in CASES for fault in faults_at(browser, address, *case)]
        finally:
            browser.close()

    if faults:
        sys.exit("\n".join(faults))


main()
