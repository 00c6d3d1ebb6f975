#!/usr/bin/env python3
"""Opens the built page on a saved ride, which she performs before the player has touched anything.

A browser holds back sound until a click or a key press, and then plays all that it held at once. A
page test can't hear that, so this drives Chromium itself. The ride is a very long one, so this also
checks that such a ride comes back whole.
"""
import json

from chromium import open_browser
from rides import long_ride

# Records when each note is due, on the sound's own clock.
LISTEN = """
  window.notes = [];
  const start = OscillatorNode.prototype.start;
  OscillatorNode.prototype.start = function (when) { notes.push(when); start.call(this, when) };
"""


def wait_until(browser, condition):
    browser.evaluate(f"(async () => {{ while (!({condition})) await new Promise(requestAnimationFrame); return true }})()")


with open_browser() as (browser, address):
    ride = long_ride()
    saved = json.dumps({"words": ride, "words_done": len(ride) - 100})
    performed = sum(len(word) for word in ride[:-100])
    browser.call("Page.enable")
    for source in (LISTEN, f"localStorage.setItem('pumping-the-swing-ride-garden', {json.dumps(saved)})"):
        browser.call("Page.addScriptToEvaluateOnNewDocument", source=source)
    browser.call("Page.navigate", url=address)

    wait_until(browser, f"document.querySelectorAll('.tile.helps, .tile.hinders').length >= {performed + 3}")
    assert browser.evaluate("document.querySelectorAll('.queue li').length") == len(ride) > 2000
    held = browser.evaluate("notes")
    assert held == [], f"These notes would all sound at the first key press: {held}"

    for kind in ("keyDown", "keyUp"):
        browser.call("Input.dispatchKeyEvent", type=kind, key="a", windowsVirtualKeyCode=65)
    wait_until(browser, "notes.length >= 2")
