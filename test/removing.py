#!/usr/bin/env python3
"""Removes words in the built page, to check what a page test can't: the tune, and the time it takes.

The limit leaves room for a slow, busy machine, and the time is printed.
"""
import json

from chromium import open_browser
from rides import long_ride

LIMIT_MS = 2000

HELPERS = """
  window.until = async isSo => { while (!isSo()) await new Promise(requestAnimationFrame); return true };
  window.count = selector => document.querySelectorAll(selector).length;
  window.notes = 0;
  const start = OscillatorNode.prototype.start;
  OscillatorNode.prototype.start = function (when) { notes++; start.call(this, when) };
"""

# Removes CAT as its first note sounds, and gives the number of notes that EMU then gets.
NOTES_AFTER = """(async () => {
  const field = document.querySelector("#word");
  field.value = "cat emu ";
  field.dispatchEvent(new InputEvent("input", { bubbles: true }));
  await until(() => notes > 0);
  notes = 0;
  document.querySelector("[aria-label='Remove CAT']").click();
  await until(() => count(".queue li") == 1 && count(".tile.helps, .tile.hinders") == 3);
  return notes;
})()"""

TIME_REMOVAL = """(async word => {
  await until(() => count(".queue li") > 0);
  const before = count(".queue li"), start = performance.now();
  document.querySelector(`[aria-label='Remove ${word}']`).click();
  await until(() => count(".queue li") == before - 1);
  document.querySelector(".queue").getBoundingClientRect();
  return performance.now() - start;
})"""


def changes_nothing(word):
    """In the Back Garden, such a word leaves her exactly as it found her."""
    return len(word) % 2 == 0 and sum(c in "AEIOU" for c in word[::2]) == sum(c in "AEIOU" for c in word[1::2])


with open_browser() as (browser, address):
    browser.call("Page.enable")
    browser.call("Page.addScriptToEvaluateOnNewDocument", source=HELPERS)
    browser.call("Page.navigate", url=address)
    browser.evaluate("until(() => count('#word') > 0)")

    # There's no sound until a key has been pressed.
    for kind in ("keyDown", "keyUp"):
        browser.call("Input.dispatchKeyEvent", type=kind, key="a", windowsVirtualKeyCode=65)
    notes = browser.evaluate(NOTES_AFTER)
    assert notes == 3, f"EMU's three letters got {notes} notes."

    # An early word is the slowest to remove, since all the later ones lose their marks.
    ride = long_ride()
    word = next(filter(changes_nothing, ride))
    key, saved = "pumping-the-swing-ride-garden", json.dumps({"words": ride, "words_done": len(ride)})
    browser.call("Page.addScriptToEvaluateOnNewDocument", source=f"localStorage.setItem('{key}', {json.dumps(saved)})")
    browser.call("Page.navigate", url=address)
    ms = browser.evaluate(f"{TIME_REMOVAL}('{word}')")
    print(f"Removing word {ride.index(word) + 1} of {len(ride)} took {ms:.0f} ms.")
    assert ms < LIMIT_MS
    ride.remove(word)
    assert json.loads(browser.evaluate(f"localStorage.getItem('{key}')"))["words"] == ride
