#!/usr/bin/env python3
"""Checks that the built page's list keeps up with typing, even after a ride of over 2,000 words.

A page test's clock is simulated, so this drives Chromium itself. The limit leaves room for a slow,
busy machine, and the times are printed.
"""
import json

from chromium import open_browser
from rides import long_ride

LIMIT_MS = 250

# Types each search a key at a time, three times over. Gives the key that was slowest to be laid out,
# going by its best time.
SLOWEST_KEY = """(async () => {
  const frame = () => new Promise(requestAnimationFrame);
  while (!document.querySelector("[role=option]")) await frame();
  const field = document.querySelector("#word"), best = {};
  for (let round = 0; round < 3; round++) {
    for (const search of ["><>><>><>><>", "<><<>><<>><<", "><><><><><><", "S<>>", "CATCH"]) {
      for (let size = 0; size <= search.length; size++) {
        await frame();
        const typed = search.slice(0, size), start = performance.now();
        field.value = typed;
        field.dispatchEvent(new InputEvent("input", { bubbles: true }));
        await new Promise(done => setTimeout(done));
        document.querySelector(".words").getBoundingClientRect();
        best[typed] = Math.min(best[typed] ?? Infinity, performance.now() - start);
        if (typed == ">" && document.querySelectorAll("[role=option]").length != 60) return ["not drawn", 1e9];
      }
    }
  }
  return Object.entries(best).sort((one, other) => other[1] - one[1])[0];
})()"""

with open_browser() as (browser, address):
    browser.call("Page.enable")
    for ride in ([], long_ride()):
        saved = json.dumps({"words": ride, "words_done": len(ride)})
        source = f"localStorage.setItem('pumping-the-swing-ride-garden', {json.dumps(saved)})"
        browser.call("Page.addScriptToEvaluateOnNewDocument", source=source)
        browser.call("Page.navigate", url=address)
        typed, ms = browser.evaluate(SLOWEST_KEY)
        assert browser.evaluate("document.querySelectorAll('.queue li').length") == len(ride)
        print(f"After {len(ride)} words, the slowest search was {typed}, at {ms:.0f} ms.")
        assert ms < LIMIT_MS
