#!/usr/bin/env python3
"""Checks that the built page's list keeps up with typing, even after a ride of over 2,000 words.

A page test's clock is simulated, so this drives Chromium itself. The limit leaves room for a slow,
busy machine, and the times are printed.
"""
from page import game_page
from rides import long_ride

LIMIT_MS = 250

# Types each search a key at a time, three times over. Gives the key that was slowest to be laid out,
# going by its best time.
SLOWEST_KEY = """(async () => {
  const best = {};
  for (let round = 0; round < 3; round++) {
    for (const search of ["><>><>><>><>", "<><<>><<>><<", "><><><><><><", "S<>>", "CATCH"]) {
      for (let size = 0; size <= search.length; size++) {
        await waitFrames(1);
        const typed = search.slice(0, size), start = performance.now();
        fillField(typed);
        await new Promise(done => setTimeout(done));
        document.querySelector(".words").getBoundingClientRect();
        best[typed] = Math.min(best[typed] ?? Infinity, performance.now() - start);
        if (typed == ">" && count("[role=option]") != 60) return ["not drawn", 1e9];
      }
    }
  }
  return Object.entries(best).sort((one, other) => other[1] - one[1])[0];
})()"""

with game_page() as page:
    for ride in ([], long_ride()):
        page.open(ride)
        typed, ms = page.evaluate(SLOWEST_KEY)
        assert page.count(".queue li") == len(ride)
        print(f"After {len(ride)} words, the slowest search was {typed}, at {ms:.0f} ms.")
        assert ms < LIMIT_MS
