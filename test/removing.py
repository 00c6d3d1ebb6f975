#!/usr/bin/env python3
"""Removes words in the built page, to check what a page test can't: the tune, and the time it takes.

The limit leaves room for a slow, busy machine, and the time is printed.
"""
from page import game_page
from rides import long_ride

LIMIT_MS = 2000

# Removes CAT as its first note sounds, and gives the number of notes that EMU then gets.
NOTES_AFTER = """(async () => {
  fillField("cat emu ");
  await until(() => notes.length > 0);
  notes = [];
  document.querySelector("[aria-label='Remove CAT']").click();
  await until(() => count(".queue li") == 1 && markedLetters() == 3);
  return notes.length;
})()"""

TIME_REMOVAL = """(async word => {
  const before = count(".queue li"), start = performance.now();
  document.querySelector(`[aria-label='Remove ${word}']`).click();
  await until(() => count(".queue li") == before - 1);
  document.querySelector(".queue").getBoundingClientRect();
  return performance.now() - start;
})"""


def changes_nothing(word):
    """In the Back Garden, such a word leaves her exactly as it found her."""
    return len(word) % 2 == 0 and sum(c in "AEIOU" for c in word[::2]) == sum(c in "AEIOU" for c in word[1::2])


with game_page() as page:
    page.open()
    page.allow_sound()
    notes = page.evaluate(NOTES_AFTER)
    assert notes == 3, f"EMU's three letters got {notes} notes."

    # An early word is the slowest to remove, since all the later ones lose their marks.
    ride = long_ride()
    word = next(filter(changes_nothing, ride))
    page.open(ride)
    ms = page.evaluate(f"{TIME_REMOVAL}('{word}')")
    print(f"Removing word {ride.index(word) + 1} of {len(ride)} took {ms:.0f} ms.")
    assert ms < LIMIT_MS
    ride.remove(word)
    assert page.saved_ride() == ride
