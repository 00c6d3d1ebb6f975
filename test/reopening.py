#!/usr/bin/env python3
"""Opens the built page on a saved ride, which she performs before the player has touched anything.

A browser holds back sound until a click or a key press, and then plays all that it held at once. A
page test can't hear that, so this drives Chromium itself. The ride is a very long one, so this also
checks that such a ride comes back whole.
"""
from page import game_page
from rides import long_ride

with game_page() as page:
    ride = long_ride()
    assert len(ride) > 2000
    page.open(ride, words_left=100)

    performed = sum(len(word) for word in ride[:-100])
    page.wait_until(f"markedLetters() >= {performed + 3}")
    held = page.evaluate("notes")
    assert held == [], f"These notes would all sound at the first key press: {held}"

    page.allow_sound()
    page.wait_until("notes.length >= 2")
