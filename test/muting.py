#!/usr/bin/env python3
"""Counts the notes that the built page plays with Sound off and on, which a page test can't hear."""
from page import game_page


def notes_for(page, word):
    marked = page.evaluate("markedLetters()")
    page.evaluate(f"notes = [], fillField('{word} '), true")
    page.wait_until(f"markedLetters() == {marked + len(word)}")
    return page.evaluate("notes.length")


with game_page() as page:
    page.open()
    page.allow_sound()

    page.click("[aria-label=Sound]")
    notes = notes_for(page, "CAT")
    assert notes == 0, f"With Sound off, CAT got {notes} notes."

    page.click("[aria-label=Sound]")
    notes = notes_for(page, "MOON")
    assert notes == 4, f"With Sound on again, MOON got {notes} notes."
