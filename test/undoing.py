#!/usr/bin/env python3
"""Uses Undo and Redo in the built page as a browser's menu does, which a page test can't."""
from page import game_page


def texts_after(page, command, count):
    for _ in range(count):
        page.browser.press("Unidentified", 0, commands=[command])
        yield page.evaluate("document.querySelector('#word').value")


with game_page() as page:
    page.open()
    page.wait_until("document.activeElement?.id == 'word'")
    for letter in "cat moo":
        page.browser.call("Input.insertText", text=letter)

    seen = [*texts_after(page, "undo", 8), *texts_after(page, "redo", 8)]
    assert seen == ["MO", "M"] + [""] * 6 + ["M", "MO"] + ["MOO"] * 6, seen
    assert page.count(".queue li") == 1
