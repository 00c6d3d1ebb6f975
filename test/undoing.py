#!/usr/bin/env python3
"""Uses Undo and Redo in the built page as a browser's menu does, which a page test can't."""
from chromium import open_browser


def texts_after(browser, command, count):
    for _ in range(count):
        browser.press("Unidentified", 0, commands=[command])
        yield browser.evaluate("document.querySelector('#word').value")


with open_browser() as (browser, address):
    browser.call("Page.navigate", url=address)
    browser.evaluate("""(async () => {
      while (document.activeElement?.id != "word") await new Promise(requestAnimationFrame);
      return true;
    })()""")
    for letter in "cat moo":
        browser.call("Input.insertText", text=letter)

    seen = [*texts_after(browser, "undo", 8), *texts_after(browser, "redo", 8)]
    assert seen == ["MO", "M"] + [""] * 6 + ["M", "MO"] + ["MOO"] * 6, seen
    assert browser.evaluate("document.querySelectorAll('.queue li').length") == 1
