#!/usr/bin/env python3
"""Checks the built page's layout in a browser whose default text size has been raised.

The usual size is 16 pixels, and Chromium's "Very large" is 24. A page test can't set that, so this
drives Chromium itself.
"""
import sys

from page import game_page

# Each is a text size, and a window's width and height. The narrowest is 20 text sizes wide, as a
# small phone is at the usual size.
WINDOWS = [(320, 640), (600, 900), (870, 600), (1024, 680), (1366, 650), (1920, 950)]
CASES = [(size, *window) for size in (16, 20, 24, 32, 40) for window in WINDOWS if window[0] >= 20 * size]

# Waits for the page to be drawn, and then lists what's wrong with it.
FAULTS = """(async () => {
  await waitFrames(3);

  const box = selector => document.querySelector(selector).getBoundingClientRect();
  const fits = selector => {
    const part = document.querySelector(selector);
    return part.scrollWidth <= part.clientWidth + 1 && part.scrollHeight <= part.clientHeight + 1;
  };
  const rules = {
    "the list has no room for two rows": box(".words").height >= 2 * box("[role=option]").height,
    "the picture is too small to see": box("#scene").height >= 150,
    "the goals cover the chart": box(".goals").bottom <= box("#chart").top,
    "the advice runs into the field": box(".advice p").bottom <= box("#word").top,
    "the controls spill out of their panel": fits(".desk"),
    "the page scrolls sideways": document.documentElement.scrollWidth <= innerWidth,
  };

  // These find the longest words, and the row that has the most.
  for (const signs of [">", "<", "><>>"]) {
    fillField(signs);
    await waitFrames(1);
    const parts = [...document.querySelectorAll(".words, .words [role=option], .words button")];
    rules[`a row of ${signs} is cut off`] =
      parts.length > 60 && parts.every(part => part.scrollWidth <= part.clientWidth + 1);
  }
  return Object.keys(rules).filter(fault => !rules[fault]);
})()"""


def faults_at(page, text_size, width, height):
    page.browser.call("Page.setFontSizes", fontSizes={"standard": text_size})
    page.browser.call(
        "Emulation.setDeviceMetricsOverride", width=width, height=height, deviceScaleFactor=1, mobile=False
    )
    page.open()
    faults = page.evaluate(FAULTS)
    assert page.evaluate("getComputedStyle(document.documentElement).fontSize") == f"{text_size}px"
    return [f"With {text_size}px text at {width} by {height}, {fault}." for fault in faults]


with game_page() as page:
    faults = [fault for case in CASES for fault in faults_at(page, *case)]

if faults:
    sys.exit("\n".join(faults))
