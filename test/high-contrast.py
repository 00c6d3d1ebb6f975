#!/usr/bin/env python3
"""Checks that all the built page's words, icons and marks can be read in high contrast, dark and light.

A page test can't force the browser's colors, so this drives Chromium itself. It goes by pictures of
the window, since what's behind the chart's ink is up to the browser.
"""
import sys

from page import game_page

LEAST_CONTRAST = 3

# Each part is a name and a box in the window. The chart's are noted as it writes them.
MEASURE = """
  let written = [];
  const pen = CanvasRenderingContext2D.prototype, { clearRect, fillText } = pen;
  pen.clearRect = function (...box) {
    if (this.canvas.id == "chart") written = [];
    clearRect.apply(this, box);
  };
  pen.fillText = function (text, x, y) {
    fillText.call(this, text, x, y);
    if (this.canvas.id != "chart") return;
    const size = this.measureText(text), chart = this.canvas.getBoundingClientRect();
    const [left, top] = [x - size.actualBoundingBoxLeft, y - size.actualBoundingBoxAscent];
    const [right, bottom] = [x + size.actualBoundingBoxRight, y + size.actualBoundingBoxDescent];
    if (left < 0 || right > chart.width) return;
    written.push([text, new DOMRect(chart.x + left, chart.y + top, right - left, bottom - top)]);
    if (/^[A-Z]$/.test(text)) written.push([`${text}'s mark`, new DOMRect(chart.x + x - 5, chart.y + y + 17, 10, 10)]);
  };

  // This leaves out what's disabled, covered or scrolled away.
  const isOnShow = (element, box) =>
    box.width > 1 && !element.closest(":disabled, [aria-disabled=true], .sr-only") &&
    [box.top + 2, box.bottom - 2].every(y => element.contains(document.elementFromPoint(box.x + box.width / 2, y)));

  window.parts = () => {
    const found = document.querySelector("dialog") ? [] : written.map(([name, box]) => [`the chart's ${name}`, box]);
    for (const icon of document.querySelectorAll("svg")) {
      const [owner, box] = [icon.parentElement, icon.getBoundingClientRect()];
      if (isOnShow(owner, box)) found.push([`the icon of ${owner.ariaLabel ?? owner.textContent}`, box]);
    }

    const [texts, range] = [document.createTreeWalker(document.body, NodeFilter.SHOW_TEXT), new Range()];
    while (texts.nextNode()) {
      const text = texts.currentNode;
      range.selectNode(text);
      const [box] = range.getClientRects();
      if (box && text.data.trim() && isOnShow(text.parentElement, box)) found.push([`"${text.data}"`, box]);
    }
    return found;
  };

  const brightness = color => [0.2126, 0.7152, 0.0722].reduce((sum, weight, at) => {
    const share = (color >> 8 * at & 255) / 255;
    return sum + weight * (share <= 0.04045 ? share / 12.92 : ((share + 0.055) / 1.055) ** 2.4);
  }, 0.05);

  // A part's contrast is between the commonest color in its box and the one that's least like that.
  window.contrasts = async png => {
    const picture = await createImageBitmap(new Blob([Uint8Array.from(atob(png), byte => byte.charCodeAt(0))]));
    const sheet = new OffscreenCanvas(picture.width, picture.height).getContext("2d", { willReadFrequently: true });
    sheet.drawImage(picture, 0, 0);
    return parts().map(([name, box]) => {
      const pixels = sheet.getImageData(...[box.x, box.y, box.width, box.height].map(size => size * devicePixelRatio));
      const colors = [...Map.groupBy(new Uint32Array(pixels.data.buffer), color => color)];
      const levels = colors.sort((one, other) => other[1].length - one[1].length).map(([color]) => brightness(color));
      return [name, Math.max(...levels.map(level => Math.max(level / levels[0], levels[0] / level)))];
    });
  };
"""

# This brings up the warning that a score wasn't saved.
REFUSE_SCORES = """
  const { setItem } = Storage.prototype;
  Storage.prototype.setItem = function (key, text) {
    if (key == "pumping-the-swing") throw new DOMException("There's no room.", "QuotaExceededError");
    setItem.call(this, key, text);
  };
"""


def faults_in(page, scene, must_see):
    page.evaluate("waitFrames(60)")
    picture = page.browser.call("Page.captureScreenshot", optimizeForSpeed=True)["data"]
    contrasts = page.evaluate(f"contrasts('{picture}')")
    unseen = set(must_see) - {name for name, _ in contrasts}
    assert not unseen, f"{scene}, these weren't found: {unseen}"
    return {f"{scene}, {name} has {ratio:.1f} to 1." for name, ratio in contrasts if ratio < LEAST_CONTRAST}


def faults_with(page, scheme):
    features = {"forced-colors": "active", "prefers-color-scheme": scheme}
    page.browser.call("Emulation.setEmulatedMedia", features=[{"name": k, "value": v} for k, v in features.items()])
    page.open(["BANANA", "MOON"])
    chart = [f"the chart's {name}" for name in ("<", ">", "B", "O's mark", "apple 36°", "step off 6°")]
    yield from faults_in(page, f"In {scheme}, with the sound on", ["the icon of Sound", *chart])
    page.click("[aria-label=Sound]")
    yield from faults_in(page, f"In {scheme}, with the sound off", ["the icon of Sound"])

    # The browser leaves the page's own colors on whatever is pressed or selected.
    page.click("[aria-label=Sound]")
    page.click(".advice button")
    page.browser.call("Input.insertText", text="<><>")
    page.browser.press("ArrowDown", 40)
    page.browser.press("ArrowRight", 39)
    sound = page.evaluate("document.querySelector('[aria-label=Sound]').getBoundingClientRect().toJSON()")
    page.browser.call("Input.dispatchMouseEvent", type="mouseMoved", x=sound["x"] + 5, y=sound["y"] + 5)
    yield from faults_in(page, f"In {scheme}, during a search", ['"Hint"', "the icon of Sound", "the chart's A"])

    page.click(".masthead button:last-of-type")
    yield from faults_in(page, f"In {scheme}, in Help", ['"How to play"'])

    page.open(["BANANA", "ANIMAL"])
    page.wait_until("count('.result') > 0")
    yield from faults_in(page, f"In {scheme}, after a win that isn't saved", ['"★"', '"Try again"', '"OK"'])


with game_page() as page:
    page.add_script(MEASURE + REFUSE_SCORES)
    page.browser.call("Emulation.setDeviceMetricsOverride", width=1280, height=800, deviceScaleFactor=2, mobile=False)
    faults = sorted(fault for scheme in ("dark", "light") for fault in faults_with(page, scheme))

if faults:
    sys.exit("\n".join(faults))
