"""What the scripts all do to the game's page: open it on a ride, wait for it, and listen to it."""
import contextlib
import json

from chromium import open_browser

RIDE_KEY = "pumping-the-swing-ride-garden"

# These are there for any code that a script runs in the page.
HELPERS = """
  window.waitFrames = async count => { while (count--) await new Promise(requestAnimationFrame); return true };
  window.until = async isSo => { while (!isSo()) await waitFrames(1); return true };
  window.count = selector => document.querySelectorAll(selector).length;
  window.markedLetters = () => count(".tile.helps, .tile.hinders");

  // This isn't a key press, so it doesn't let the page make a sound.
  window.fillField = text => {
    const field = document.querySelector("#word");
    field.value = text;
    field.dispatchEvent(new InputEvent("input", { bubbles: true }));
  };

  // When each note is due, on the sound's own clock.
  window.notes = [];
  const startNote = OscillatorNode.prototype.start;
  OscillatorNode.prototype.start = function (when) { notes.push(when); startNote.call(this, when) };
"""


class Page:
    def __init__(self, browser, address):
        self.browser, self.address = browser, address

    def add_script(self, source):
        """Runs the code before the page's own, each time that it's opened from now on."""
        return self.browser.call("Page.addScriptToEvaluateOnNewDocument", source=source)

    def open(self, ride=(), words_left=0):
        """Opens the Back Garden with nothing saved but this ride, performed up to its last `words_left`."""
        saved = json.dumps({"words": ride, "words_done": len(ride) - words_left})
        store = f"localStorage.setItem('{RIDE_KEY}', {json.dumps(saved)})" if ride else ""
        script = self.add_script(f"localStorage.clear(); {store}")
        self.browser.call("Page.navigate", url=self.address)
        self.wait_until("count('.queue') > 0")
        self.browser.call("Page.removeScriptToEvaluateOnNewDocument", **script)
        assert self.count(".queue li") == len(ride), "The ride didn't come back whole."

    def saved_ride(self):
        return json.loads(self.evaluate(f"localStorage.getItem('{RIDE_KEY}')"))["words"]

    def evaluate(self, code):
        return self.browser.evaluate(code)

    def wait_until(self, condition):
        self.evaluate(f"until(() => {condition})")

    def count(self, selector):
        return self.evaluate(f"count({json.dumps(selector)})")

    def click(self, selector):
        self.evaluate(f"document.querySelector({json.dumps(selector)}).click(), true")

    def allow_sound(self):
        """A browser makes no sound until a key has been pressed. This one types nothing."""
        self.browser.press("a", 65)


@contextlib.contextmanager
def game_page():
    """Gives the page, which is blank until it's opened."""
    with open_browser() as (browser, address):
        browser.call("Page.enable")
        page = Page(browser, address)
        page.add_script(HELPERS)
        yield page
