import test_tabs { BrowserTab, css, open_tab, wait }

// Fewer frames make a ride quicker to test.
pub fn open_game() -> BrowserTab {
  tab = open_tab("/")
  tab.set_frame_rate(10)
  tab
}

pub fn choose(tab: BrowserTab, title: Str) { tab.click(css("[role=tab]", showing: title)) }

pub fn enter(tab: BrowserTab, word: Str) {
  tab.type("Next word", word)
  tab.press_in("Next word", "enter")
}

// Waits until she's partway through the letter after these.
pub fn wait_beats(count: Int) { wait(600ms * count + 300ms) }

// Each queued word, with the marks that it has so far, as in "CAT, C helps".
pub fn queued(tab: BrowserTab) -> List<Text> { tab.texts(css(".queue li .sr-only")) }

pub fn queued_words(tab: BrowserTab) -> List<Text> {
  queued(tab).map(line => Text(line.cut(',').0))
}

pub fn height(tab: BrowserTab) -> Text { tab.texts(css(".height b")).join("") }

pub fn notice(tab: BrowserTab) -> Text { tab.texts(css(".notice")).join("") }
