// What the page tests share: first what a player does, and then what the page shows.
import test_tabs { BrowserTab, css, open_tab, role, wait }
import ./playgrounds { Place }

// Fewer frames make a ride quicker to test.
pub fn open_game() -> BrowserTab {
  tab = open_tab("/")
  tab.set_frame_rate(10)
  tab
}

pub fn choose(tab: BrowserTab, title: Str) { tab.click(css("[role=tab]", showing: title)) }

pub fn search_in(title: Str, typed: Str) -> BrowserTab {
  tab = open_game()
  choose(tab, title)
  tab.paste("Next word", typed)
  tab
}

pub fn enter(tab: BrowserTab, word: Str) {
  tab.type("Next word", word)
  tab.press_in("Next word", "enter")
}

// Waits until she's partway through the letter after these.
pub fn wait_beats(count: Int) { wait(600ms * count + 300ms) }

// Queues the words, and expects her to have stepped off within three frames of their last beat.
pub fn win(tab: BrowserTab, words: Str, frame_rate: Int = 10) {
  tab.set_frame_rate(frame_rate)
  tab.paste("Next word", "{words} ")
  wait(600ms * words.replace(" ", "").size + 3s / frame_rate)
  expect has_result(tab)
}

pub fn dismiss_warnings(tab: BrowserTab) {
  while tab.count(role(:button, "Dismiss")) > 0 {
    tab.press_in(css("[data-kind]:last-child [aria-label=Dismiss]"), "enter")
  }
}

// The playground on show.
pub fn title(tab: BrowserTab) -> Text { tab.texts(css(".desk h2")).join("") }

// A playground's stars, as in "★★☆". A screen reader has to be told the same.
pub fn stars_shown(tab: BrowserTab, place: Place) -> Text {
  target = css("[role=tab]:nth-child({Int(place) + 1}) .stars")
  shown = tab.texts(target).join("")
  expect tab.name_of(target) == "{shown.replace("☆", "").char_count()} of 3 stars"
  shown
}

pub fn height(tab: BrowserTab) -> Text { tab.texts(css(".height b")).join("") }

// The first goal is the prize, and the second is stepping off.
pub fn goals_done(tab: BrowserTab) -> Int { tab.count(css(".goals .done")) }

pub fn has_result(tab: BrowserTab) -> Bool { tab.count(css(".result")) == 1 }

// Each queued word, with the marks that it has so far, as in "CAT, C helps".
pub fn queued(tab: BrowserTab) -> List<Text> { tab.texts(css(".queue li .sr-only")) }

pub fn queued_words(tab: BrowserTab) -> List<Text> {
  queued(tab).map(line => Text(line.cut(',').0))
}

// The marks that each queued word has so far, as in "✓✓✕".
pub fn marks(tab: BrowserTab) -> List<Text> {
  queued(tab).map(line => {
    line.split(',')
      .list()[1..]
      .map(part => if part.ends_with("helps") { "✓" } else { "✕" })
      .join("")
  })
}

pub fn marked_letters(tab: BrowserTab) -> Int { tab.count(css(".tile.helps, .tile.hinders")) }

// The letter that she's on, which is empty while she waits.
pub fn letter_now(tab: BrowserTab) -> Text { tab.texts(css(".tile.now")).join("") }

// All that's said under the field. The next two are the parts for a refusal and for a forecast.
pub fn sentence(tab: BrowserTab) -> Text { tab.texts(css(".feedback p")).join("") }

pub fn notice(tab: BrowserTab) -> Text { tab.texts(css(".notice")).join("") }

pub fn forecast_shown(tab: BrowserTab) -> Text { tab.texts(css(".forecast")).join("") }

// The list's heading, and that of its near fits.
pub fn headings(tab: BrowserTab) -> List<Text> { tab.texts(css(".desk h3")) }

// Each row as it reads, as in "GNU 13.9° 5 more".
pub fn lines(tab: BrowserTab) -> List<Text> { tab.texts(css(".line")) }

// The words in the list, and the target for one of them.
pub fn listed(tab: BrowserTab) -> List<Text> { tab.texts(css("[role=option] .spelling")) }

pub fn option(word: Str) -> Text { css("[role=option] .spelling", text: word) }

// The words that come before any near fits.
pub fn starting_like(tab: BrowserTab) -> List<Text> {
  tab.texts(css(".line:not(h3 ~ .line) .spelling"))
}

pub fn on_arrows(tab: BrowserTab) -> List<Text> {
  tab.texts(css("[role=option][aria-selected=true] .spelling"))
}

// What the list shows beside each of these words. A screen reader has to be told the same.
pub fn outcomes(tab: BrowserTab, chosen: [Text]) -> List<Text> {
  (spelled, captions) = (listed(tab), tab.texts(css("[role=option] .outcome")))
  expect captions.size == spelled.size
  chosen.map(word => {
    caption = captions[spelled.find(word) else panic("{word} isn't in the list")]
    more = tab.texts(css("button[aria-label$=' more like {word}']"))
    expect tab.count(role(:option, (["{word}, {caption}"] + more).join(", "))) == 1
    caption
  })
}
