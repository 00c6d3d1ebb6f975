import test_tabs { BrowserTab, css, open_tab, role, wait }

// Fewer frames make a ride quicker to test.
pub fn open_game() -> BrowserTab {
  tab = open_tab("/")
  tab.set_frame_rate(10)
  tab
}

pub fn choose(tab: BrowserTab, title: Str) { tab.click(css("[role=tab]", showing: title)) }

pub fn search_in(title: Str, typed: Str) -> BrowserTab {
  tab = open_game()
  choose(tab, title)
  tab.paste("Next word", typed)
  tab
}

pub fn enter(tab: BrowserTab, word: Str) {
  tab.type("Next word", word)
  tab.press_in("Next word", "enter")
}

// The words in the list, and the target for one of them.
pub fn listed(tab: BrowserTab) -> List<Text> { tab.texts(css("[role=option] .spelling")) }

pub fn option(word: Str) -> Text { css("[role=option] .spelling", text: word) }

// What the list shows beside each of these words. A screen reader has to be told the same.
pub fn outcomes(tab: BrowserTab, chosen: [Text]) -> List<Text> {
  (spelled, captions) = (listed(tab), tab.texts(css("[role=option] .outcome")))
  expect captions.size == spelled.size
  chosen.map(word => {
    caption = captions[spelled.find(word) else panic("{word} isn't in the list")]
    more = tab.texts(css("button[aria-label$=' more like {word}']"))
    expect tab.count(role(:option, (["{word}, {caption}"] + more).join(", "))) == 1
    caption
  })
}

// Waits until she's partway through the letter after these.
pub fn wait_beats(count: Int) { wait(600ms * count + 300ms) }

// Each queued word, with the marks that it has so far, as in "CAT, C helps".
pub fn queued(tab: BrowserTab) -> List<Text> { tab.texts(css(".queue li .sr-only")) }

pub fn queued_words(tab: BrowserTab) -> List<Text> {
  queued(tab).map(line => Text(line.cut(',').0))
}

// The marks that each queued word has so far, as in "✓✓✕".
pub fn marks(tab: BrowserTab) -> List<Text> {
  queued(tab).map(line => {
    line.split(',')
      .list()[1..]
      .map(part => if part.ends_with("helps") { "✓" } else { "✕" })
      .join("")
  })
}

pub fn title(tab: BrowserTab) -> Text { tab.texts(css(".desk h2")).join("") }

// Each playground's stars, as in "★★☆".
pub fn stars_shown(tab: BrowserTab) -> List<Text> { tab.texts(css("[role=tab] .stars")) }

pub fn height(tab: BrowserTab) -> Text { tab.texts(css(".height b")).join("") }

pub fn notice(tab: BrowserTab) -> Text { tab.texts(css(".notice")).join("") }

// A first word in a playground. `goals` are its branch and its height for stepping off, `halfway`
// is her angle in the middle of each beat, and `end` is where the word leaves her, all in degrees.
pub data Opening {
  title: Text,
  goals: (F64, F64),
  word: Text,
  marks: Text,
  halfway: List<F64>,
  end: F64,
}

// These were worked out from the pendulum's formula, and not by the page's code.
pub const openings: List<Opening> = [
  Opening {
    title: "Back Garden",
    goals: (36.0, 6.0),
    word: "PUMPKIN",
    marks: "+++-+++",
    halfway: [-3.0, 3.0, -3.0, -3.0, -3.0, 3.0, -3.0],
    end: -30.0,
  },
  Opening {
    title: "School Yard",
    goals: (40.0, 6.0),
    word: "ELEPHANT",
    marks: "+++-++++",
    halfway: [2.0, 4.0, -10.0, 10.0, -8.0, -10.0, 22.0, -20.0],
    end: -30.0,
  },
  Opening {
    title: "Village Green",
    goals: (40.0, 6.0),
    word: "PUMPKIN",
    marks: "++-+++-",
    halfway: [-1.2, -4.5, 4.5, -1.2, -12.5, -4.5, 15.8],
    end: 12.0,
  },
  Opening {
    title: "Seaside",
    goals: (48.0, 6.0),
    word: "OCTOPUS",
    marks: "++-++++",
    halfway: [2.1, 1.3, -10.9, 9.6, -2.1, -8.8, 18.8],
    end: -8.8,
  },
  Opening {
    title: "Autumn Orchard",
    goals: (54.0, 6.0),
    word: "HARVEST",
    marks: "++-++-+",
    halfway: [-1.6, -4.8, 7.7, -5.7, -12.2, 15.1, -1.6],
    end: -18.5,
  },
  Opening {
    title: "Riverbank",
    goals: (60.0, 6.0),
    word: "UPSTAIRS",
    marks: "++++++++",
    halfway: [1.0, 4.6, -3.1, -13.5, -10.2, 12.1, 22.7, -3.1],
    end: -20.2,
  },
  Opening {
    title: "Snowy Hill",
    goals: (62.0, 7.0),
    word: "ARMCHAIR",
    marks: "+-++-++-",
    halfway: [0.9, 4.8, -0.9, -12.1, -17.8, -10.4, 12.1, 27.3],
    end: 22.8,
  },
  Opening {
    title: "Midnight Oak",
    goals: (66.0, 8.0),
    word: "EIGHTHS",
    marks: "++-++++",
    halfway: [0.6, 5.2, 10.5, 5.9, -7.2, -21.0, -27.5],
    end: -26.5,
  },
]

// Goes to the opening's playground, and waits until she has performed its word.
pub fn perform(tab: BrowserTab, opening: Opening) {
  tab.set_frame_rate(2)
  choose(tab, opening.title)
  enter(tab, opening.word)
  wait_beats(opening.word.size + 2)
}
