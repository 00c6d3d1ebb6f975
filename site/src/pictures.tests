// What the tests of both canvases expect to see. None of it is taken from the code that draws them.
import test_tabs { BrowserTab, TestColor }
import ./helpers { choose, enter, wait_beats }

pub const helps_color = TestColor { r: 35, g: 128, b: 63, a: 255 }
pub const hinders_color = TestColor { r: 200, g: 50, b: 75, a: 255 }
pub const apple_color = TestColor { r: 214, g: 33, b: 47, a: 255 }

// A first word in a playground. `goals` are its branch and its height for stepping off, `halfway`
// is her angle in the middle of each beat, and `end` is where the word leaves her, all in degrees.
pub data Opening {
  title: Text,
  goals: (F64, F64),
  word: Text,
  marks: Text,
  halfway: List<F64>,
  end: F64,
}

// These were worked out from the pendulum's formula, and not by the page's code.
pub const openings: List<Opening> = [
  Opening {
    title: "Back Garden",
    goals: (36.0, 6.0),
    word: "PUMPKIN",
    marks: "+++-+++",
    halfway: [-3.0, 3.0, -3.0, -3.0, -3.0, 3.0, -3.0],
    end: -30.0,
  },
  Opening {
    title: "School Yard",
    goals: (40.0, 6.0),
    word: "ELEPHANT",
    marks: "+++-++++",
    halfway: [2.0, 4.0, -10.0, 10.0, -8.0, -10.0, 22.0, -20.0],
    end: -30.0,
  },
  Opening {
    title: "Village Green",
    goals: (40.0, 6.0),
    word: "PUMPKIN",
    marks: "++-+++-",
    halfway: [-1.2, -4.5, 4.5, -1.2, -12.5, -4.5, 15.8],
    end: 12.0,
  },
  Opening {
    title: "Seaside",
    goals: (48.0, 6.0),
    word: "OCTOPUS",
    marks: "++-++++",
    halfway: [2.1, 1.3, -10.9, 9.6, -2.1, -8.8, 18.8],
    end: -8.8,
  },
  Opening {
    title: "Autumn Orchard",
    goals: (54.0, 6.0),
    word: "HARVEST",
    marks: "++-++-+",
    halfway: [-1.6, -4.8, 7.7, -5.7, -12.2, 15.1, -1.6],
    end: -18.5,
  },
  Opening {
    title: "Riverbank",
    goals: (60.0, 6.0),
    word: "UPSTAIRS",
    marks: "++++++++",
    halfway: [1.0, 4.6, -3.1, -13.5, -10.2, 12.1, 22.7, -3.1],
    end: -20.2,
  },
  Opening {
    title: "Snowy Hill",
    goals: (62.0, 7.0),
    word: "ARMCHAIR",
    marks: "+-++-++-",
    halfway: [0.9, 4.8, -0.9, -12.1, -17.8, -10.4, 12.1, 27.3],
    end: 22.8,
  },
  Opening {
    title: "Midnight Oak",
    goals: (66.0, 8.0),
    word: "EIGHTHS",
    marks: "++-++++",
    halfway: [0.6, 5.2, 10.5, 5.9, -7.2, -21.0, -27.5],
    end: -26.5,
  },
]

// Goes to the opening's playground, and waits until she has performed its word.
pub fn perform(tab: BrowserTab, opening: Opening) {
  tab.set_frame_rate(2)
  choose(tab, opening.title)
  enter(tab, opening.word)
  wait_beats(opening.word.size + 2)
}
