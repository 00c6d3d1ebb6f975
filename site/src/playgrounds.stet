// The eight playgrounds, in the order that they're meant to be played.
import ./course { Course }
import ./swing { Swing }

pub type Place = garden | school | green | seaside | orchard | river | hill | midnight

pub data Playground {
  place: Place,
  title: Text,
  // What hangs from the branch.
  prize: Text,
  advice: Text,
  course: Course,
  // These are offered before anything is typed. Not all of them are good ones.
  ideas: List<Text>,
  // One way to finish with nothing but the ideas. Its length is par.
  solution: List<Text>,
}

pub fn Playground.par(self) -> Int { @solution.size }

// The solution as far as the player has followed it, and one word more.
pub fn Playground.hint(self, queued: [Text]) -> List<Text> {
  claim 1 <= result.size <= @par() and result == @solution[..result.size]

  // Only its last word can be news to the player, and it is, unless they've queued them all.
  claim every at in 0..result.size - 1 { queued.get(at) == result[at] }
  claim result.size == @par() or queued.get(result.size - 1) != result[result.size - 1]

  var count = 1
  while count < @par() and queued.get(count - 1) == @solution[count - 1] { count += 1 }
  @solution[..count]
}

pub fn at(place: Place) -> Playground { all[Int(place)] }

pub fn Place.next(self) -> Place? { Place.all.get(Int(self) + 1) }

fn spaced(words: Str) -> List<Text> { words.words().list().map(word => Text(word)) }

const all: List<Playground> = [
  Playground {
    place: :garden,
    title: "Back Garden",
    prize: "apple",
    advice: "A short swing wants her to change sides on every beat. Try BANANA.",
    course: Course { swing: Swing(2.0, 30), branch: 360, step_off: 60 },
    ideas: spaced("BANANA MOON PUMPKIN TOMATO APPLE CAT ORIGAMI SPLASH LEMON ANIMAL EMU OPERA"),
    solution: spaced("BANANA ANIMAL"),
  },
  Playground {
    place: :school,
    title: "School Yard",
    prize: "kite",
    advice: "This one waltzes. A vowel on every third beat is FANTASTIC.",
    course: Course { swing: Swing(3.0, 40), branch: 400, step_off: 60 },
    ideas: spaced("FANTASTIC PENCIL BANANA INSECT BADMINTON ELEPHANT")
      + spaced("IMPORTANT PUMPKIN UMBRELLA SPAGHETTI BASKETBALL ADVENTURE"),
    solution: spaced("FANTASTIC SPAGHETTI IMPORTANT"),
  },
  Playground {
    place: :green,
    title: "Village Green",
    prize: "balloon",
    advice: "Longer ropes take longer to come back. Look for letters in pairs, as in MOONBEAM.",
    course: Course { swing: Swing(4.0, 40), branch: 400, step_off: 60 },
    ideas: spaced("MOONBEAM TOMATO AIRMAIL FOOTBALL GREEN RAINCOAT")
      + spaced("OUTDOORS TOADSTOOL EARTHEN FOUNTAIN PLAYGROUND OUTFIELD"),
    solution: spaced("MOONBEAM OUTDOORS GREEN PLAYGROUND"),
  },
  Playground {
    place: :seaside,
    title: "Seaside",
    prize: "sun hat",
    advice: "It's a shade too slow for BANANA. Slip in a spare letter on every fifth beat.",
    course: Course { swing: Swing(2.5, 30), branch: 480, step_off: 60 },
    ideas: spaced("LOLLIPOPS PELICAN SEAGULL CORAL WATERMELON OCTOPUS")
      + spaced("PARASOL EXERCISE LEMONADE CAROUSEL SANDCASTLE PERISCOPE"),
    solution: spaced("LOLLIPOPS OCTOPUS SEAGULL EXERCISE"),
  },
  Playground {
    place: :orchard,
    title: "Autumn Orchard",
    prize: "pear",
    advice: "It's somewhere between threes and pairs, so no word fits for long. Watch the wave.",
    course: Course { swing: Swing(3.5, 42), branch: 540, step_off: 60 },
    ideas: spaced("AFTERNOON ACORN BEETROOT WHEELBARROW MUSHROOM AUTUMN")
      + spaced("HARVEST SCARECROW GRASSHOPPER GREENHOUSE OUTLANDISH THUNDERSTORM"),
    solution: spaced("AFTERNOON HARVEST WHEELBARROW GREENHOUSE"),
  },
  Playground {
    place: :river,
    title: "Riverbank",
    prize: "feather",
    advice: "Two vowels, then three consonants. A run can carry on from one word into the next.",
    course: Course { swing: Swing(5.0, 50), branch: 600, step_off: 60 },
    ideas: spaced("HEARTBEAT OTTER TOOTHBRUSH STEAMBOAT UPSTAIRS SQUIGGLE")
      + spaced("RAINCLOUD EIGHTEEN SPRINGBOARD EASYGOING BREADCRUMB SOUTHBOUND"),
    solution: spaced("SPRINGBOARD STEAMBOAT OTTER EIGHTEEN SQUIGGLE"),
  },
  Playground {
    place: :hill,
    title: "Snowy Hill",
    prize: "mitten",
    advice: "Three of each. English is short of vowels, so be glad of anything SQUEAKY.",
    course: Course { swing: Swing(6.0, 65), branch: 620, step_off: 70 },
    ideas: spaced("BEAUTY SNOWDRIFT STRAIGHT IGLOO QUIETLY AIRSTREAM")
      + spaced("SQUEAKY EARTHBOUND FRIENDLY ARMCHAIR SIGHTSEEING OUTSTRETCH"),
    solution: spaced("QUIETLY EARTHBOUND IGLOO SIGHTSEEING BEAUTY"),
  },
  Playground {
    place: :midnight,
    title: "Midnight Oak",
    prize: "star",
    advice: "Four of each, on the longest ropes of all. It's time for the strangest words you know.",
    course: Course { swing: Swing(8.0, 85), branch: 660, step_off: 80 },
    ideas: spaced("QUEUEING STRENGTHS EERIE RHYTHM ARCHAEOLOGY DRAGONFLY")
      + spaced("EARTHQUAKE EIGHTHS SCREECHING QUAINTLY MYSTERIOUS STREETLIGHT"),
    solution: spaced("QUEUEING DRAGONFLY SCREECHING EERIE EARTHQUAKE MYSTERIOUS"),
  },
]
