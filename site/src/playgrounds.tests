import ./ride { ride_of }
import ./samples { after }
import ./words

test "every playground can be finished in par with its own ideas" (place: Place) {
  playground = at(place)
  expect playground.place == place
  expect playground.ideas.all(words.is_listed)
  expect Set.of(playground.ideas).size == 12
  expect playground.solution.all(word => playground.ideas.has(word))
  expect ride_of(playground.course, playground.solution)?.is_finished() == true
}

fn finishes(place: Place, queued: Str) -> Bool {
  ride_of(at(place).course, spaced(queued))?.is_finished() == true
}

test "words from the rest of the list can beat par in every playground after the first" {
  for (place, queued) in [
    (Place.school, "CHIMPANZEE AQUARIUM"),
    (Place.green, "SWEETHEART SOMERSAULT AEROBICS"),
    (Place.seaside, "HOUSEKEEPER STREAMLINE ANALOGUE"),
    (Place.orchard, "MOUNTAINEER HONEYSUCKLE AQUARIUM"),
    (Place.river, "ALTHOUGH LOUDSPEAKER SCHOOLBOOK SQUEAKS"),
    (Place.hill, "HEARTSTRINGS BREADFRUIT SIGHTSEEING BEAUTY"),
    (Place.midnight, "ARCHAEOLOGY BLUEBERRY QUESTIONING QUEUEING ADIEU"),
  ] {
    expect finishes(place, queued) and spaced(queued).size < at(place).par()
  }
}

test "a word that the advice recommends helps on every beat" {
  for (place, word) in [
    (Place.garden, "BANANA"),
    (Place.school, "FANTASTIC"),
    (Place.green, "MOONBEAM"),
    (Place.hill, "SQUEAKY"),
  ] {
    expect at(place).advice.contains(word)
    expect after(place, [word]).beats().all(beat => beat.mark == :helps)
  }
}

expect Place.garden.next() == :school and Place.midnight.next() is none

test "a hint goes one word past where the player left the solution" {
  school = at(:school)
  expect school.hint([]) == ["FANTASTIC"] and school.hint(["PENCIL", "SPAGHETTI"]) == ["FANTASTIC"]
  expect school.hint(["FANTASTIC", "PENCIL"]) == ["FANTASTIC", "SPAGHETTI"]
  expect school.hint(school.solution) == school.solution
}

// A best ride is saved as its words, and is only believed while they still finish. So a change to
// one of these can take away a player's stars, or hand out new ones.
test "each playground keeps the swing, the goals and the par that saved rides were made for" {
  expect all.map(playground => (playground.place.name, playground.course, playground.par())) == [
    ("garden", Course { swing: Swing(2.0, 30), branch: 360, step_off: 60 }, 2),
    ("school", Course { swing: Swing(3.0, 40), branch: 400, step_off: 60 }, 3),
    ("green", Course { swing: Swing(4.0, 40), branch: 400, step_off: 60 }, 4),
    ("seaside", Course { swing: Swing(2.5, 30), branch: 480, step_off: 60 }, 4),
    ("orchard", Course { swing: Swing(3.5, 42), branch: 540, step_off: 60 }, 4),
    ("river", Course { swing: Swing(5.0, 50), branch: 600, step_off: 60 }, 5),
    ("hill", Course { swing: Swing(6.0, 65), branch: 620, step_off: 70 }, 5),
    ("midnight", Course { swing: Swing(8.0, 85), branch: 660, step_off: 80 }, 6),
  ]
}

test "she accepts a word that passes 90° only in the middle of a beat" {
  seaside = at(:seaside).course
  ride = after(:seaside, spaced("IDEOLOGUE KALEIDOSCOPE ABILITY"))
  expect ride.beats().any(beat => seaside.swing.reach_during(beat.before.motion, beat.lean) > 910)
}

test "a gain that's too small to show hinders" {
  last = after(:orchard, ["EVERYWHERE"]).beats()[9]
  expect last.before.motion.height() == 153 and last.after.motion.height() == 153
  expect last.mark == :hinders
}
