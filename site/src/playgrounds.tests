import ./ride { ride_of }
import ./words

test "every playground can be finished in par with its own ideas" (place: Place) {
  playground = at(place)
  expect playground.place == place
  expect playground.ideas.all(words.is_listed)
  expect Set.of(playground.ideas).size == 12
  expect playground.solution.all(word => playground.ideas.has(word))
  expect ride_of(playground.course, playground.solution)?.is_finished() == true
}

fn finishes(place: Place, queued: Str) -> Bool {
  ride_of(at(place).course, spaced(queued))?.is_finished() == true
}

test "words from the rest of the list can beat par in every playground after the first" {
  for (place, queued) in [
    (Place.school, "CHIMPANZEE AQUARIUM"),
    (Place.green, "SWEETHEART SOMERSAULT AEROBICS"),
    (Place.seaside, "HOUSEKEEPER STREAMLINE ANALOGUE"),
    (Place.orchard, "MOUNTAINEER HONEYSUCKLE AQUARIUM"),
    (Place.river, "ALTHOUGH LOUDSPEAKER SCHOOLBOOK SQUEAKS"),
    (Place.hill, "HEARTSTRINGS BREADFRUIT SIGHTSEEING BEAUTY"),
    (Place.midnight, "ARCHAEOLOGY BLUEBERRY QUESTIONING QUEUEING ADIEU"),
  ] {
    expect finishes(place, queued) and spaced(queued).size < at(place).par()
  }
}

test "a word that the advice recommends helps on every beat" {
  for (place, word) in [
    (Place.garden, "BANANA"),
    (Place.school, "FANTASTIC"),
    (Place.green, "MOONBEAM"),
    (Place.hill, "SQUEAKY"),
  ] {
    expect at(place).advice.contains(word)
    ride = ride_of(at(place).course, [word]) else panic("{word} was refused")
    expect ride.beats().all(beat => beat.mark == :helps)
  }
}

expect Place.garden.next() == :school and Place.midnight.next() is none

test "a hint goes one word past where the player left the solution" {
  school = at(:school)
  expect school.hint([]) == ["FANTASTIC"] and school.hint(["PENCIL", "SPAGHETTI"]) == ["FANTASTIC"]
  expect school.hint(["FANTASTIC", "PENCIL"]) == ["FANTASTIC", "SPAGHETTI"]
  expect school.hint(school.solution) == school.solution
}
