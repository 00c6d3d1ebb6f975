import ./course { start }
import ./playgrounds { Place }
import ./ride { ride_of }

fn after(place: Place, queued: [Text]) -> Ride {
  ride_of(playgrounds.at(place).course, queued) else panic("a word was refused")
}

fn signs(ride: Ride, count: Int) -> Text {
  guide(ride.course, ride.end(), count).map(beat => Text(words.sign_of(beat.lean))).join("")
}

test "the guide keeps time up to the branch, and then goes against it until she can step off" {
  expect signs(after(:garden, []), 30) == "><><><" + "<><><"
  expect signs(after(:garden, ["CAT"]), 4) == "<><<"
  expect signs(after(:garden, ["BANANA", "ANIMAL"]), 30) == ""
}

test "the guide for a longer swing has longer runs" {
  expect signs(after(:green, ["MOON"]), 4) == "><<>"
  expect signs(after(:midnight, ["QUEUEING"]), 8).contains("<<<<")
}

test "following the guide finishes every playground, and never goes too high" (place: Place) {
  course = playgrounds.at(place).course
  beats = guide(course, start, 80)
  expect course.can_step_off(end_of(beats, start))
  expect beats.all(beat => beat.after.motion.height() <= highest)
}

test "a draft is described by what it would do after the words that are queued" {
  expect describe(after(:garden, []), "MOON", "apple") == "2 of 4 would help. Ends at 0°."
  expect describe(after(:garden, []), "ANIMAL", "apple")
    == "6 of 6 would help. Ends at 36°, but has yet to swing out to the apple."
  expect describe(after(:garden, ["CAT"]), "<><<", "apple")
    == "4 of 4 would help. Reaches the apple. Ends at 30°."
  expect describe(after(:garden, ["BANANA"]), "ORIGAMI", "apple")
    == "6 of 7 would help. Steps off at 6°."
  expect describe(after(:garden, ["BANANA", "TOMATO"]), "LEMON", "apple")
    == "That's too high for her."
}

test "the forecast for a word is what happens when it's queued" (place: Place, pick: u16) {
  var ride = after(place, ["OCEAN"])
  word = words.all[Int(pick) % words.all.size]
  expected = beats_of(ride, word)
  ride.add(word) catch _ { return }
  expect ride.turns[1].beats == expected
}
