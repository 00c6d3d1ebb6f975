import ./samples { garden, ride_on }
import ./swing { Swing }

test "BANANA and then ANIMAL finish the ride, and she takes no more" {
  expect not ride_on(garden, []).is_finished() and not ride_on(garden, ["BANANA"]).is_finished()
  var ride = ride_on(garden, ["BANANA", "ANIMAL"])
  expect ride.is_finished() and ride.beats().size == 12
  expect ride.add("CAT") fails Refusal.finished
}

test "she steps off only at the end of a word" {
  // This passes through stillness at its sixth letter, and is back up to 18° by its last.
  ride = ride_on(garden, ["BANANA", "EVAPORATE"])
  expect ride.beats()[11].after.motion.height() == 0
  expect ride.end().motion.height() == 180 and not ride.is_finished()
}

test "she finishes on the word that reaches the branch, if that word also slows her enough" {
  // CAT leaves her at 18°, OTTER touches 24° on its first letter, and its last leaves her at 12°.
  low_branch = Course { ..garden, branch: 240, step_off: 120 }
  expect ride_of(low_branch, ["CAT", "OTTER"])?.is_finished() == true
  expect ride_of(Course { ..low_branch, step_off: 119 }, ["CAT", "OTTER"])?.is_finished() == false
}

test "a word has to be in the list, and can't be repeated" {
  var ride = ride_on(garden, ["BANANA", "MOON"])
  expect ride.add("BANANAN") fails Refusal.unlisted
  expect ride.add("") fails Refusal.unlisted
  expect ride.add("BANANA") fails Refusal.repeated
  expect ride.words() == ["BANANA", "MOON"]
}

test "she goes as high as level, and no higher" {
  expect ride_on(garden, ["BANANA", "TOMATO", "CAT"]).end().motion.height() == 900
  expect ride_on(garden, ["BANANA", "TOMATO"]).refusal("CAKE") == :too_high

  // This would end low enough, but it goes too high on the way.
  expect ride_on(garden, ["BANANA", "TOMATO"]).refusal("BABOON") == :too_high
}

test "a word that's taken back can be used again, and leaves no trace" {
  var ride = ride_on(garden, ["MOON", "BANANA", "ANIMAL"])
  ride.keep_first(1)
  expect ride == ride_on(garden, ["MOON"])
  ride.add("BANANA")
  expect ride == ride_on(garden, ["MOON", "BANANA"])
}

test "a word that's removed leaves no trace on the later ones, and can be used again" {
  var ride = ride_on(garden, ["BANANA", "CAT", "TOMATO"])
  ride.remove(1)
  expect ride == ride_on(garden, ["BANANA", "TOMATO"]) and ride.end().motion.height() == 720
  ride.add("CAT")
  expect ride.words() == ["BANANA", "TOMATO", "CAT"]
}

test "a word stays if a later one would then be too high, even partway through" {
  later = each("LEMON", "BABOON")
  var ride = ride_on(garden, ["BANANA", "CAT", "TOMATO", later])
  expect ride.remove(1) fails Obstacle.too_high(word) and word == later
  expect ride == ride_on(garden, ["BANANA", "CAT", "TOMATO", later])
}

test "a word stays if she'd then step off with words to come, but not if it's after the last" {
  var ride = ride_on(garden, ["BANANA", "CAT", "ANIMAL", "MOON"])
  expect ride.remove(1) fails Obstacle.steps_off_after("ANIMAL")
  expect ride == ride_on(garden, ["BANANA", "CAT", "ANIMAL", "MOON"])
  ride.remove(3)
  ride.remove(1)
  expect ride.words() == ["BANANA", "ANIMAL"] and ride.is_finished()
}

test "the gaps between words make no difference to the swing" (picks: List<u16>) {
  var ride = Ride(Course { ..garden, swing: Swing(3.5, 20) })
  for pick in picks {
    ride.add(words.all[Int(pick) % words.all.size]) catch _ { continue }
  }

  expect ride.beats() == ride.course.perform(start, ride.words().join(""))
}
