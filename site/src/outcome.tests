import ./samples { after }

test "a word wins the prize by reaching the branch, and not by its height" {
  ride = after(:garden, [])
  expect outcome_of(ride, "BANANA") == :wins_prize(360)
  expect outcome_of(ride, "ANIMAL") == :swings_on(360)
}

test "a low word steps off only once she has the prize, which is won only once" {
  expect outcome_of(after(:garden, []), "MOON") == :swings_on(0)
  expect outcome_of(after(:garden, ["BANANA"]), "OPERA") == :steps_off(60)
  expect outcome_of(after(:garden, ["BANANA"]), "TOMATO") == :swings_on(720)
}

test "a word that both wins the prize and steps off says that it steps off" {
  ride = after(:garden, ["LEMON"])
  expect ride.end().aim == :climb and outcome_of(ride, "ENVELOPE") == :steps_off(60)
}

test "a used word is used, even if it would also be too high" {
  ride = after(:garden, ["BANANA", "TOMATO"])
  expect outcome_of(ride, "POTATO") == :too_high and outcome_of(ride, "TOMATO") == :used

  // BABOON ends low enough, but goes too high on the way.
  expect outcome_of(ride, "BABOON") == :too_high
}

test "once she has all her words, not even a used one has an outcome" {
  expect outcome_of(after(:garden, ["BANANA", "ANIMAL"]), each("CAT", "BANANA")) is none
}
