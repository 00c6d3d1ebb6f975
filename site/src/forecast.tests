import ./playgrounds { Place }
import ./samples { after }

test "a draft is described by what it would do after the words that are queued" {
  expect describe(after(:garden, []), "MOON", "apple") == "2 of 4 would help. Ends at 0°."
  expect describe(after(:garden, []), "ANIMAL", "apple")
    == "6 of 6 would help. Ends at 36°, but has yet to swing out to the apple."
  expect describe(after(:garden, ["CAT"]), "<><<", "apple")
    == "4 of 4 would help. Reaches the apple. Ends at 30°."
  expect describe(after(:garden, ["BANANA"]), "ORIGAMI", "apple")
    == "6 of 7 would help. Steps off at 6°."
  expect describe(after(:garden, ["BANANA", "TOMATO"]), "LEMON", "apple")
    == "That's too high for her."
}

test "the forecast for a word is what happens when it's queued" (place: Place, pick: u16) {
  var ride = after(place, ["OCEAN"])
  word = words.all[Int(pick) % words.all.size]
  expected = beats_of(ride, word)
  ride.add(word) catch _ { return }
  expect ride.turns[1].beats == expected
}
