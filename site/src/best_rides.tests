test "only a shorter ride that finishes replaces the best" {
  var rides = BestRides {}
  rides.record(:garden, ["BANANA"])
  expect rides.fewest(:garden) is none
  rides.record(:garden, ["MOON", "BANANA", "ANIMAL"])
  expect rides.fewest(:garden) == 3
  rides.record(:garden, ["BANANA", "ANIMAL"])
  rides.record(:garden, ["CAT", "EMU", "OWL", "MOON", "APE"])
  expect rides.fewest(:garden) == 2 and rides.fewest(:school) is none
}

test "a saved ride that doesn't finish is no score, and doesn't block a real one" {
  var rides = json.decode<BestRides>(`{"best": {"garden": ["ZZZ"], "moon": []}}`)
  expect rides.fewest(:garden) is none
  rides.record(:garden, ["BANANA", "ANIMAL"])
  expect rides.fewest(:garden) == 2
}

expect [3, 4, 5, 6, 7].map(words => stars(words, 4)) == [3, 3, 2, 2, 1]

test "merged scores have each playground's better ride, of those that finish" {
  one = json.decode<BestRides>(`{"best": {"garden": ["BANANA", "OPERA"], "school": ["ZZZ"]}}`)
  other = json.decode<BestRides>(
    `{"best": {"garden": ["CAT", "EMU", "OPERA"], "school": ["CHIMPANZEE", "AQUARIUM"]}}`
  )
  for both in [one.merged(other), other.merged(one)] {
    expect Place.all[..3].map(place => both.fewest(place)) == [some(2), some(2), none]
  }
}
