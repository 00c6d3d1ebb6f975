test "only a shorter ride that finishes replaces the best" {
  var progress = Progress {}
  progress.record(:garden, ["BANANA"])
  expect progress.fewest(:garden) is none
  progress.record(:garden, ["MOON", "BANANA", "ANIMAL"])
  expect progress.fewest(:garden) == 3
  progress.record(:garden, ["BANANA", "ANIMAL"])
  progress.record(:garden, ["CAT", "EMU", "OWL", "MOON", "APE"])
  expect progress.fewest(:garden) == 2 and progress.fewest(:school) is none
}

test "a saved ride that doesn't finish is no score, and doesn't block a real one" {
  var progress = json.decode<Progress>(`{"best": {"garden": ["ZZZ"], "moon": []}}`)
  expect progress.fewest(:garden) is none
  progress.record(:garden, ["BANANA", "ANIMAL"])
  expect progress.fewest(:garden) == 2
}

expect [3, 4, 5, 6, 7].map(words => stars(words, 4)) == [3, 3, 2, 2, 1]

test "merged scores have each playground's better ride, of those that finish" {
  one = json.decode<Progress>(`{"best": {"garden": ["BANANA", "OPERA"], "school": ["ZZZ"]}}`)
  other = json.decode<Progress>(
    `{"best": {"garden": ["CAT", "EMU", "OPERA"], "school": ["CHIMPANZEE", "AQUARIUM"]}}`
  )
  for both in [one.merged(other), other.merged(one)] {
    expect Place.all[..3].map(place => both.fewest(place)) == [some(2), some(2), none]
  }
}
