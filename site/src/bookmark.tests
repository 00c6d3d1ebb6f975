import ./samples { garden }

test "a bookmark goes back to the start of the word that she's on" {
  var show = Performance(garden)
  for word in ["CAT", "MOON"] { show.add(word) }
  (left_at, back_at) = each((0, 0), (1799, 0), (1800, 1800), (4199, 1800), (4200, 4200))
  show.advance(left_at)
  back = Bookmark(show).resume(garden)
  expect back.ride == show.ride and back.elapsed_ms == back_at
}

test "a ride comes back as far as the first word that she'd refuse" {
  // These are unlisted, repeated and too high.
  words: List<Text> = ["BANANA", "TOMATO", each("BANANAS!", "BANANA", "LEMON"), "EMU"]
  back = Bookmark { words, words_done: 4 }.resume(garden)
  expect back.ride.words() == ["BANANA", "TOMATO"] and back.letters_done() == 12
}

test "a ride that finishes comes back with its last word to perform, whatever was saved" {
  back = Bookmark { words: ["BANANA", "ANIMAL", "CAT"], words_done: each(1, 2, 99) }.resume(garden)
  expect back.ride.words() == ["BANANA", "ANIMAL"] and back.letters_done() == 6
}
