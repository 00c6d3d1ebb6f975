import ./samples { garden }

test "each letter takes 600 ms, and she steps off when the last is over" {
  var show = Performance(garden)
  show.add("BANANA")
  show.add("ANIMAL")
  show.advance(599)
  expect show.letters_done() == 0
  show.advance(1)
  expect show.letters_done() == 1
  show.advance(6599)
  expect show.is_playing() and not show.has_stepped_off()
  show.advance(1)
  expect show.letters_done() == 12 and show.has_stepped_off()
}

test "time spent waiting for a word isn't counted" {
  var show = Performance(garden)
  show.advance(5000)
  show.add("CAT")
  expect show.letters_done() == 0
  show.advance(60_000)
  show.add("ANIMAL")
  expect show.letters_done() == 3 and show.is_playing()
}

test "taking back a word rewinds her only if she had started it" {
  var show = Performance(garden)
  for word in ["CAT", "MOON", "OWL"] { show.add(word) }
  show.advance(2000)
  show.keep_first(2)
  expect show.elapsed_ms == 2000 and show.ride.words() == ["CAT", "MOON"]
  show.keep_first(1)
  expect show.elapsed_ms == 1800 and not show.is_playing() and show.ride.words() == ["CAT"]
}

test "removing a word rewinds her only if she had started it" {
  (before, after) = each((0, 0), (1799, 1799), (1800, 1800), (1801, 1800), (6000, 1800))
  var show = Performance(garden)
  for word in ["CAT", "MOON", "OWL"] { show.add(word) }
  show.advance(before)
  show.remove(1)
  expect show.elapsed_ms == after and show.ride.words() == ["CAT", "OWL"] and show.is_playing()
  show.remove(0)
  expect show.elapsed_ms == 0 and show.now()?.letter == "O"
}

test "the picture is given the letter that she's on, and the angle partway through it" {
  var show = Performance(garden)
  expect show.now() is none and show.degrees() == 0.0
  show.add("CAT")
  show.add("EMU")
  show.advance(1800)
  expect show.now()?.letter == "E" and show.degrees().is_near(-18.0, 0.01)

  // Halfway through a beat, this swing is passing its resting angle.
  show.advance(300)
  expect show.now()?.fraction == 0.5 and show.degrees().is_near(3.0, 0.01)
  show.advance(9000)
  expect show.now()?.letter == "U" and show.degrees().is_near(36.0, 0.01)
}
