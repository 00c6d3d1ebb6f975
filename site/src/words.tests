import codec
import sha256
import ./rhythm { rhythm_of }

test "the list is in order, has no word twice, and has only words that can be typed" {
  for at in 1..all.size { expect all[at - 1] < all[at] }
  for word in all {
    expect word.bytes.all(letter => letter is 'A'..='Z')
    expect tidy(word.lower_ascii()) == word
  }
}

// Taking a word out voids every saved ride that has it. Adding one is safe, so if that's all that
// you've done, put the new count and hash here.
test "the list still has every word that a saved ride may have used" {
  expect all.size == 3214
  expect codec.hex(sha256.sha256(all.join(" ")))
    == "39e25058487162cf3c29791bce29244fad81677a835f41ce4c7ac09837bea741"
}

expect is_listed("BANANA") and not is_listed("BANAN") and not is_listed("")

test "typing is tidied into capitals and signs" {
  expect tidy(" moon-Beam 2!") == "MOONBEAM"
  expect tidy("r,,.><") == "R<<>><"
  expect tidy("é🙂") == ""
  expect tidy("abcdefghijklmnopqrstuvwxyz") == "ABCDEFGHIJKLMNOPQRSTUVWX"
}

test "a search finds the words that start with it, shortest first" {
  expect matching("PUMP") == ["PUMP", "PUMPING", "PUMPKIN", "PUMPKINS"]
  expect matching("ZZ").is_empty()
}

test "signs find words by their rhythm" {
  expect matching("><<<<<") == ["QUEUEING"]
  expect matching("M<<>><<>") == ["MEATLOAF", "MOONBEAM", "MOUNTAIN", "MOUNTAINS", "MOUNTAINEER"]
}

test "whatever is found begins with the rhythm that was sought" (leans: [Lean; 5]) {
  search = leans.map(sign_of).join("")
  expect rhythm_sought(search) == leans.list()
  expect matching(search).sorted()
    == all.filter(word => word.size >= 5 and rhythm_of(word)[..5] == leans[..])
}

test "tidying keeps the first 24 letters and signs, in order" (keys: List<u8>) {
  (pressed, meant) = ("aEzQ<>,.", "AEZQ<><>")
  var typed = "", expected = ""
  for key in keys {
    at = Int(key) % pressed.size
    typed.add("{pressed[at..at + 1]}{if key > 127 { "-é" } else { "" }}")
    expected.add(meant[at..at + 1])
  }

  expect tidy(typed) == expected.first_bytes(24)
}
