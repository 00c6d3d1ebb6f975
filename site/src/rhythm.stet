// How a word's spelling becomes the way that she leans.

pub type Lean = back | forward

// Words are in capitals. Y always counts as a consonant, so that a word's rhythm can be read off
// its spelling alone.
pub fn lean_of(letter: u8) -> Lean {
  claim (result == :back) == "AEIOU".bytes.has(letter)

  if letter is 'A' | 'E' | 'I' | 'O' | 'U' { :back } else { :forward }
}

pub fn rhythm_of(word: Str) -> List<Lean> {
  claim result.size == word.size
  claim every at in 0..word.size { result[at] == lean_of(word[at]) }

  word.bytes.map(lean_of)
}

expect rhythm_of("BANANA") == [:forward, :back, :forward, :back, :forward, :back]
expect rhythm_of("YOUTH") == [:forward, :back, :back, :forward, :forward]
expect rhythm_of("EIGHTY") == [:back, :back, :forward, :forward, :forward, :forward]
