// The built-in list, and how the player searches it.
import ./rhythm { Lean, lean_of }

const source: Str = embed "words.txt"

pub const all: List<Text> = source.words().list().map(word => Text(word))
const longest = 12

// The field holds more than any word, so that one that's too long can be seen and mended.
const longest_search = 24

pub fn is_listed(word: Str) -> Bool { all.has(word) }

fn are_capitals(list: [Text]) -> Bool {
  list.all(word => word.size > 0 and word.bytes.all(letter => letter is 'A'..='Z'))
}

pub proof fn listed_words_are_capitals(word: Str) {
  require is_listed(word)
  claim word.size > 0
  claim every at in 0..word.size { word[at] is 'A'..='Z' }

  // The list is a constant, so the prover can just run this.
  prove are_capitals(all)
}

fn are_short(list: [Text]) -> Bool { list.all(word => word.size <= longest) }

pub proof fn no_listed_word_is_longer(word: Str) {
  require is_listed(word)
  claim word.size <= 12

  prove are_short(all)
}

// A search is the start of a word, in which these signs stand for any vowel and any consonant. She
// faces right, so they point the way that she leans.
pub table sign_of(lean: Lean) -> Str {
  :back    => "<"
  :forward => ">"
}

// What a typed byte is in a search, if anything. A comma and a full stop share their keys with the
// signs.
fn meaning_of(key: u8) -> u8? {
  match key {
    'A'..='Z' => key
    'a'..='z' => key - 'a' + 'A'
    '<' | ',' => '<'
    '>' | '.' => '>'
    else => none
  }
}

// Makes a search of whatever was typed.
pub fn tidy(typed: Str) -> Text {
  // Whatever is cut short is still too long to be a word, so it can't pass for one.
  spec kept = typed.bytes.count(letter => letter is 'A'..='Z' | 'a'..='z' | '<' | '>' | ',' | '.')
  claim result.size == kept or longest < result.size < kept

  var search = ""
  for key in typed.bytes {
    if meaning_of(key) is some(letter) and search.size < longest_search { search.push(letter) }
  }

  search
}

pub fn is_overlong(search: Str) -> Bool {
  claim result == (search.size > 12)

  search.size > longest
}

pub fn rhythm_sought(search: Str) -> List<Lean> {
  claim result.size == search.size
  claim every at in 0..search.size { (result[at] == :back) == "AEIOU<".bytes.has(search[at]) }

  search.bytes.map(letter => if letter == '<' { Lean.back } else { lean_of(letter) })
}

// A sign that's copied from the chart means the lean that it was written for.
pub proof fn signs_read_back(lean: Lean) { claim rhythm_sought(sign_of(lean)) == [lean] }

fn stands_for(sought: u8, letter: u8) -> Bool {
  match sought {
    '<' => lean_of(letter) == :back
    '>' => lean_of(letter) == :forward
    else => letter == sought
  }
}

pub fn fits(word: Str, search: Str) -> Bool {
  word.size >= search.size and search.size.all_below(at => stands_for(search[at], word[at]))
}

pub spec fn starts_like(word: Str, search: Str) -> Bool {
  word.size >= search.size and every at in 0..search.size {
    is_vowel = "AEIOU".bytes.has(word[at])
    if search[at] == '<' {
      is_vowel
    } else if search[at] == '>' {
      not is_vowel
    } else {
      word[at] == search[at]
    }
  }
}

// The shortest words come first, so a word that's typed in full is always at the top.
pub fn matching(search: Str) -> List<Text> {
  claim every word in result { all.has(word) and starts_like(word, search) }
  claim every word in all {
    if starts_like(word, search) { result.has(word) }
  }

  claim every at in 1..result.size { result[at - 1].size <= result[at].size }

  all.filter(word => fits(word, search)).sorted_by(word => word.size)
}
