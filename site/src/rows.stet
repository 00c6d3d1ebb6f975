// What a search of signs alone finds: a row for each rhythm, since its words all do the same.
import ./rhythm { Lean, lean_of, rhythm_of }
import ./words { starts_like }

// `shown` is the one of its words that's on show.
pub data Row { words: List<Text>, shown: Text }

pub fn Row.others(self) -> List<Text> { @words.filter(word => word != @shown) }

// The words that can be picked from a row, from top to bottom.
pub fn Row.on_offer(self, is_open: Bool) -> List<Text> {
  claim result.first() == @shown
  claim if is_open {
    every word in @words { result.has(word) }
  }

  if is_open { [@shown] + @others() } else { [@shown] }
}

// Ideas, and searches with a letter in them, have a row for every word.
pub fn alone(word: Text) -> Row { Row { words: [word], shown: word } }

// The list is in alphabetical order, and so each rhythm's words are too.
type Index { groups: Map<List<Lean>, List<Text>> }
  claim every word in words.all { @groups.has(rhythm_of(word)) }
  claim every rhythm, alike in @groups { alike.size > 0 and alike == listed_with(rhythm) }

fn Index.new() -> Index {
  Index { groups: words.all.group_by(word => rhythm_of(word)) }
}

const index = Index()

fn Index.rows(self, used: Set<Text>) -> List<Row> {
  claim have_own_rhythms(result)
  claim every row in result { is_whole(row, used) }
  claim every word in words.all {
    any row in result { row.words.has(word) }
  }

  @groups.map((_, alike) => row_of(alike, used))
}

fn row_of(alike: [Text], used: Set<Text>) -> Row {
  require alike.size > 0
  claim result.words == alike and alike.has(result.shown)
  claim shows_first_unused(result, used)

  Row { words: alike, shown: alike.first_where(word => not used.has(word)) else alike[0] }
}

pub fn is_all_signs(search: Str) -> Bool {
  claim result == (search.size > 0 and every sign in search.bytes { sign == '<' or sign == '>' })

  not search.is_empty() and search.bytes.all(sign => sign is '<' | '>')
}

// The rows that start with the signs. `used` has the words that have been queued.
pub fn fitting(signs: Str, used: Set<Text>) -> List<Row> {
  require is_all_signs(signs)
  claim have_own_rhythms(result)
  claim every row in result { is_whole(row, used) and starts_like(row.shown, signs) }
  claim every word in words.all {
    if starts_like(word, signs) {
      any row in result { row.words.has(word) }
    }
  }

  claim every at in 1..result.size {
    (one, next) = (result[at - 1].shown, result[at].shown)
    if one.size == next.size {
      one <= next
    } else {
      one.size == signs.size or (one.size > next.size and next.size != signs.size)
    }
  }

  rows = index.rows(used)
  prove every row in rows { stays_together(row, signs) } by { rows_stay_together(row, used, signs) }
  found = rows.filter(row => words.fits(row.shown, signs))
  prove have_own_rhythms(found)
  found.sorted_by(row => (row.shown.size != signs.size, -row.shown.size, row.shown[..]))
}

// The other rows that come close. What's too long to be a word has none.
pub fn near_fits(signs: Str, used: Set<Text>) -> List<Row> {
  require is_all_signs(signs)
  claim have_own_rhythms(result)
  claim every row in result { is_whole(row, used) and is_near(row.shown, signs) }
  claim every word in words.all {
    if is_near(word, signs) {
      any row in result { row.words.has(word) }
    }
  }

  claim every at in 1..result.size {
    (one, next) = (result[at - 1].shown, result[at].shown)
    lead = agreeing(one, signs)
      - disagreeing(one, signs)
      - (agreeing(next, signs) - disagreeing(next, signs))
    if lead != 0 {
      lead > 0
    } else if one.size != next.size {
      one.size > next.size
    } else {
      one <= next
    }
  }

  if words.is_overlong(signs) { return [] }
  rows = index.rows(used)
  prove every row in rows { stays_together(row, signs) } by { rows_stay_together(row, used, signs) }
  found = rows.filter(row => comes_close(row.shown, signs))
  prove have_own_rhythms(found)
  found.sorted_by(row => {
    (same, different) = compare(row.shown, signs)
    (different - same, -row.shown.size, row.shown[..])
  })
}

fn comes_close(word: Str, signs: Str) -> Bool {
  claim if signs.size <= 12 { result == is_near(word, signs) }

  (same, different) = compare(word, signs)
  same >= 4 and different <= 2 and not words.fits(word, signs)
}

// How many letters agree with the signs and how many don't, as far as the shorter goes.
fn compare(word: Str, signs: Str) -> (Int, Int) {
  claim result == (agreeing(word, signs), disagreeing(word, signs))

  compared = min(word.size, signs.size)
  var same = 0
  for at in 0..compared {
    if (lean_of(word[at]) == :back) == (signs[at] == '<') { same += 1 }
  }

  (same, compared - same)
}

// The rest is for the claims, and never runs.

spec fn listed_with(rhythm: [Lean]) -> [Text] {
  words.all.filter(word => rhythm_of(word) == rhythm)
}

// A row has just the listed words of one rhythm, in the list's order. It shows the first that's
// unused, or else the first.
spec fn is_whole(row: Row, used: Set<Text>) -> Bool {
  row.words.has(row.shown)
    and row.words == listed_with(rhythm_of(row.shown))
    and shows_first_unused(row, used)
}

spec fn shows_first_unused(row: Row, used: Set<Text>) -> Bool {
  any at in 0..row.words.size {
    row.shown == row.words[at]
      and if used.has(row.shown) {
        at == 0 and every word in row.words { used.has(word) }
      } else {
        every earlier in 0..at { used.has(row.words[earlier]) }
      }
  }
}

spec fn have_own_rhythms(rows: [Row]) -> Bool { rows.all_distinct(row => rhythm_of(row.shown)) }

spec fn agreeing(word: Str, signs: Str) -> Int {
  range_list(0, min(word.size, signs.size))
    .count(at => "AEIOU".bytes.has(word[at]) == (signs[at] == '<'))
}

spec fn disagreeing(word: Str, signs: Str) -> Int {
  min(word.size, signs.size) - agreeing(word, signs)
}

spec fn is_near(word: Str, signs: Str) -> Bool {
  signs.size <= 12
    and not starts_like(word, signs)
    and agreeing(word, signs) >= 4
    and disagreeing(word, signs) <= 2
}

// A search of signs can't tell two words of one rhythm apart.
proof fn signs_go_by_rhythm(one: Str, other: Str, signs: Str) {
  require is_all_signs(signs) and rhythm_of(one) == rhythm_of(other)
  claim starts_like(one, signs) == starts_like(other, signs)
  claim is_near(one, signs) == is_near(other, signs)
}

spec fn stays_together(row: Row, signs: Str) -> Bool {
  every word in row.words {
    starts_like(word, signs) == starts_like(row.shown, signs)
      and is_near(word, signs) == is_near(row.shown, signs)
  }
}

proof fn rows_stay_together(row: Row, used: Set<Text>, signs: Str) {
  require is_all_signs(signs) and is_whole(row, used)
  claim stays_together(row, signs)

  prove every word in row.words {
    starts_like(word, signs) == starts_like(row.shown, signs)
      and is_near(word, signs) == is_near(row.shown, signs)
  } by {
    signs_go_by_rhythm(word, row.shown, signs)
  }
}

// A word that starts like the signs, or is a near fit, is in exactly one row of the two parts.
pub proof fn no_word_is_lost(signs: Str, used: Set<Text>, word: Text) {
  require is_all_signs(signs) and words.all.has(word)
  claim fitting(signs, used).count(row => row.words.has(word))
    == if starts_like(word, signs) { 1 } else { 0 }
  claim near_fits(signs, used).count(row => row.words.has(word))
    == if is_near(word, signs) { 1 } else { 0 }

  if fitting(signs, used) returns rows {
    in_one_row_at_most(rows, used, word)
    prove every row in rows { stays_together(row, signs) } by {
      rows_stay_together(row, used, signs)
    }
  }

  if near_fits(signs, used) returns rows {
    in_one_row_at_most(rows, used, word)
    prove every row in rows { stays_together(row, signs) }
  }
}

proof fn in_one_row_at_most(rows: [Row], used: Set<Text>, word: Text) {
  require have_own_rhythms(rows) and every row in rows { is_whole(row, used) }
  claim rows.count(row => row.words.has(word)) <= 1

  if rows.size > 0 { in_one_row_at_most(rows[..rows.size - 1], used, word) }
}
