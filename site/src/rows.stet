// What a search of signs alone finds: a row for each rhythm, since its words all do the same.
import ./rhythm { Lean, rhythm_of }
import ./words

// `shown` is the one of its words that's on show.
pub data Row { words: List<Text>, shown: Text }

pub fn Row.others(self) -> List<Text> { @words.filter(word => word != @shown) }

// The words that can be picked from a row, from top to bottom.
pub fn Row.on_offer(self, is_open: Bool) -> List<Text> {
  if is_open { [@shown] + @others() } else { [@shown] }
}

// Ideas, and searches with a letter in them, have a row for every word.
pub fn alone(word: Text) -> Row { Row { words: [word], shown: word } }

// The list is in alphabetical order, and so each rhythm's words are too.
const by_rhythm: Map<List<Lean>, List<Text>> = words.all.group_by(word => rhythm_of(word))

pub fn is_all_signs(search: Str) -> Bool {
  not search.is_empty() and search.bytes.all(sign => sign is '<' | '>')
}

// The rows that start with the signs. `used` has the words that have been queued.
pub fn fitting(signs: Str, used: Set<Text>) -> List<Row> {
  sought = words.rhythm_sought(signs)
  var rows = List<Row>()
  for rhythm, alike in by_rhythm {
    if rhythm.starts_with(sought) { rows.push(row_of(alike, used)) }
  }

  rows.sorted_by(row => (row.shown.size != signs.size, -row.shown.size, row.shown[..]))
}

// The other rows that come close. What's too long to be a word has none.
pub fn near_fits(signs: Str, used: Set<Text>) -> List<Row> {
  if words.is_overlong(signs) { return [] }
  sought = words.rhythm_sought(signs)
  var rows = List<Row>()
  for rhythm, alike in by_rhythm {
    (agreeing, disagreeing) = compare(rhythm, sought)
    if not rhythm.starts_with(sought) and agreeing >= 4 and disagreeing <= 2 {
      rows.push(row_of(alike, used))
    }
  }

  rows.sorted_by(row => {
    (agreeing, disagreeing) = compare(rhythm_of(row.shown), sought)
    (disagreeing - agreeing, -row.shown.size, row.shown[..])
  })
}

// How many leans agree and how many don't, as far as the shorter goes.
fn compare(rhythm: [Lean], sought: [Lean]) -> (Int, Int) {
  compared = min(rhythm.size, sought.size)
  var agreeing = 0
  for at in 0..compared {
    if rhythm[at] == sought[at] { agreeing += 1 }
  }

  (agreeing, compared - agreeing)
}

fn row_of(alike: [Text], used: Set<Text>) -> Row {
  Row { words: alike, shown: alike.first_where(word => not used.has(word)) else alike[0] }
}
