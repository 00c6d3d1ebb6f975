// What the list holds: the rows that the field's text finds, how many are shown, and which are
// open. word_list.stet draws it.
import ./field
import ./game
import ./rows { Row }
import ./words

const page_size = 60

var shown_count = page_size

// An open row is known by the word that it has on show.
var opened = List<Text>()

pub live used = game.current.words()
pub live is_by_rhythm = rows.is_all_signs(field.text)

pub live found: List<Row> = if @is_by_rhythm {
  rows.fitting(field.text, Set.of(@used))
} else if field.text.is_empty() {
  game.playground.ideas.map(rows.alone)
} else {
  words.matching(field.text).map(rows.alone)
}

pub live near: List<Row> = if @is_by_rhythm {
  rows.near_fits(field.text, Set.of(@used))
} else {
  []
}

pub live shown: List<Row> = (@found + @near).first_items(@shown_count)
pub live has_more = @found.size + @near.size > @shown.size

// The words that can be picked, from top to bottom.
pub live offered = @shown.flat_map(row => row.on_offer(is_open(row)))

// The list is put away when she steps off, and is a new one if it comes back.
task begin_again {
  restart on field.text, game.current, game.has_stepped_off

  @shown_count = page_size
  @opened = []
}

pub fn show_more() { @shown_count += page_size }

pub fn is_open(row: Row) -> Bool { @opened.has(row.shown) }

pub fn toggle(row: Row) {
  if @opened.find(row.shown) is some(at) { _ = @opened.remove(at) } else { @opened.push(row.shown) }
}
