// Which word is being tried out, what lets go of it, and what it would do.
//
// It's the word that the arrows are on, or else the one that the pointer or Tab is visiting.
// - The arrows let go on Escape, when the field loses the focus, and when a word is visited.
// - A visit ends when the word is left, on Up or Down, and when a row is opened or closed.
// - Both let go when the field's text or her ride changes, and when she steps off.
import browser
import widgets/combobox
import ./field
import ./forecast
import ./game
import ./listing
import ./moves
import ./rows { Row }
import ./signs { Signs, signs_after }

// The arrow keys go through the list while the focus stays in the field. Enter queues their word.
pub live arrows =
  combobox.choices(listing.offered, disabled: listing.used, on.pick: moves.make(:pick(value)))

pub live arrowed: Text? = if @arrows.active is some(at) and @arrows.is_open {
  listing.offered.get(at)
} else {
  none
}

// The word that the pointer or Tab has got to, until it's left.
var visited: Text? = none

// A word that has been used can't be tried out, since it can't be queued.
live word: Text? = if (@arrowed else @visited) is some(it) and not game.current.has_used(it) {
  it
} else {
  none
}

// What the sentence and the chart are about: that word, or else what's typed. What's too long to be
// a word gets no forecast and no signs.
pub live draft: Text = if game.current.is_finished() or field.is_overlong {
  ""
} else {
  @word else field.text
}

pub live draft_beats = forecast.beats_of(game.current, @draft)

pub live draft_signs: Signs? = if field.is_overlong {
  none
} else {
  signs_after(game.current, @draft)
}

task let_go_of_both {
  restart on field.text, game.current, game.has_stepped_off

  visit(none)
}

// Picking out a word makes a refusal go away, even if it was already picked out the other way.
task count_as_move {
  restart on @arrowed, @visited

  if @word is not none { moves.make(:try_out) }
}

// The arrows let go, so that Enter can't queue one word while the forecast is for another.
pub fn visit(next: Text?) {
  @visited = next
  let_go_of_arrowed()
}

// A word is left when the pointer goes out of the list or onto a row's button, or the focus moves
// on.
pub fn let_go_of_visited() { @visited = none }

pub fn let_go_of_arrowed() { @arrows.close() }

// The wheel has brought this element under the pointer. Outside the list, that leaves alone a word
// that the arrows or Tab have got to.
pub fn scroll_onto(element: Element) {
  if element.closest("#words") is not none {
    visit(element.closest("[role=option]")?.get_attribute("data-word"))
  } else if document.query_selector("[role=option]:focus") is none {
    let_go_of_visited()
  }
}

// Opening or closing a row shifts the words under the pointer.
pub fn toggle(row: Row) {
  let_go_of_visited()
  listing.toggle(row)
}

// Takes a key that was pressed in the field. Returns true if the list has used it.
pub fn press(key: KeyEvent) -> Bool {
  if key.key is "ArrowDown" | "ArrowUp" { let_go_of_visited() }
  if key.key == "Escape" { let_go_of_arrowed() }
  toggle_by_key(key) or @arrows.press(key)
}

// Right opens the row that the arrows are on, and Left closes it. Otherwise they move the caret.
fn toggle_by_key(key: KeyEvent) -> Bool {
  from = copy (@arrowed else return false)
  row = copy (listing.shown.first_where(it => it.others().size > 0 and it.words.has(from))
    else return false)
  is_open = listing.is_open(row)
  if key.key != (if is_open { "ArrowLeft" } else { "ArrowRight" }) { return false }

  if is_open { go_up_to_shown(row, from, key) }
  key.prevent_default()
  toggle(row)
  true
}

// The arrows would lose their place on a word that's hidden, so they go up to the row's own first.
// The combobox has no call that puts them on a word, and moves them only for a key. So it's sent an
// Up for each step, leaving out the used words, which it skips.
fn go_up_to_shown(row: Row, from: Text, key: KeyEvent) {
  steps = row.others().count(other => other <= from and not listing.used.has(other))
  for _ in 0..steps { _ = @arrows.press(KeyEvent { ..key, key: "ArrowUp" }) }
}
