// The field where the player types: what it holds, how a word leaves it for the queue, its history
// for Undo, and its caret and focus. finder.stet draws it.
import extra/undo
import ./game
import ./refusals { Refused }
import ./words

pub const id: HtmlName = "word"

pub var text = ""

// What it held before. The browser's own record goes wrong once the page has rewritten the field,
// as it does for each lower-case letter.
var edits = undo.History<Text>.new()

pub live is_overlong = words.is_overlong(@text)
pub live can_undo = @edits.can_undo()
pub live can_redo = @edits.can_redo()

// `typed` takes the place of all that the field holds. A space ends a word, so several can be typed
// or pasted in a row. If one is refused, it stays in the field, and the rest are dropped.
pub fn type_in(typed: Str) {
  // Pressing Space ends the whole word, even if the caret was in the middle of it. This goes by the
  // text, because a phone's keyboard doesn't say which key was pressed.
  if typed.size == @text.size + 1 and typed.replace(" ", "") == @text {
    submit()
    return
  }

  parts = typed.split(' ').list()
  for at, part in parts {
    @edits.change(edit @text, it => it = words.tidy(part))
    if at < parts.size - 1 { submit() }
  }
}

pub fn submit() {
  if @text.has('<') or @text.has('>') { fail Refused { reason: refusals.only_a_rhythm } }
  if not @text.is_empty() { queue(copy @text) }
}

// A word that's queued empties the field, even if it was picked from the list.
pub fn queue(word: Str) {
  game.queue(word) catch refusal { fail Refused { reason: refusals.explain(refusal, word) } }
  reset()
}

// Undo can't go back past this.
pub fn reset() {
  @text = ""
  @edits.clear()
}

pub fn undo_edit() {
  before = copy @text
  if @edits.undo(edit @text) { Window.place_caret(id, up_to_change(before, @text)) }
}

pub fn redo_edit() {
  before = copy @text
  if @edits.redo(edit @text) { Window.place_caret(id, up_to_change(before, @text)) }
}

// The start of `after`, as far as the end of the part that differs from `before`. That's where the
// caret goes.
fn up_to_change(before: Str, after: Str) -> Text {
  shorter = min(before.size, after.size)
  var start = 0, end = 0
  while start < shorter and before[start] == after[start] { start += 1 }
  while start + end < shorter and before[before.size - 1 - end] == after[after.size - 1 - end] {
    end += 1
  }

  after[..after.size - end]
}

pub fn focus() { Window.focus(id) }

// On a phone, focusing the field would bring up a keyboard over the swing.
pub fn offer_focus() {
  if not Window.matches_media("(pointer: coarse)") { focus() }
}
