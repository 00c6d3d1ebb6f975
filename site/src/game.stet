// The state of the game, and everything that the player can do to it.
import extra/undo
import widgets/toasts
import ./course { Position, start }
import ./forecast { Guidance }
import ./performance { Performance, beat_ms }
import ./playgrounds { Place }
import ./ride { Obstacle, Refusal, highest }
import ./saving
import ./scorebook
import ./swing { degrees }
import ./words

pub var place = opening_place()
pub var show = saving.load_ride(@place)

// The rides that were left in other playgrounds, to come back to.
var parked = Map<Place, Performance>()

// What's in the field.
pub var search = ""

// What it held before, for Undo. The browser's own record goes wrong once the page has rewritten
// the field, as it does for each lower-case letter.
var edits = undo.History<Text>.new()

// The word in the list that the pointer or the arrow keys are on.
var browsed: Text? = none

// Why the last word was refused, until the player does something else.
pub var notice = ""

// Whether the last change of words was saved, so that a run of failures gets just one warning.
var was_saved = true

pub live playground = playgrounds.at(@place)

// The goals and the picture go by the playground, and the swing by the ride, so they have to agree.
tested claim @show.ride.course == @playground.course

// These change far less often than `show`, which changes on every frame.
pub live current = @show.ride
pub live beats = @current.beats()
pub live letters_done = @show.letters_done()
pub live is_playing = @show.is_playing()
pub live has_stepped_off = @show.has_stepped_off()

// Where the letters that she has finished have left her.
pub live position: Position = if @letters_done == 0 {
  start
} else {
  @beats[@letters_done - 1].after
}

pub live is_overlong = words.is_overlong(@search)

// The word that's being tried out, and what it would do. What's too long to be a word gets no
// forecast and no signs.
pub live draft: Text = if @current.is_finished() or @is_overlong {
  ""
} else {
  @browsed else @search
}

pub live draft_beats = forecast.beats_of(@current, @draft)
pub live guidance: Guidance? = if @is_overlong { none } else { forecast.guidance(@current, @draft) }

task keep_time {
  run while @is_playing

  var last_frame = await next_frame_ms()
  loop {
    now = await next_frame_ms()
    words_done = @show.words_done()

    // A hidden tab gets no frames. Counting a long gap as one beat means that no letter is skipped.
    @show.advance(min(now - last_frame, beat_ms).to_size_clamped())
    last_frame = now
    if @show.words_done() != words_done { finish_word() }
  }
}

fn finish_word() {
  // A ride whose score couldn't be saved is kept, so that it can score after a reload.
  if @show.has_stepped_off() and not scorebook.record(@place, @current.words()) { return }
  saving.save_progress(@place, @show)
}

// The playground that was last on show, if it has words waiting, or else the first that hasn't been
// finished.
fn opening_place() -> Place {
  if saving.load_place() is some(last) and not saving.load_ride(last).ride.turns.is_empty() {
    return last
  }

  Place.all.first_where(other => scorebook.scores[Int(other)] is none) else Place.garden
}

pub fn go_to(next: Place) {
  @parked[@place] = @show
  @place = next
  @show = @parked.get(next) else saving.load_ride(next)
  reset_field()
  @notice = ""
  saving.save_place(next)
}

pub fn watch_again() { @show.rewind() }

fn next_frame_ms() -> Int { (await Window.next_frame()).to_int_clamped() }

// A space ends a word, so several can be typed or pasted in a row.
pub fn type_text(text: Str) {
  @notice = ""

  // Pressing Space ends the whole word, even if the caret was in the middle of it. This goes by the
  // text, because a phone's keyboard doesn't say which key was pressed.
  if text.size == @search.size + 1 and text.replace(" ", "") == @search {
    submit()
    return
  }

  parts = text.split(' ').list()
  for at, part in parts {
    @edits.change(edit @search, it => it = words.tidy(part))
    if at < parts.size - 1 { submit() }
    if not @notice.is_empty() { return }
  }
}

pub type Retrace = undo | redo

// Returns false if there's no step to take that way.
pub fn retrace(way: Retrace) -> Bool {
  has_moved = if way == :undo { @edits.undo(edit @search) } else { @edits.redo(edit @search) }
  if has_moved { @notice = "" }
  has_moved
}

fn reset_field() {
  @search = ""
  @edits.clear()
}

// A word that has been used can't be tried out, since it can't be queued.
pub fn try_out(word: Text?) {
  @browsed = if word is some(it) and not @current.has_used(it) { word } else { none }
  if @browsed is not none { @notice = "" }
}

pub fn submit() {
  if @search.has('<') or @search.has('>') {
    @notice = "That's a rhythm. Pick a word below that has it."
  } else if not @search.is_empty() {
    queue(copy @search)
  }
}

pub fn queue(word: Str) {
  @show.add(word) catch refusal {
    @notice = explain(refusal, word)
    return
  }

  reset_field()
  @notice = ""
  save_words()
}

pub fn explain(refusal: Refusal, word: Str) -> Text {
  match refusal {
    :finished => "She has all the words she needs."
    :unlisted => "{word} isn't in her list."
    :repeated => "{word} has been used, and words can't be repeated."
    :too_high => "{word} would take her past {degrees(highest)}, and the ropes would go slack."
  }
}

pub fn take_back() { keep_first((@current.turns.size - 1).to_size_clamped()) }

pub fn start_over() {
  keep_first(0)
  reset_field()
}

fn keep_first(count: Size) {
  @notice = ""

  // Backspace with nothing to take back is no change, so it mustn't wipe out another window's
  // words.
  if count >= @current.turns.size { return }
  @show.keep_first(count)
  save_words()
}

// Returns false if the word has to stay. The reason is a toast, since the notice is out of sight on
// a phone, and gone once she has stepped off.
pub fn remove(at: Size) -> Bool {
  @notice = ""
  @show.remove(at) catch obstacle {
    toasts.show(explain_staying(obstacle, @current.turns[at].word), kind: :warning, duration: 8s)
    return false
  }

  save_words()
  true
}

fn explain_staying(obstacle: Obstacle, word: Str) -> Text {
  match obstacle {
    :too_high(later) =>
      "{word} can't be removed: {later} would then take her past {degrees(highest)}."
    :steps_off_after(last) =>
      "{word} can't be removed: she'd then step off after {last}, with words still to come."
  }
}

fn save_words() {
  saving.save_place(@place)
  is_saved = saving.save_ride(@place, @show)
  if @was_saved and not is_saved {
    toasts.show("This browser wouldn't save her words, so a reload would lose them.", kind: :error)
  }

  @was_saved = is_saved
}
