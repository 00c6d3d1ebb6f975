// The word that's being tried out, and what it would do.
import ./field
import ./forecast { Guidance }
import ./game
import ./moves

// The word in the list that the pointer or the arrow keys are on.
var browsed: Text? = none

// What's too long to be a word gets no forecast and no signs.
pub live draft: Text = if game.current.is_finished() or field.is_overlong {
  ""
} else {
  @browsed else field.text
}

pub live draft_beats = forecast.beats_of(game.current, @draft)

pub live guidance: Guidance? = if field.is_overlong {
  none
} else {
  forecast.guidance(game.current, @draft)
}

// A word that has been used can't be tried out, since it can't be queued.
pub fn try_out(word: Text?) {
  @browsed = if word is some(it) and not game.current.has_used(it) { word } else { none }
  if @browsed is not none { moves.make(:try_out) }
}
