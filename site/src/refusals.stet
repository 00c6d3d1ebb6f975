// What the player is told when a word can't be queued, or can't be removed.
import ./ride { Obstacle, Refusal, highest }
import ./swing { degrees }

pub data Refused { reason: Text }

pub const only_a_rhythm = "That's a rhythm. Pick a word below that has it."

pub fn explain(refusal: Refusal, word: Str) -> Text {
  match refusal {
    :finished => "She has all the words she needs."
    :unlisted => "{word} isn't in her list."
    :repeated => "{word} has been used, and words can't be repeated."
    :too_high => "{word} would take her past {degrees(highest)}, and the ropes would go slack."
  }
}

pub fn explain_staying(obstacle: Obstacle, word: Str) -> Text {
  match obstacle {
    :too_high(later) =>
      "{word} can't be removed: {later} would then take her past {degrees(highest)}."
    :steps_off_after(last) =>
      "{word} can't be removed: she'd then step off after {last}, with words still to come."
  }
}
