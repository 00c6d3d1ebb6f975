// What would come of queueing a word next, as the list shows it.
import ./course { end_of }
import ./ride { Ride, prize_is_kept }
import ./swing { Tenths, degrees }
import ./words

// A word that she'd accept has the height that it would leave her at.
pub type Outcome = used | too_high | steps_off(Tenths) | wins_prize(Tenths) | swings_on(Tenths)

pub fn outcome_of(ride: Ride, word: Str) -> Outcome? {
  claim (result is none) == (ride.is_finished() or not words.all.has(word))
  claim if result is some(shown) {
    (shown == :used) == any turn in ride.turns { turn.word == word }
  }

  // A word shows a height exactly when she'd accept it.
  claim (result is some(:steps_off(_) | :wins_prize(_) | :swings_on(_)))
    == (ride.refusal(word) is none)
  claim (result == :too_high) == (ride.refusal(word) == :too_high)

  match ride.refusal(word) {
    some(:finished) | some(:unlisted) => none
    some(:repeated) => :used
    some(:too_high) => :too_high
    none => {
      end = end_of(ride.course.perform(ride.end(), word), ride.end())
      height = end.motion.height()
      if ride.course.can_step_off(end) { return :steps_off(height) }
      if end.aim != ride.end().aim { :wins_prize(height) } else { :swings_on(height) }
    }
  }
}

// What's shown for a word is just what's true of the ride that has it next.
pub proof fn outcomes_come_true(before: Ride, word: Str, after: Ride) {
  spec count = before.turns.size

  require identical(after.course, before.course) and after.turns.size == count + 1
  require after.turns[..count] == before.turns and after.turns[count].word == word

  spec height = after.end().motion.height()
  spec had_prize = any turn in before.turns {
    any beat in turn.beats { beat.peak >= before.course.branch }
  }

  spec reaches = any beat in after.turns[count].beats { beat.peak >= before.course.branch }
  claim if after.is_finished() {
    outcome_of(before, word) == :steps_off(height)
  } else if reaches and not had_prize {
    outcome_of(before, word) == :wins_prize(height)
  } else {
    outcome_of(before, word) == :swings_on(height)
  }

  prove after.turns[count].beats == before.course.perform(before.end(), word)
  words.listed_words_are_capitals(word)
  prize_is_kept(before)
}

pub fn Outcome.describe(self, prize: Str) -> Text {
  match self {
    :used => "used"
    :too_high => "too high"
    :steps_off(height) => "steps off at {degrees(height)}"
    :wins_prize(height) => "wins the {prize}, {degrees(height)}"
    :swings_on(height) => degrees(height)
  }
}
