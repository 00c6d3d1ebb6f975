// What would come of queueing a word next, as the list shows it.
import ./course { end_of }
import ./ride { Ride }
import ./swing { Tenths, degrees }

// A word that she'd accept has the height that it would leave her at.
pub type Outcome = used | too_high | steps_off(Tenths) | wins_prize(Tenths) | swings_on(Tenths)

pub fn outcome_of(ride: Ride, word: Str) -> Outcome? {
  match ride.refusal(word) {
    some(:finished) | some(:unlisted) => none
    some(:repeated) => :used
    some(:too_high) => :too_high
    none => {
      end = end_of(ride.course.perform(ride.end(), word), ride.end())
      height = end.motion.height()
      if ride.course.can_step_off(end) { return :steps_off(height) }
      if end.aim != ride.end().aim { :wins_prize(height) } else { :swings_on(height) }
    }
  }
}

pub fn Outcome.describe(self, prize: Str) -> Text {
  match self {
    :used => "used"
    :too_high => "too high"
    :steps_off(height) => "steps off at {degrees(height)}"
    :wins_prize(height) => "wins the {prize}, {degrees(height)}"
    :swings_on(height) => degrees(height)
  }
}
