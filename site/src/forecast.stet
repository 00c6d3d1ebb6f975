// What a word would do if it came next, and the rhythm that would suit her after it.
import ./course { Beat, Course, Position, end_of }
import ./rhythm { Lean }
import ./ride { Ride, highest }
import ./swing { degrees }
import ./words

// The lean that does the most for her on the next beat. It looks no further ahead than that.
fn best_beat(course: Course, from: Position) -> Beat {
  claim any lean: Lean { result == course.beat(from, lean) }
  claim if course.beat(from, :back).mark == :helps { result.mark == :helps }
  claim if course.beat(from, :forward).mark == :helps { result.mark == :helps }

  (back, forward) = (course.beat(from, :back), course.beat(from, :forward))
  gain = back.after.motion.height() - forward.after.motion.height()
  prefers_back = if from.aim == :climb { gain > 0 } else { gain < 0 }
  if prefers_back { back } else { forward }
}

// Up to `count` of the best beats in a row. They stop once she could step off.
pub fn guide(course: Course, from: Position, count: Int) -> List<Beat> {
  // They're what she would really do with those leans, and none of them takes her too high.
  claim result == course.follow(from, result.map(beat => beat.lean))
  claim every beat in result { beat.after.motion.height() <= highest }

  var beats = List<Beat>()
  while beats.size < count and not course.can_step_off(end_of(beats, from)) {
    beats.push(best_beat(course, end_of(beats, from)))
  }

  beats
}

// If there are signs at all, they're the start of a way to step off within 80 beats. A player who
// has taken any part of that way, and looks again, is shown what comes next on it.
pub proof fn signs_lead_to_stepping_off(course: Course, from: Position, taken: Size, count: Size) {
  spec way = guide(course, from, 80)
  claim if not guide(course, from, count).is_empty() { course.can_step_off(end_of(way, from)) }
  claim if taken <= way.size {
    guide(course, end_of(way[..taken], from), count) == way[taken..min(taken + count, way.size)]
  }
}

// `draft` is a word, or a search with signs in it.
pub fn beats_of(ride: Ride, draft: Str) -> List<Beat> {
  ride.course.follow(ride.end(), words.rhythm_sought(draft))
}

// Says in a sentence or two what the draft would do.
pub fn describe(ride: Ride, draft: Str, prize: Str) -> Text {
  beats = beats_of(ride, draft)
  end = end_of(beats, ride.end())
  if beats.any(beat => beat.after.motion.height() > highest) { return "That's too high for her." }

  helping = beats.count(beat => beat.mark == :helps)
  touch = if beats.any(beat => beat.touches_branch()) { "Reaches the {prize}. " } else { "" }
  outcome = if ride.course.can_step_off(end) { "Steps off" } else { "Ends" }
  is_yet_to_touch = end.aim == :climb and end.motion.height() >= ride.course.branch
  caveat = if is_yet_to_touch { ", but has yet to swing out to the {prize}" } else { "" }
  height = degrees(end.motion.height())
  "{helping} of {beats.size} would help. {touch}{outcome} at {height}{caveat}."
}
