// The signs under the chart, which begin a safe way to the branch and off the swing, and the search
// that finds it.
import ./course { Beat, Course, Position, end_of, is_performed, same_leans_same_beats }
import ./forecast { beats_of }
import ./rhythm { lean_of }
import ./ride { Ride, highest, is_too_high }
import ./swing { Tenths }
import ./words

// The signs have to get her off the swing within this many beats.
const longest_way = 80
const most_signs = 12

// Each sign is chosen by trying every rhythm of this many beats. Looking only one ahead can go
// round in circles, and each beat more doubles the work of a keystroke.
const foresight = 4

// She refuses a word by her height where each beat ends, but she can be higher in between, as she
// turns round. The signs avoid both.
fn is_unsafe(course: Course, beat: Beat) -> Bool {
  is_too_high(beat) or course.swing.reach_during(beat.before.motion, beat.lean) > highest
}

// How a rhythm turns out.
type Prospect =
  | off(spare_beats: Int)
  | slowing(height: Tenths)
  | climbing(height: Tenths)
  | too_high

fn Prospect.is_better_than(self, other: Prospect) -> Bool { @rank() < other.rank() }

fn Prospect.rank(self) -> (Int, Int) {
  match self {
    :off(spare_beats) => (0, -spare_beats)
    :slowing(height) => (1, height)
    :climbing(height) => (2, -height)
    :too_high => (3, 0)
  }
}

// The best that can come of this beat, and of `ahead` more.
fn prospect(course: Course, beat: Beat, ahead: Size) -> Prospect {
  if is_unsafe(course, beat) { return :too_high }
  if course.can_step_off(beat.after) { return :off(ahead) }
  if ahead == 0 {
    height = beat.after.motion.height()
    return if beat.after.aim == :climb { :climbing(height) } else { :slowing(height) }
  }

  back = prospect(course, course.beat(beat.after, :back), ahead - 1)
  forward = prospect(course, course.beat(beat.after, :forward), ahead - 1)
  if back.is_better_than(forward) { back } else { forward }
}

// This depends on nothing but where she is, so the signs don't change as the player follows them.
fn best_beat(course: Course, from: Position) -> Beat {
  claim result == course.beat(from, result.lean)

  (back, forward) = (course.beat(from, :back), course.beat(from, :forward))
  ahead = foresight - 1
  prefers_back = prospect(course, back, ahead).is_better_than(prospect(course, forward, ahead))
  if prefers_back { back } else { forward }
}

// Each of these beats is the best one, is safe, and comes while she can't yet step off.
spec fn keeps_to_best(course: Course, from: Position, beats: [Beat]) -> Bool {
  every at in 0..beats.size {
    here = if at == 0 { from } else { beats[at - 1].after }
    beats[at] == best_beat(course, here)
      and not is_unsafe(course, beats[at])
      and not course.can_step_off(here)
  }
}

spec fn is_way_off(course: Course, from: Position, beats: [Beat]) -> Bool {
  keeps_to_best(course, from, beats)
    and beats.size <= longest_way
    and course.can_step_off(end_of(beats, from))
}

// The best beats in a row, until she could step off. It's none if they would take her too high, or
// go on for too long.
fn way_off(course: Course, from: Position) -> List<Beat>? {
  claim if result is some(way) { is_way_off(course, from, way) }
  claim every way: List<Beat> {
    if is_way_off(course, from, way) { result == some(way) }
  }

  var beats = List<Beat>()
  while not course.can_step_off(end_of(beats, from)) {
    invariant every way: List<Beat> {
      if is_way_off(course, from, way) { beats.size <= way.size and beats == way[..beats.size] }
    }

    beat = best_beat(course, end_of(beats, from))
    if beats.size == longest_way or is_unsafe(course, beat) { return none }
    beats.push(beat)
  }

  beats
}

// The first `count` beats of a safe way to step off. There are none if no such way was found.
fn first_signs(course: Course, from: Position, count: Size) -> List<Beat> {
  claim is_performed(course, from, result)
  claim every beat in result { beat.after.motion.height() <= highest }

  // Nor does she pass 90° between one beat's end and the next.
  claim every beat in result {
    course.swing.reach_during(beat.before.motion, beat.lean) <= 900
  }

  way = way_off(course, from) else return []
  way[..min(count, way.size)]
}

// If there are signs at all, they're the start of a way to step off within 80 beats. A player who
// has taken any part of that way, and looks again, is shown what comes next on it.
pub proof fn signs_lead_to_stepping_off(course: Course, from: Position, taken: Size, count: Size) {
  spec way = first_signs(course, from, 80)
  claim if not first_signs(course, from, count).is_empty() {
    course.can_step_off(end_of(way, from))
  }

  claim if taken <= way.size {
    first_signs(course, end_of(way[..taken], from), count)
      == way[taken..min(taken + count, way.size)]
  }

  // What's left of a way is itself a way.
  if way_off(course, from) is some(whole) and taken <= whole.size {
    prove way == whole
    prove is_way_off(course, end_of(whole[..taken], from), whole[taken..])
    prove way_off(course, end_of(whole[..taken], from)) == some(whole[taken..])
  }
}

// What the chart shows after the queued words and the draft.
pub type Signs = to_follow(List<Beat>) | step_off | too_high | no_safe_way

pub fn signs_after(ride: Ride, draft: Str) -> Signs {
  // There are no signs after a draft that's too high at any point, and no stepping off.
  spec is_safe = every beat in beats_of(ride, draft) { beat.after.motion.height() <= highest }
  claim (result == :too_high) == not is_safe

  spec end = end_of(beats_of(ride, draft), ride.end())
  claim (result == :step_off) == (is_safe and ride.course.can_step_off(end))
  claim if result is :to_follow(beats) {
    1 <= beats.size <= 12 and beats == first_signs(ride.course, end, 12)
  }

  claim if result == :no_safe_way { first_signs(ride.course, end, 12).is_empty() }

  drafted = beats_of(ride, draft)
  if drafted.any(is_too_high) { return :too_high }
  from = end_of(drafted, ride.end())
  if ride.course.can_step_off(from) { return :step_off }
  signs = first_signs(ride.course, from, most_signs)
  if signs.is_empty() { :no_safe_way } else { :to_follow(signs) }
}

// The signs that come straight after the queued words, as a search. It's empty if there are none.
pub fn as_search(ride: Ride) -> Text {
  claim match signs_after(ride, "") {
    :to_follow(beats) => result.size == beats.size and every at, beat in beats {
      result[at] == if beat.lean == :back { '<' } else { '>' }
    }
    else => result.is_empty()
  }

  :to_follow(beats) = signs_after(ride, "") else return ""
  var signs = ""
  for beat in beats { signs.add(words.sign_of(beat.lean)) }
  signs
}

// She never refuses a word as too high if it has the draft's rhythm, and then that of the signs.
pub proof fn signs_are_never_refused(ride: Ride, draft: Str, signs: List<Beat>, word: Text) {
  require signs_after(ride, draft) == :to_follow(signs)

  spec drafted = beats_of(ride, draft)
  spec with_signs = drafted + signs

  require word.size <= min(with_signs.size, Size.max_items())
  require every at in 0..word.size { lean_of(word[at]) == with_signs[at].lean }

  claim ride.refusal(word) != :too_high

  prove is_performed(ride.course, ride.end(), with_signs)
  if ride.course.perform(ride.end(), word) returns beats {
    same_leans_same_beats(ride.course, ride.end(), beats, with_signs)
  }
}
