// What a word would do if it came next, and the rhythm that would suit her after it.
import ./course { Beat, Course, Position, end_of, is_performed, same_leans_same_beats }
import ./rhythm { lean_of }
import ./ride { Ride, highest, is_too_high }
import ./swing { Tenths, degrees }
import ./words

// The signs have to get her off the swing within this many beats.
const longest_way = 80
const most_signs = 12

// Each sign is chosen by trying every rhythm of this many beats. Looking only one ahead can go
// round in circles, and each beat more doubles the work of a keystroke.
const foresight = 4

// She refuses a word by her height where each beat ends, but she can be higher in between, as she
// turns round. The signs avoid both.
fn is_unsafe(course: Course, beat: Beat) -> Bool {
  is_too_high(beat) or course.swing.reach_during(beat.before.motion, beat.lean) > highest
}

// How a rhythm turns out.
type Outlook = off(spare_beats: Int) | slowing(height: Tenths) | climbing(height: Tenths) | too_high

fn Outlook.is_better_than(self, other: Outlook) -> Bool { @rank() < other.rank() }

fn Outlook.rank(self) -> (Int, Int) {
  match self {
    :off(spare_beats) => (0, -spare_beats)
    :slowing(height) => (1, height)
    :climbing(height) => (2, -height)
    :too_high => (3, 0)
  }
}

// The best that can come of this beat, and of `ahead` more.
fn outlook(course: Course, beat: Beat, ahead: Size) -> Outlook {
  if is_unsafe(course, beat) { return :too_high }
  if course.can_step_off(beat.after) { return :off(ahead) }
  if ahead == 0 {
    height = beat.after.motion.height()
    return if beat.after.aim == :climb { :climbing(height) } else { :slowing(height) }
  }

  back = outlook(course, course.beat(beat.after, :back), ahead - 1)
  forward = outlook(course, course.beat(beat.after, :forward), ahead - 1)
  if back.is_better_than(forward) { back } else { forward }
}

// This depends on nothing but where she is, so the signs don't change as the player follows them.
fn best_beat(course: Course, from: Position) -> Beat {
  claim result == course.beat(from, result.lean)

  (back, forward) = (course.beat(from, :back), course.beat(from, :forward))
  ahead = foresight - 1
  prefers_back = outlook(course, back, ahead).is_better_than(outlook(course, forward, ahead))
  if prefers_back { back } else { forward }
}

// Each of these beats is the best one, is safe, and comes while she can't yet step off.
spec fn keeps_to_best(course: Course, from: Position, beats: [Beat]) -> Bool {
  every at in 0..beats.size {
    here = if at == 0 { from } else { beats[at - 1].after }
    beats[at] == best_beat(course, here)
      and not is_unsafe(course, beats[at])
      and not course.can_step_off(here)
  }
}

spec fn is_way_off(course: Course, from: Position, beats: [Beat]) -> Bool {
  keeps_to_best(course, from, beats)
    and beats.size <= longest_way
    and course.can_step_off(end_of(beats, from))
}

// The best beats in a row, until she could step off. It's none if they would take her too high, or
// go on for too long.
fn way_off(course: Course, from: Position) -> List<Beat>? {
  claim if result is some(way) { is_way_off(course, from, way) }
  claim every way: List<Beat> {
    if is_way_off(course, from, way) { result == some(way) }
  }

  var beats = List<Beat>()
  while not course.can_step_off(end_of(beats, from)) {
    invariant every way: List<Beat> {
      if is_way_off(course, from, way) { beats.size <= way.size and beats == way[..beats.size] }
    }

    beat = best_beat(course, end_of(beats, from))
    if beats.size == longest_way or is_unsafe(course, beat) { return none }
    beats.push(beat)
  }

  beats
}

// The first `count` beats of a safe way to step off. There are none if no such way was found.
fn guide(course: Course, from: Position, count: Size) -> List<Beat> {
  claim is_performed(course, from, result)
  claim every beat in result { beat.after.motion.height() <= highest }

  // Nor does she pass 90° between one beat's end and the next.
  claim every beat in result {
    course.swing.reach_during(beat.before.motion, beat.lean) <= 900
  }

  way = way_off(course, from) else return []
  way[..min(count, way.size)]
}

// If there are signs at all, they're the start of a way to step off within 80 beats. A player who
// has taken any part of that way, and looks again, is shown what comes next on it.
pub proof fn signs_lead_to_stepping_off(course: Course, from: Position, taken: Size, count: Size) {
  spec way = guide(course, from, 80)
  claim if not guide(course, from, count).is_empty() { course.can_step_off(end_of(way, from)) }
  claim if taken <= way.size {
    guide(course, end_of(way[..taken], from), count) == way[taken..min(taken + count, way.size)]
  }

  // What's left of a way is itself a way.
  if way_off(course, from) is some(whole) and taken <= whole.size {
    prove way == whole
    prove is_way_off(course, end_of(whole[..taken], from), whole[taken..])
    prove way_off(course, end_of(whole[..taken], from)) == some(whole[taken..])
  }
}

// `draft` is a word, or a search with signs in it.
pub fn beats_of(ride: Ride, draft: Str) -> List<Beat> {
  claim result.size == draft.size and is_performed(ride.course, ride.end(), result)
  claim every at in 0..draft.size { (result[at].lean == :back) == "AEIOU<".bytes.has(draft[at]) }

  ride.course.follow(ride.end(), words.rhythm_sought(draft))
}

// What the chart shows for a listed word is just what she does if it's queued.
pub proof fn forecasts_come_true(ride: Ride, word: Str) {
  require words.is_listed(word)
  claim beats_of(ride, word) == ride.course.perform(ride.end(), word)

  words.listed_words_are_capitals(word)
}

// What the chart shows after the queued words and the draft.
pub type Guidance = signs(List<Beat>) | step_off | too_high | no_safe_way

pub fn guidance(ride: Ride, draft: Str) -> Guidance {
  // It never advises going on from a draft that's too high at any point, or stepping off after one.
  spec is_safe = every beat in beats_of(ride, draft) { beat.after.motion.height() <= highest }
  claim (result == :too_high) == not is_safe

  spec end = end_of(beats_of(ride, draft), ride.end())
  claim (result == :step_off) == (is_safe and ride.course.can_step_off(end))
  claim if result is :signs(beats) {
    1 <= beats.size <= 12 and beats == guide(ride.course, end, 12)
  }

  claim if result == :no_safe_way { guide(ride.course, end, 12).is_empty() }

  drafted = beats_of(ride, draft)
  if drafted.any(is_too_high) { return :too_high }
  from = end_of(drafted, ride.end())
  if ride.course.can_step_off(from) { return :step_off }
  signs = guide(ride.course, from, most_signs)
  if signs.is_empty() { :no_safe_way } else { :signs(signs) }
}

// The signs that come straight after the queued words, as a search. It's empty if there are none.
pub fn next_signs(ride: Ride) -> Text {
  claim match guidance(ride, "") {
    :signs(beats) => result.size == beats.size and every at, beat in beats {
      result[at] == if beat.lean == :back { '<' } else { '>' }
    }
    else => result.is_empty()
  }

  :signs(beats) = guidance(ride, "") else return ""
  var signs = ""
  for beat in beats { signs.add(words.sign_of(beat.lean)) }
  signs
}

// She never refuses a word as too high if it has the draft's rhythm, and then that of the signs.
pub proof fn signs_are_never_refused(ride: Ride, draft: Str, signs: List<Beat>, word: Text) {
  require guidance(ride, draft) == :signs(signs)

  spec drafted = beats_of(ride, draft)
  spec advised = drafted + signs

  require word.size <= min(advised.size, Size.max_items())
  require every at in 0..word.size { lean_of(word[at]) == advised[at].lean }

  claim ride.refusal(word) != :too_high

  prove is_performed(ride.course, ride.end(), advised)
  if ride.course.perform(ride.end(), word) returns beats {
    same_leans_same_beats(ride.course, ride.end(), beats, advised)
  }
}

// Says in a sentence or two what the draft would do.
pub fn describe(ride: Ride, draft: Str, prize: Str) -> Text {
  beats = beats_of(ride, draft)
  end = end_of(beats, ride.end())
  if beats.any(is_too_high) { return "That's too high for her." }

  helping = beats.count(beat => beat.mark == :helps)
  touch = if beats.any(beat => beat.touches_branch()) { "Reaches the {prize}. " } else { "" }
  outcome = if ride.course.can_step_off(end) { "Steps off" } else { "Ends" }
  is_yet_to_touch = end.aim == :climb and end.motion.height() >= ride.course.branch
  caveat = if is_yet_to_touch { ", but has yet to swing out to the {prize}" } else { "" }
  height = degrees(end.motion.height())
  "{helping} of {beats.size} would help. {touch}{outcome} at {height}{caveat}."
}
