// What a word would do if it came next.
import ./course { Beat, end_of, is_performed }
import ./ride { Ride, is_too_high }
import ./swing { degrees }
import ./words

// `draft` is a word, or a search with signs in it.
pub fn beats_of(ride: Ride, draft: Str) -> List<Beat> {
  claim result.size == draft.size and is_performed(ride.course, ride.end(), result)
  claim every at in 0..draft.size { (result[at].lean == :back) == "AEIOU<".bytes.has(draft[at]) }

  ride.course.follow(ride.end(), words.rhythm_sought(draft))
}

// What the chart shows for a listed word is just what she does if it's queued.
pub proof fn forecasts_come_true(ride: Ride, word: Str) {
  require words.is_listed(word)
  claim beats_of(ride, word) == ride.course.perform(ride.end(), word)

  words.listed_words_are_capitals(word)
}

// Says in a sentence or two what the draft would do.
pub fn describe(ride: Ride, draft: Str, prize: Str) -> Text {
  beats = beats_of(ride, draft)
  end = end_of(beats, ride.end())
  if beats.any(is_too_high) { return "That's too high for her." }

  helping = beats.count(beat => beat.mark == :helps)
  touch = if beats.any(beat => beat.touches_branch()) { "Reaches the {prize}. " } else { "" }
  outcome = if ride.course.can_step_off(end) { "Steps off" } else { "Ends" }
  is_yet_to_touch = end.aim == :climb and end.motion.height() >= ride.course.branch
  caveat = if is_yet_to_touch { ", but has yet to swing out to the {prize}" } else { "" }
  height = degrees(end.motion.height())
  "{helping} of {beats.size} would help. {touch}{outcome} at {height}{caveat}."
}
