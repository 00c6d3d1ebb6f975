// What a playground asks of her, and how each beat brings her nearer to that or further from it.
import ./rhythm { Lean, lean_of, rhythm_of }
import ./swing { Motion, Swing, Tenths, at_rest }

// She has to swing forward as far as `branch`, and then get her height down to `step_off`.
pub data Course { swing: Swing, branch: Tenths, step_off: Tenths }

pub type Aim = climb | slow_down

// Everything about her that the next letter's effect depends on.
pub data Position { motion: Motion, aim: Aim }

pub const start = Position { motion: at_rest, aim: :climb }

pub type Mark = helps | hinders

// `peak` is the farthest forward that she gets during the beat.
pub data Beat { lean: Lean, before: Position, after: Position, peak: Tenths, mark: Mark }

// The letter that wins the prize helps, whatever it does to her height. A letter that changes
// nothing has wasted its beat, so it hinders.
fn mark_for(before: Position, after: Position) -> Mark {
  gain = after.motion.height() - before.motion.height()
  is_progress = match before.aim {
    :climb => gain > 0 or after.aim == :slow_down
    :slow_down => gain < 0
  }

  if is_progress { :helps } else { :hinders }
}

pub fn Course.beat(self, before: Position, lean: Lean) -> Beat {
  claim result.lean == lean and result.before == before
  claim result.after.motion == @swing.after_beat(before.motion, lean)

  // The mark goes by what happened to the swing, and not by which kind of letter was due.
  spec gain = result.after.motion.height() - before.motion.height()
  claim (result.mark == :helps)
    == if before.aim == :climb { gain > 0 or result.peak >= @branch } else { gain < 0 }

  // Only getting to the branch ends the climb, and nothing starts it again.
  claim result.peak == @swing.peak_during(before.motion, lean)
  claim (result.after.aim == :slow_down) == (before.aim == :slow_down or result.peak >= @branch)
  claim result.touches_branch() == (before.aim == :climb and result.peak >= @branch)

  motion = @swing.after_beat(before.motion, lean)
  peak = @swing.peak_during(before.motion, lean)
  after = Position { motion, aim: if peak >= @branch { :slow_down } else { before.aim } }
  Beat { lean, before, after, peak, mark: mark_for(before, after) }
}

// These beats are what she would really do with their leans.
pub spec fn is_performed(course: Course, from: Position, beats: [Beat]) -> Bool {
  every at in 0..beats.size {
    beats[at] == course.beat(if at == 0 { from } else { beats[at - 1].after }, beats[at].lean)
  }
}

// One beat for each lean, in order, and each begins where the last one ended.
pub fn Course.follow(self, from: Position, leans: [Lean]) -> List<Beat> {
  claim result.size == leans.size
  claim is_performed(self, from, result)
  claim every at in 0..leans.size { result[at].lean == leans[at] }
  claim every at in 0..leans.size {
    result[at] == @beat(if at == 0 { from } else { result[at - 1].after }, leans[at])
  }

  // The beat during which she first reaches the branch helps. Any other helps exactly when it
  // raises her before that one, or lowers her after it.
  claim every at, beat in result {
    gain = beat.after.motion.height() - beat.before.motion.height()
    had_prize = from.aim == :slow_down or any earlier in 0..at { result[earlier].peak >= @branch }
    (beat.mark == :helps) == if had_prize { gain < 0 } else { gain > 0 or beat.peak >= @branch }
  }

  var beats = List<Beat>()
  for lean in leans {
    invariant (end_of(beats, from).aim == :slow_down)
      == (from.aim == :slow_down or any at in 0..beats.size { beats[at].peak >= @branch })

    beats.push(@beat(end_of(beats, from), lean))
  }

  beats
}

pub fn Course.perform(self, from: Position, word: Str) -> List<Beat> {
  claim result.size == word.size
  claim every at in 0..word.size {
    result[at] == @beat(if at == 0 { from } else { result[at - 1].after }, lean_of(word[at]))
  }

  claim if from.aim == :climb and end_of(result, from).aim == :slow_down {
    any beat in result { beat.peak >= @branch }
  }

  claim if from.aim == :slow_down { end_of(result, from).aim == :slow_down }
  claim every beat in result {
    if beat.peak >= @branch { end_of(result, from).aim == :slow_down }
  }

  @follow(from, rhythm_of(word))
}

// Where these beats leave her. If there are none, she's still at `from`.
pub fn end_of(beats: [Beat], from: Position) -> Position { beats.last()?.after else from }

pub fn Course.can_step_off(self, position: Position) -> Bool {
  position.aim == :slow_down and position.motion.height() <= @step_off
}

pub fn Beat.touches_branch(self) -> Bool { @before.aim == :climb and @after.aim == :slow_down }

// Words with the same vowel pattern have the same effect from the same position.
pub proof fn only_the_pattern_matters(course: Course, from: Position, one: Str, other: Str) {
  require one.size == other.size
  require every at in 0..one.size { "AEIOU".bytes.has(one[at]) == "AEIOU".bytes.has(other[at]) }
  claim course.perform(from, one) == course.perform(from, other)
}

pub proof fn same_leans_same_beats(course: Course, from: Position, one: [Beat], other: [Beat]) {
  require is_performed(course, from, one) and is_performed(course, from, other)
  require one.size <= other.size
  require every at in 0..one.size { one[at].lean == other[at].lean }
  claim every at in 0..one.size { one[at] == other[at] }

  if one.size > 0 {
    same_leans_same_beats(course, from, one[..one.size - 1], other)
  }
}
