// What a playground asks of her, and how each beat brings her nearer to that or further from it.
import ./rhythm { Lean, lean_of, rhythm_of }
import ./swing { Motion, Swing, Tenths, at_rest }

// She has to swing forward as far as `branch`, and then get her height down to `step_off`.
pub data Course { swing: Swing, branch: Tenths, step_off: Tenths }

pub type Aim = climb | slow_down

// Everything about her that the next letter's effect depends on.
pub data Position { motion: Motion, aim: Aim }

pub const start = Position { motion: at_rest, aim: :climb }

pub type Mark = helps | hinders

// `peak` is the farthest forward that she gets during the beat.
pub data Beat { lean: Lean, before: Position, after: Position, peak: Tenths, mark: Mark }

// A letter that changes nothing has wasted its beat, so it hinders.
fn mark_for(aim: Aim, before: Tenths, after: Tenths) -> Mark {
  is_progress = match aim {
    :climb => after > before
    :slow_down => after < before
  }

  if is_progress { :helps } else { :hinders }
}

pub fn Course.beat(self, before: Position, lean: Lean) -> Beat {
  claim result.lean == lean and result.before == before
  claim result.after.motion == @swing.after_beat(before.motion, lean)

  // The mark goes by what happened to the swing, and not by which kind of letter was due.
  spec gain = result.after.motion.height() - before.motion.height()
  claim (result.mark == :helps)
    == if before.aim == :climb { gain > 0 or result.peak >= @branch } else { gain < 0 }

  // Only getting to the branch ends the climb, and nothing starts it again.
  claim result.peak == @swing.peak_during(before.motion, lean)
  claim (result.after.aim == :slow_down) == (before.aim == :slow_down or result.peak >= @branch)
  claim result.touches_branch() == (before.aim == :climb and result.peak >= @branch)

  motion = @swing.after_beat(before.motion, lean)
  peak = @swing.peak_during(before.motion, lean)
  after = Position { motion, aim: if peak >= @branch { :slow_down } else { before.aim } }
  mark = mark_for(before.aim, before.motion.height(), motion.height())
  Beat { lean, before, after, peak, mark }
}

// These beats are what she would really do with their leans.
pub spec fn is_performed(course: Course, from: Position, beats: [Beat]) -> Bool {
  every at in 0..beats.size {
    beats[at] == course.beat(if at == 0 { from } else { beats[at - 1].after }, beats[at].lean)
  }
}

// One beat for each lean, in order, and each begins where the last one ended.
pub fn Course.follow(self, from: Position, leans: [Lean]) -> List<Beat> {
  claim result.size == leans.size
  claim is_performed(self, from, result)
  claim every at in 0..leans.size { result[at].lean == leans[at] }
  claim every at in 0..leans.size {
    result[at] == @beat(if at == 0 { from } else { result[at - 1].after }, leans[at])
  }

  var beats = List<Beat>()
  for lean in leans { beats.push(@beat(end_of(beats, from), lean)) }
  beats
}

pub fn Course.perform(self, from: Position, word: Str) -> List<Beat> {
  claim result.size == word.size
  claim every at in 0..word.size {
    result[at] == @beat(if at == 0 { from } else { result[at - 1].after }, lean_of(word[at]))
  }

  claim if from.aim == :climb and end_of(result, from).aim == :slow_down {
    any beat in result { beat.peak >= @branch }
  }

  claim if from.aim == :slow_down { end_of(result, from).aim == :slow_down }
  claim every beat in result {
    if beat.peak >= @branch { end_of(result, from).aim == :slow_down }
  }

  @follow(from, rhythm_of(word))
}

// Where these beats leave her. If there are none, she's still at `from`.
pub fn end_of(beats: [Beat], from: Position) -> Position { beats.last()?.after else from }

pub fn Course.can_step_off(self, position: Position) -> Bool {
  position.aim == :slow_down and position.motion.height() <= @step_off
}

pub fn Beat.touches_branch(self) -> Bool { @before.aim == :climb and @after.aim == :slow_down }

// From rest, the letter during which she first reaches the branch always helps. Any other helps
// exactly when it raises her before that one, or lowers her after it.
pub proof fn marks_are_earned(course: Course, beats: [Beat], at: Size) {
  require is_performed(course, start, beats) and at < beats.size

  spec had_prize = any earlier in 0..at { beats[earlier].peak >= course.branch }
  spec wins_prize = not had_prize and beats[at].peak >= course.branch
  spec gain = beats[at].after.motion.height() - beats[at].before.motion.height()
  claim (beats[at].before.aim == :slow_down) == had_prize
  claim if wins_prize { beats[at].mark == :helps }
  claim if not wins_prize {
    (beats[at].mark == :helps) == if had_prize { gain < 0 } else { gain > 0 }
  }

  if at > 0 { marks_are_earned(course, beats, at - 1) }
}

// Words with the same vowel pattern have the same effect from the same position.
pub proof fn only_the_pattern_matters(course: Course, from: Position, one: Str, other: Str) {
  require one.size == other.size
  require every at in 0..one.size { "AEIOU".bytes.has(one[at]) == "AEIOU".bytes.has(other[at]) }
  claim course.perform(from, one) == course.perform(from, other)
}

pub proof fn same_leans_same_beats(course: Course, from: Position, one: [Beat], other: [Beat]) {
  require is_performed(course, from, one) and is_performed(course, from, other)
  require one.size <= other.size
  require every at in 0..one.size { one[at].lean == other[at].lean }
  claim every at in 0..one.size { one[at] == other[at] }

  if one.size > 0 {
    same_leans_same_beats(course, from, one[..one.size - 1], other)
  }
}
