// One go on a swing: the words that have been queued, and what each does to her.
import ./course { Beat, Course, Position, end_of, start }
import ./swing { Tenths }
import ./words

// Any higher than level with the top of the swing, and the ropes would go slack.
pub const highest: Tenths = 900

pub fn is_too_high(beat: Beat) -> Bool {
  // The other claims say `highest`, so this one ties that to the 90° that the player is told.
  claim result == (beat.after.motion.height() > 900)

  beat.after.motion.height() > highest
}

pub data Turn { word: Text, beats: List<Beat> }

pub type Refusal = finished | unlisted | repeated | too_high

pub type Ride { pub readonly course: Course, pub readonly turns: List<Turn> }
  claim every turn in @turns { words.is_listed(turn.word) }
  claim every later in 0..@turns.size {
    every earlier in 0..later { @turns[earlier].word != @turns[later].word }
  }
  // Each word takes up from where the one before left her, and the first from rest.
  claim every at in 0..@turns.size {
    @turns[at].beats == @course.perform(position_after(@turns, at), @turns[at].word)
  }
  claim every turn in @turns {
    every beat in turn.beats { beat.after.motion.height() <= highest }
  }
  // She's never slowing down unless she has got to the branch.
  claim every count in 0..=@turns.size {
    if position_after(@turns, count).aim == :slow_down {
      any at in 0..count {
        any beat in @turns[at].beats { beat.peak >= @course.branch }
      }
    }
  }
  // And once she has got there, she's slowing down for good.
  claim every at in 0..@turns.size {
    was_slowing = position_after(@turns, at).aim == :slow_down
    reaches = any beat in @turns[at].beats { beat.peak >= @course.branch }
    if was_slowing or reaches { position_after(@turns, at + 1).aim == :slow_down }
  }
  // She steps off at the end of the first word that lets her.
  claim every at in 0..@turns.size { not @course.can_step_off(position_after(@turns, at)) }

pub fn Ride.new(take course: Course) -> Ride {
  claim identical(result.course, course) and result.turns.is_empty()

  Ride { course, turns: [] }
}

// Where she is after the first `count` words.
fn position_after(turns: [Turn], count: Int) -> Position {
  if count == 0 { start } else { end_of(turns[count - 1].beats, start) }
}

pub fn Ride.end(self) -> Position { position_after(@turns, @turns.size) }

pub fn Ride.is_finished(self) -> Bool { @course.can_step_off(@end()) }

pub fn Ride.words(self) -> List<Text> {
  claim result.size == @turns.size
  claim every at in 0..@turns.size { result[at] == @turns[at].word }

  @turns.map(turn => turn.word)
}

pub fn Ride.beats(self) -> List<Beat> { @turns.flat_map(turn => turn.beats) }

pub fn Ride.has_used(self, word: Str) -> Bool { @turns.any(turn => turn.word == word) }

// Why she wouldn't perform this word next, if she wouldn't.
pub fn Ride.refusal(self, word: Str) -> Refusal? {
  // The reason that the player is given is true.
  claim if result == :finished { @is_finished() }
  claim if result == :unlisted { not words.all.has(word) }
  claim if result == :repeated {
    any turn in @turns { turn.word == word }
  }

  claim if result == :too_high {
    any beat in @course.perform(@end(), word) { beat.after.motion.height() > 900 }
  }

  if @is_finished() { return :finished }
  if not words.is_listed(word) { return :unlisted }
  if @has_used(word) { return :repeated }
  beats = @course.perform(@end(), word)
  if beats.any(is_too_high) { :too_high } else { none }
}

pub fn Ride.add(edit self, word: Str) {
  spec was = old self
  spec beats = was.course.perform(was.end(), word)
  spec is_new = every turn in was.turns { turn.word != word }
  spec is_safe = every beat in beats { beat.after.motion.height() <= highest }
  claim succeeds == (words.all.has(word) and is_new and is_safe and not was.is_finished())
  claim if fails { identical(self, was) }
  claim if fails Refusal(reason) { was.refusal(word) == reason }
  claim if succeeds {
    @turns.size == was.turns.size + 1 and @turns[was.turns.size].word == word
  }

  claim identical(@course, was.course) and @turns[..was.turns.size] == was.turns

  if @refusal(word) is some(refusal) { fail refusal }
  proof words.listed_words_are_capitals(word)
  @turns.push(Turn { word, beats: @course.perform(@end(), word) })
}

// Takes back every word after the first `count`, which frees them to be used again.
pub fn Ride.keep_first(edit self, count: Size) {
  claim identical(@course, old @course)
  claim @turns == (old @turns)[..min(count, old @turns.size)]

  @turns.truncate(count)
}

// Why the later words can't close the gap that a word would leave.
pub type Obstacle = too_high(word: Text) | steps_off_after(word: Text)

pub spec fn words_without(ride: Ride, at: Int) -> [Text] {
  ride.words()[..at] + ride.words()[at + 1..]
}

// She'd perform some of these words, and then this would stop her short of the next.
pub spec fn is_in_the_way(obstacle: Obstacle, course: Course, queued: [Text]) -> Bool {
  any so_far: Ride {
    count = so_far.turns.size
    count < queued.size and is_made_of(so_far, course, queued[..count]) and match obstacle {
      :too_high(word) => word == queued[count] and so_far.refusal(word) == :too_high
      :steps_off_after(word) => so_far.is_finished() and word == queued[count - 1]
    }
  }
}

// Takes out one word and no other, so it's refused unless she can perform all the rest.
pub fn Ride.remove(edit self, at: Size) {
  require at < @turns.size

  spec was = old self
  spec rest = words_without(was, at)
  claim succeeds == any ride: Ride { is_made_of(ride, was.course, rest) }
  claim if succeeds {
    is_made_of(self, was.course, rest) and @turns[..at] == was.turns[..at]
  }

  claim if fails { identical(self, was) }
  claim if fails Obstacle(obstacle) { is_in_the_way(obstacle, was.course, rest) }

  // The word is free to be used again, and the player loses no other.
  claim if succeeds { not @has_used(was.turns[at].word) }
  claim every other, turn in was.turns { other == at or @has_used(turn.word) }

  // Removing the last word is taking it back.
  claim if at == was.turns.size - 1 { succeeds and @turns == was.turns[..at] }

  var others = @words()
  _ = others.remove(at)
  shorter = ride_until_refused(@course, others)
  kept = shorter.turns.size
  proof same_words_same_turns(self, shorter, min(at, kept))
  if kept < others.size {
    if shorter.is_finished() { fail Obstacle.steps_off_after(others[kept - 1]) }
    fail Obstacle.too_high(others[kept])
  }

  self = shorter
}

pub spec fn is_made_of(ride: Ride, course: Course, queued: [Text]) -> Bool {
  identical(ride.course, course)
    and ride.turns.size == queued.size
    and every at in 0..queued.size { ride.turns[at].word == queued[at] }
}

// The ride that these words make, as far as the first that she'd refuse.
pub fn ride_until_refused(course: Course, queued: [Text]) -> Ride {
  claim result.turns.size <= queued.size and is_made_of(result, course, queued[..result.turns.size])
  claim if result.turns.size < queued.size { result.refusal(queued[result.turns.size]) is not none }

  // Whatever ride was played, its words make that same ride again. All that's saved rests on this.
  claim every played: Ride {
    if is_made_of(played, course, queued) { result.turns == played.turns }
  }

  var ride = Ride(course)
  for at, word in queued {
    invariant identical(ride.course, course) and ride.turns.size == at
    invariant every played: Ride {
      if is_made_of(played, course, queued) { ride.turns == played.turns[..at] }
    }

    ride.add(word) catch _ { return ride }
  }

  ride
}

// The ride that these words make, or none if she'd refuse one of them.
pub fn ride_of(course: Course, queued: [Text]) -> Ride? {
  claim if result is some(made) { is_made_of(made, course, queued) }
  claim every played: Ride {
    if is_made_of(played, course, queued) { result is some(made) and made.turns == played.turns }
  }

  ride = ride_until_refused(course, queued)
  if ride.turns.size == queued.size { ride } else { none }
}

proof fn same_words_same_turns(one: Ride, other: Ride, count: Size) {
  require identical(one.course, other.course)
  require count <= one.turns.size and count <= other.turns.size
  require every at in 0..count { one.turns[at].word == other.turns[at].word }
  claim one.turns[..count] == other.turns[..count]

  if count > 0 { same_words_same_turns(one, other, count - 1) }
}

// Nobody finishes without having got to the branch, or while she's still swinging too high.
pub proof fn finishing_is_earned(ride: Ride) {
  require ride.is_finished()
  claim ride.end().motion.height() <= ride.course.step_off
  claim any turn in ride.turns {
    any beat in turn.beats { beat.peak >= ride.course.branch }
  }
}

// Nor is anybody kept on the swing: once she has got to the branch, on any beat of any word, the
// first word that leaves her low enough is the last, and finishes the ride.
pub proof fn finishing_is_granted(ride: Ride, reached_in: Size, reached_on: Size, low_after: Size) {
  require reached_in <= low_after < ride.turns.size
  require reached_on < ride.turns[reached_in].beats.size
  require ride.turns[reached_in].beats[reached_on].peak >= ride.course.branch
  require ride.turns[low_after].beats.last() is some(last)
    and last.after.motion.height() <= ride.course.step_off

  claim low_after == ride.turns.size - 1 and ride.is_finished()

  slows_down_for_good(ride, reached_in + 1, low_after + 1)
}

// She's slowing down exactly when some beat of the ride has got to the branch.
pub proof fn prize_is_kept(ride: Ride) {
  claim (ride.end().aim == :slow_down) == any turn in ride.turns {
    any beat in turn.beats { beat.peak >= ride.course.branch }
  }

  prove every at in 0..ride.turns.size {
    if position_after(ride.turns, at + 1).aim == :slow_down { ride.end().aim == :slow_down }
  }
}

proof fn slows_down_for_good(ride: Ride, earlier: Size, later: Size) {
  require earlier <= later <= ride.turns.size
  require position_after(ride.turns, earlier).aim == :slow_down
  claim position_after(ride.turns, later).aim == :slow_down

  if earlier < later { slows_down_for_good(ride, earlier, later - 1) }
}
