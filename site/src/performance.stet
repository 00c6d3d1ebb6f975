// A ride as it's acted out in time. The clock runs only while she has letters left, so when a word
// was typed makes no difference to what it does.
import ./course { Beat, Course }
import ./ride { Obstacle, Refusal, Ride, Turn, is_in_the_way, is_made_of, words_without }

pub const beat_ms = 600

pub type Performance { pub readonly ride: Ride, pub readonly elapsed_ms: Int }
  claim 0 <= @elapsed_ms <= @ride.turns.sum(turn => turn.word.size) * beat_ms

fn letters_in(turns: [Turn]) -> Int { turns.sum(turn => turn.word.size) }

pub fn Performance.new(take course: Course) -> Performance {
  claim identical(result.ride.course, course) and result.ride.turns.is_empty()

  Performance { ride: Ride(course), elapsed_ms: 0 }
}

// She's at the start of the word after the first `words_done`, or waiting if there's none. A ride
// that finishes always has its last word to come, since it only scores as she steps off.
pub fn Performance.resume(ride: Ride, words_done: Size) -> Performance {
  spec most = if ride.is_finished() { ride.turns.size - 1 } else { ride.turns.size }
  claim identical(result.ride, ride)
  claim result.elapsed_ms == ms_after(ride, min(words_done, most))
  claim not result.has_stepped_off()

  count = min(words_done, ride.turns.size - if ride.is_finished() { 1 } else { 0 })
  elapsed_ms = letters_in(ride.turns[..count]) * beat_ms
  Performance { ride, elapsed_ms }
}

pub fn Performance.letters_done(self) -> Int {
  claim result * 600 <= @elapsed_ms < (result + 1) * 600

  @elapsed_ms / beat_ms
}

// When the first `count` words are over.
pub spec fn ms_after(ride: Ride, count: Int) -> Int {
  ride.turns[..count].sum(turn => turn.word.size) * beat_ms
}

pub fn Performance.words_done(self) -> Size {
  claim result <= @ride.turns.size and ms_after(@ride, result) <= @elapsed_ms
  claim result == @ride.turns.size or @elapsed_ms < ms_after(@ride, result + 1)

  var left = @elapsed_ms
  for at, turn in @ride.turns {
    if left < turn.word.size * beat_ms { return at }
    left -= turn.word.size * beat_ms
  }

  @ride.turns.size
}

pub fn Performance.is_playing(self) -> Bool {
  claim result == (@elapsed_ms < ms_after(@ride, @ride.turns.size))

  @letters_done() < letters_in(@ride.turns)
}

pub fn Performance.has_stepped_off(self) -> Bool {
  claim result == (@ride.is_finished() and @elapsed_ms == ms_after(@ride, @ride.turns.size))

  @ride.is_finished() and not @is_playing()
}

pub fn Performance.advance(edit self, ms: Size) {
  claim identical(@ride, old @ride)
  claim @elapsed_ms == min(old @elapsed_ms + ms, letters_in(@ride.turns) * beat_ms)

  // Every letter lasts exactly one beat: from any moment, a beat's time finishes just one more.
  claim if ms == beat_ms and old @is_playing() { @letters_done() == old @letters_done() + 1 }

  @elapsed_ms += min(ms, letters_in(@ride.turns) * beat_ms - @elapsed_ms)
}

// Queueing a word neither hurries nor holds up the letter that she's on.
pub fn Performance.add(edit self, word: Str) {
  claim @elapsed_ms == old @elapsed_ms
  claim succeeds == (old @ride.refusal(word) is none)
  claim if succeeds { @ride.words() == old @ride.words() + [word] }
  claim if fails { identical(self, old self) }
  claim if fails Refusal(reason) { old @ride.refusal(word) == reason }
  claim identical(@ride.course, old @ride.course)

  @ride.add(word)
}

// If she had got beyond the words that are kept, she goes back to the end of them.
pub fn Performance.keep_first(edit self, count: Size) {
  claim identical(@ride.course, old @ride.course)
  claim @ride.turns == (old @ride.turns)[..min(count, old @ride.turns.size)]
  claim @elapsed_ms == min(old @elapsed_ms, letters_in(@ride.turns) * beat_ms)

  @ride.keep_first(count)
  @elapsed_ms = min(@elapsed_ms, letters_in(@ride.turns) * beat_ms)
}

// If she had started on the word, she goes back to the end of the one before it.
pub fn Performance.remove(edit self, at: Size) {
  require at < @ride.turns.size

  spec was = old @ride
  spec rest = words_without(was, at)
  claim succeeds == any shorter: Ride { is_made_of(shorter, was.course, rest) }
  claim if succeeds {
    is_made_of(@ride, was.course, rest) and @ride.turns[..at] == was.turns[..at]
  }

  claim if succeeds { @elapsed_ms == min(old @elapsed_ms, ms_after(was, at)) }
  claim if fails { identical(self, old self) }
  claim if fails Obstacle(obstacle) { is_in_the_way(obstacle, was.course, rest) }

  // A score is recorded as she performs the last letter, so a removal mustn't skip past that.
  claim if succeeds { not @has_stepped_off() }

  @ride.remove(at)
  @elapsed_ms = min(@elapsed_ms, letters_in(@ride.turns[..at]) * beat_ms)
}

pub fn Performance.rewind(edit self) {
  claim identical(@ride, old @ride) and @elapsed_ms == 0

  @elapsed_ms = 0
}

// The beat that she's on, and how far through it she is, from 0 to 1.
pub data Instant { letter: Text, beat: Beat, fraction: F64 }

// While she waits for a word, this is the end of her last beat. It's none until she has a word.
pub fn Performance.now(self) -> Instant? {
  claim (result is none) == @ride.turns.is_empty()

  // Each letter is shown, with its own beat, from when the one before it ends until a beat later.
  claim every at, turn in @ride.turns {
    every index in 0..turn.word.size {
      into = @elapsed_ms - ms_after(@ride, at) - index * beat_ms
      is_last = at == @ride.turns.size - 1 and index == turn.word.size - 1
      if 0 <= into and (into < beat_ms or is_last) {
        result is some(now)
          and now.letter == turn.word[index..index + 1]
          and now.beat == turn.beats[index]
          and identical(now.fraction, F64(into) / F64(beat_ms))
      }
    }
  }

  var left = @elapsed_ms
  for at, turn in @ride.turns {
    invariant left == @elapsed_ms - ms_after(@ride, at) and left >= 0

    if left < turn.word.size * beat_ms or at == @ride.turns.size - 1 {
      index = min(left / beat_ms, turn.word.size - 1)
      fraction = F64(left - index * beat_ms) / F64(beat_ms)
      return Instant { letter: turn.word[index..index + 1], beat: turn.beats[index], fraction }
    }

    left -= turn.word.size * beat_ms
  }

  none
}

// The swing's angle at this moment.
pub fn Performance.degrees(self) -> F64 {
  now = @now() else return 0.0
  @ride.course.swing.degrees_during(now.beat.before.motion, now.beat.lean, now.fraction)
}
