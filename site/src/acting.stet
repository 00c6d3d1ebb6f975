// What the picture remembers from frame to frame, so that she moves smoothly. None of it affects
// the swing.
import ./geometry { ease }
import ./performance { Performance }

pub data Acting {
  degrees: F64 = 0.0,
  // This runs from -1, for leaning back, to 1.
  lean: F64 = 0.0,
  flutter: F64 = 0.0,
  // These count seconds, and are 0 until the thing has happened.
  since_prize: F64 = 0.0,
  since_step_off: F64 = 0.0,
  // How far the performance had got on the last frame.
  elapsed_ms: Int = 0,
}

pub fn Acting.follow(edit self, show: Performance, seconds: F64) {
  degrees = show.degrees()
  if show.is_playing() and seconds > 0.0 {
    @flutter =
      ease(@flutter, ((degrees - @degrees) / seconds * 0.6).clamp(-15.0, 70.0), seconds, 0.12)
  }

  @degrees = degrees
  @lean = ease(@lean, wanted_lean(show), seconds, 0.06)
  @since_prize = if @has_prize(show) { @since_prize + seconds } else { 0.0 }
  @since_step_off = if show.has_stepped_off() { @since_step_off + seconds } else { 0.0 }
  @elapsed_ms = show.elapsed_ms
}

fn wanted_lean(show: Performance) -> F64 {
  now = show.now() else return 0.0
  if now.beat.lean == :back { -1.0 } else { 1.0 }
}

// On the beat that gets her to the branch, the prize comes away as her toes arrive.
fn Acting.has_prize(self, show: Performance) -> Bool {
  // She never has it before that beat, and always has it once that beat is over.
  claim if result { show.now() is some(it) and it.beat.after.aim == :slow_down }
  claim if show.now() is some(it) and it.beat.after.aim == :slow_down {
    result or (it.beat.before.aim == :climb and it.fraction != 1.0)
  }

  now = show.now() else return false
  if not now.beat.touches_branch() { return now.beat.after.aim == :slow_down }
  has_arrived = @degrees * 10.0 >= F64(show.ride.course.branch - 10)

  // Removing a word can send her back to the start of this beat, with the prize still to win.
  had_arrived = @since_prize > 0.0 and show.elapsed_ms >= @elapsed_ms
  has_arrived or had_arrived or now.fraction == 1.0
}
