import ./rhythm { rhythm_of }

fn heights(swing: Swing, word: Str) -> List<Tenths> {
  var motion = at_rest, found = List<Tenths>()
  for lean in rhythm_of(word) {
    motion = swing.after_beat(motion, lean)
    found.push(motion.height())
  }

  found
}

// At two beats a swing, each beat mirrors her about a resting angle of 3°, and so adds or takes 6°.
test "a short swing likes BANANA, and gets nowhere on MOON" {
  short = Swing(2.0, 30)
  expect heights(short, "BANANA") == [60, 120, 180, 240, 300, 360]
  expect heights(short, "MOON") == [60, 120, 60, 0]
}

test "a swing twice as slow likes pairs, and gets nowhere on BANANA" {
  long = Swing(4.0, 30)
  expect heights(long, "OOZZOOZZ") == [42, 60, 95, 120, 153, 180, 212, 240]
  expect heights(long, "BANANANA").max() == 60
}

// Some rides reach the branch with nothing to spare, so even a change in rounding can void a saved
// one. These figures are a record of the arithmetic that such rides were made with.
test "the arithmetic is the same to the last digit" {
  swing = Swing(3.5, 42)
  var motion = at_rest, sum_of_heights = 0, sum_of_peaks = 0
  for lean in rhythm_of("AFTERNOONHARVESTWHEELBARROWGREENHOUSE") {
    sum_of_peaks += swing.peak_during(motion, lean)
    motion = swing.after_beat(motion, lean)
    sum_of_heights += motion.height()
  }

  expect motion == Motion { angle: -2512, speed: -11005 }
  expect (sum_of_heights, sum_of_peaks) == (12457, 6334)
}

// This knows nothing of circles. It follows Newton's law in small steps, in degrees.
type SlowSwing { angle: F64 = 0.0, speed: F64 = 0.0 }

const small_steps = 2000

// Returns the angle after each small step.
fn SlowSwing.lean(edit self, period: F64, resting: F64) -> List<F64> {
  step = tau / period / F64(small_steps)
  var angles = [@angle].list()
  for _ in 0..small_steps {
    @speed -= (@angle - resting) * step / 2.0
    @angle += @speed * step
    @speed -= (@angle - resting) * step / 2.0
    angles.push(@angle)
  }

  angles
}

type HalfBeats = Int where 4 <= it <= 16

test "a swing moves as Newton says" (half_beats: HalfBeats, leans: List<Lean>) {
  period = F64(half_beats) / 2.0
  swing = Swing(period, 25)
  var motion = at_rest, slow = SlowSwing {}
  for lean in leans {
    angles = slow.lean(period, if lean == :back { 2.5 } else { -2.5 })
    var peak = angles[0], reach = 0.0
    for angle in angles {
      peak = max(peak, angle)
      reach = max(reach, angle.abs())
    }

    expect (F64(swing.reach_during(motion, lean)) / 10.0).is_near(reach, 0.07)
    expect (F64(swing.peak_during(motion, lean)) / 10.0).is_near(peak, 0.07)
    expect swing.degrees_during(motion, lean, 0.25).is_near(angles[small_steps / 4], 0.02)

    motion = swing.after_beat(motion, lean)
    expect (F64(motion.height()) / 10.0).is_near(slow.angle.hypot(slow.speed), 0.07)
  }
}

expect degrees(360) == "36°" and degrees(57) == "5.7°" and degrees(0) == "0°"
