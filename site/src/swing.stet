// The swing, as a pendulum without friction whose period doesn't depend on its height.
//
// Leaning back puts her weight behind the ropes, so they'd hang a little forward of straight down.
// Leaning forward does the opposite. During a beat the swing moves freely about that resting angle,
// which turns the point (angle, speed) through a fixed part of a circle.
//
// The sums are in whole numbers, so a ride comes out the same in every browser.
import math { tau }
import ./rhythm { Lean }

// An angle as the player sees it, in tenths of a degree.
pub type Tenths = Int

pub fn degrees(angle: Tenths) -> Text {
  require angle >= 0

  if angle % 10 == 0 { "{angle / 10}°" } else { "{angle / 10}.{angle % 10}°" }
}

// Motion is kept a thousand times finer than it's shown, so that rounding doesn't build up.
const fine_per_tenth = 1000
const fine_per_degree = 10_000.0
const trig_scale = 10_000_000

// Both are positive in the direction that she faces. Speed is measured by the angle that it would
// carry her to from the bottom.
pub type Motion { angle: Int, speed: Int }

pub const at_rest = Motion { angle: 0, speed: 0 }

pub type Swing { pub readonly period: F64, shift: Int, cosine: Int, sine: Int }

// `period` is the number of beats in a swing there and back. `shift` is how far a lean moves the
// resting angle.
pub fn Swing.new(period: F64, shift: Tenths) -> Swing {
  require period >= 2.0

  turn = tau / period
  Swing {
    period,
    shift: shift * fine_per_tenth,
    cosine: scaled(turn.cos()),
    sine: scaled(turn.sin()),
  }
}

fn scaled(fraction: F64) -> Int { (fraction * F64(trig_scale)).round().to_int_clamped() }

fn Swing.resting_angle(self, lean: Lean) -> Int {
  if lean == :back { @shift } else { -@shift }
}

// Where one beat of leaning leaves the swing.
pub fn Swing.after_beat(self, motion: Motion, lean: Lean) -> Motion {
  resting = @resting_angle(lean)
  offset = motion.angle - resting
  Motion {
    angle: resting + nearest(offset * @cosine + motion.speed * @sine, trig_scale),
    speed: nearest(motion.speed * @cosine - offset * @sine, trig_scale),
  }
}

// The farthest forward that she gets during a beat, which may be in the middle of it.
pub fn Swing.peak_during(self, motion: Motion, lean: Lean) -> Tenths {
  after = @after_beat(motion, lean)
  resting = @resting_angle(lean)

  // A beat is at most half a swing, so she turns round at most once in it.
  turns_round = motion.speed > 0 and after.speed <= 0
  if turns_round {
    return to_tenths(resting + length(motion.angle - resting, motion.speed))
  }

  to_tenths(max(motion.angle, after.angle))
}

// The farthest that she gets from straight down during a beat, whether forward or backward.
pub fn Swing.reach_during(self, motion: Motion, lean: Lean) -> Tenths {
  // Seen in a mirror, her backswing is a forward swing with the other lean.
  mirrored = Motion { angle: -motion.angle, speed: -motion.speed }
  other = if lean == :back { Lean.forward } else { Lean.back }
  max(@peak_during(motion, lean), @peak_during(mirrored, other))
}

// Her angle in degrees when `fraction` of a beat has gone by. This is only for drawing.
pub fn Swing.degrees_during(self, motion: Motion, lean: Lean, fraction: F64) -> F64 {
  resting = @resting_angle(lean)
  turn = tau * fraction / @period
  offset = F64(motion.angle - resting) * turn.cos() + F64(motion.speed) * turn.sin()
  (F64(resting) + offset) / fine_per_degree
}

// How high she would go on swinging if she sat still from now on.
pub fn Motion.height(self) -> Tenths { to_tenths(length(@angle, @speed)) }

fn length(x: Int, y: Int) -> Int { (x * x + y * y).isqrt() }

fn to_tenths(fine: Int) -> Tenths { nearest(fine, fine_per_tenth) }

// Rounding toward zero would act as a slight friction.
fn nearest(amount: Int, unit: Int) -> Int { (amount + unit / 2).floor_div(unit) }
