// Points and easing, for the pictures. As on a canvas, y grows downward.

pub data Point { x: F64, y: F64 }

pub fn point(x: F64, y: F64) -> Point { Point { x, y } }

pub fn Point.moved(self, right: F64, down: F64) -> Point { point(@x + right, @y + down) }

// Goes `distance` in a direction that's measured from straight down, with 90° to the right.
pub fn Point.out(self, degrees: F64, distance: F64) -> Point {
  @moved(degrees.to_radians().sin() * distance, degrees.to_radians().cos() * distance)
}

pub fn Point.toward(self, other: Point, share: F64) -> Point {
  point(mix(@x, other.x, share), mix(@y, other.y, share))
}

pub fn mix(from: F64, to: F64, share: F64) -> F64 { from + (to - from) * share }

// Closes the gap quickly at first and then gently, at any frame rate. `lag` is in seconds.
pub fn ease(from: F64, to: F64, seconds: F64, lag: F64) -> F64 {
  mix(to, from, (-seconds / lag).exp())
}

// Rises from 0 to 1 as `share` does, with a soft start and end, and stays level outside that.
pub fn smooth(share: F64) -> F64 {
  held = share.clamp(0.0, 1.0)
  held * held * (3.0 - 2.0 * held)
}

// A number from 0 to 1 that looks random, and is the same on every frame.
pub fn scatter(index: Int, salt: Int) -> F64 {
  ((F64(index) * 12.9898 + F64(salt) * 78.233).sin() * 43758.5453).floor_mod(1.0)
}

expect point(1.0, 2.0).out(90.0, 3.0).x == 4.0 and point(1.0, 2.0).out(0.0, 3.0).y == 5.0
expect smooth(-1.0) == 0.0 and smooth(0.5) == 0.5 and smooth(7.0) == 1.0
