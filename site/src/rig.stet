// Where the swing and the branch stand in the picture. The origin is on the ground under the swing.
import ./course { Course }
import ./geometry { Point, mix, point }

// `size` scales the girl, who is drawn smaller on longer ropes, as if from further off.
pub data Rig { pivot: Point, rope: F64, size: F64, branch: F64 }

pub fn Rig.new(course: Course) -> Rig {
  slowness = ((course.swing.period - 2.0) / 6.0).pow(0.7)
  (rope, size) = (mix(215.0, 305.0, slowness), mix(1.75, 1.0, slowness))
  Rig { pivot: point(0.0, -rope - 32.0 * size), rope, size, branch: F64(course.branch) / 10.0 }
}

pub fn Rig.seat(self, degrees: F64) -> Point { @pivot.out(degrees, @rope) }

// A point of the girl's, given from the seat in her own units, when the swing is at this angle.
pub fn Rig.aboard(self, degrees: F64, spot: Point) -> Point {
  @seat(degrees).out(degrees + 90.0, spot.x * @size).out(degrees, spot.y * @size)
}

// The prize hangs just where her toes get to when the swing is at the branch's angle.
pub fn Rig.prize(self) -> Point { @aboard(@branch, point(49.0, -9.0)) }
