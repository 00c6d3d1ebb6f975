// The girl, who faces right. She's drawn in her own units, from the middle of the seat.
import ./geometry { Point, mix, point }
import ./ink { Pen, block, disc, line, oval, placed, shape }

const skin = "#c98a5e"
const shaded_skin = "#ac6f47"
const hair = "#3a2420"
const coat = "#e2493b"
const sleeve = "#f2705a"
const boots = "#ffc933"

// Angles are in degrees. `tilt` is her back's, forward from upright. The others are from straight
// down, as for `Point.out`.
pub data Pose { tilt: F64, thigh: F64, shin: F64, hand: Point }

// `lean` and `tuck` run from -1, for lying back with her legs out, to 1, for the opposite.
pub fn seated(lean: F64, tuck: F64) -> Pose {
  Pose {
    tilt: if lean < 0.0 { 46.0 * lean } else { 27.0 * lean },
    thigh: 90.0,
    shin: if tuck < 0.0 { 8.0 - 82.0 * tuck } else { 8.0 - 52.0 * tuck },
    hand: point(0.0, -26.0 + 3.0 * lean),
  }
}

pub const cheering = Pose { tilt: -5.0, thigh: 6.0, shin: -2.0, hand: point(15.0, -30.0) }

pub fn Pose.toward(self, other: Pose, share: F64) -> Pose {
  Pose {
    tilt: mix(@tilt, other.tilt, share),
    thigh: mix(@thigh, other.thigh, share),
    shin: mix(@shin, other.shin, share),
    hand: @hand.toward(other.hand, share),
  }
}

const hip = Point { x: -4.0, y: -6.0 }

// `flutter` is how far her braid streams out behind her, in degrees.
pub fn draw(pen: Pen, pose: Pose, flutter: F64, is_delighted: Bool) {
  draw_leg(pen, shaded_skin, pose.thigh + 5.0, pose.shin + 10.0)
  draw_leg(pen, skin, pose.thigh, pose.shin)
  placed(pen, hip, pose.thigh, 1.0, () => {
    disc(pen, coat, point(0.0, 0.0), 7.5)
    shape(pen, coat, [point(-7.5, 0.0), point(-7.0, 13.0), point(9.0, 13.0), point(7.5, 0.0)])
  })

  placed(pen, hip, -pose.tilt, 1.0, () => {
    draw_braid(pen, pose.tilt - 25.0 - flutter)
    shape(pen, coat, [point(-7.5, 0.0), point(-6.0, -23.0), point(6.0, -23.0), point(7.5, 0.0)])
    disc(pen, coat, point(0.0, -22.5), 6.2)
    draw_head(pen, is_delighted)
  })

  draw_arm(pen, hip.out(180.0 - pose.tilt, 21.0), pose.hand)
}

fn draw_leg(pen: Pen, color: Str, thigh: F64, shin: F64) {
  knee = hip.out(thigh, 21.0)
  ankle = knee.out(shin, 20.0)
  line(pen, color, 6.5, [hip, knee, ankle])
  line(pen, boots, 7.5, [knee.out(shin, 12.0), ankle, ankle.out(shin + 75.0, 5.5)])
}

// The nearer her hand is to her shoulder, the further her elbow drops.
fn draw_arm(pen: Pen, shoulder: Point, hand: Point) {
  share = min((hand.x - shoulder.x).hypot(hand.y - shoulder.y) / 22.0, 1.0)
  elbow = shoulder.toward(hand, 0.5).moved(0.0, 11.0 * (1.0 - share * share).sqrt())
  line(pen, sleeve, 5.5, [shoulder, elbow, elbow.toward(hand, 0.75)])
  disc(pen, skin, hand, 3.2)
}

fn draw_braid(pen: Pen, degrees: F64) {
  root = point(-10.0, -42.0)
  for knot in 1..=3 {
    disc(pen, hair, root.out(degrees, 5.5 * F64(knot)), 4.9 - 0.5 * F64(knot))
  }

  disc(pen, hair, root.out(degrees, 23.5), 2.8)
  disc(pen, boots, root.out(degrees, 20.0), 2.4)
}

fn draw_head(pen: Pen, is_delighted: Bool) {
  disc(pen, hair, point(-0.5, -40.5), 13.0)
  disc(pen, skin, point(3.0, -37.5), 10.5)
  disc(pen, skin, point(13.0, -37.0), 1.9)
  oval(pen, hair, point(3.0, -47.0), 10.5, 5.0, tilt: 0.15)
  oval(pen, hair, point(-5.5, -41.0), 5.0, 9.0, tilt: 0.3)
  disc(pen, skin, point(-2.5, -37.0), 2.4)
  disc(pen, "#dd7a62", point(4.0, -34.0), 2.5)
  oval(pen, hair, point(8.2, -38.8), 1.25, 1.7)
  if is_delighted {
    oval(pen, "#7d2a25", point(9.0, -32.3), 2.3, 2.0)
  } else {
    line(pen, "#7d2a25", 1.0, [point(7.4, -33.2), point(9.0, -32.0), point(11.0, -32.2)])
  }
}

pub fn draw_seat(pen: Pen) {
  block(pen, "#6b4226", point(-15.0, -0.5), 28.0, 5.0, radius: 2.0)
}
