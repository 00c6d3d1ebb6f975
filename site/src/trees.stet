// What the swing hangs from, and the tree whose branch she's after.
import browser
import ./geometry { Point, point, scatter }
import ./ink { Pen, disc, faded, line, oval }
import ./rig { Rig }
import ./themes { Theme }

pub fn draw_support(pen: Pen, theme: Theme, rig: Rig) {
  if theme.frame is some(paint) {
    spread = -rig.pivot.y * 0.46
    line(pen, paint, 10.0, [point(-spread, 0.0), rig.pivot, point(spread, 0.0)])
    line(pen, paint, 6.0, [
      rig.pivot.toward(point(-spread, 0.0), 0.22),
      rig.pivot.toward(point(spread, 0.0), 0.22),
    ])
    disc(pen, paint, rig.pivot, 11.0)
    disc(pen, ink.paper, rig.pivot, 4.0)
  } else {
    draw_trunk(pen, theme, -385.0, rig.pivot.y, 30.0)
    draw_limb(pen, theme, point(-385.0, rig.pivot.y + 95.0), rig.pivot.moved(55.0, 0.0), 32.0)
    for at in 0..5 {
      draw_foliage(
        pen,
        theme,
        point(-440.0 + 112.0 * F64(at), rig.pivot.y + 5.0 - 27.0 * F64(at).sqrt()),
        88.0 - 11.0 * F64(at),
        at,
      )
    }

    line(pen, "#c9ad84", 5.0, [rig.pivot.moved(0.0, -8.0), rig.pivot.moved(0.0, 3.0)])
  }
}

// `shake` moves the end of the branch up or down.
pub fn draw_prize_tree(pen: Pen, theme: Theme, rig: Rig, shake: F64) {
  tip = rig.prize().moved(-4.0, shake - 24.0)
  trunk = tip.x + 150.0
  crown = min(tip.y - 115.0, -250.0)
  draw_trunk(pen, theme, trunk, crown, 19.0)
  draw_limb(pen, theme, point(trunk, tip.y + 25.0), tip, 15.0)
  for at in 0..9 {
    twig = point(tip.x + 2.0 + 9.0 * F64(at), tip.y - 3.0 + (if at % 2 == 0 { -7.0 } else { 8.0 }))
    oval(pen, theme.leaves[at % 3], twig, 11.0, 5.0, tilt: if at % 2 == 0 { 0.8 } else { -0.8 })
  }

  draw_foliage(pen, theme, point(trunk + 55.0, crown + 25.0), 75.0, 7)
  draw_foliage(pen, theme, point(trunk - 15.0, crown), 90.0, 8)
}

fn draw_trunk(pen: Pen, theme: Theme, x: F64, top: F64, half_width: F64) {
  pen.fill_style = theme.bark
  pen.begin_path()
  pen.move_to(x - half_width * 1.7, 4)
  pen.bezier_curve_to(
    x - half_width * 0.7,
    -20,
    x - half_width,
    top / 2.0,
    x - half_width * 0.6,
    top,
  )
  pen.line_to(x + half_width * 0.6, top)
  pen.bezier_curve_to(x + half_width, top / 2.0, x + half_width * 0.7, -20, x + half_width * 1.7, 4)
  pen.fill()
}

// A limb rises from the trunk, and levels out as it narrows.
fn draw_limb(pen: Pen, theme: Theme, from: Point, tip: Point, thickness: F64) {
  bend = point(from.toward(tip, 0.3).x, tip.y - 12.0)
  pen.fill_style = theme.bark
  pen.begin_path()
  pen.move_to(from.x, from.y - thickness * 0.7)
  pen.quadratic_curve_to(bend.x, bend.y - thickness / 2.0, tip.x, tip.y - thickness / 8.0)
  pen.line_to(tip.x, tip.y + thickness / 8.0)
  pen.quadratic_curve_to(bend.x, bend.y + thickness / 2.0, from.x, from.y + thickness * 0.7)
  pen.fill()
}

// Each lighter shade is smaller, and nearer the top.
fn draw_foliage(pen: Pen, theme: Theme, center: Point, radius: F64, salt: Int) {
  for layer, color in theme.leaves {
    size = radius * (1.0 - 0.24 * F64(layer))
    middle = center.moved(-0.1 * radius * F64(layer), -0.16 * radius * F64(layer))
    disc(pen, color, middle, size * 0.62)
    for at in 0..8 {
      turn = 45.0 * F64(at) + 30.0 * scatter(at + layer, salt)
      disc(
        pen,
        color,
        middle.out(turn, size * 0.58),
        size * (0.3 + 0.14 * scatter(at, salt + layer)),
      )
    }
  }
}

// The leaves that she knocks off, `seconds` after she reached the branch.
pub fn draw_burst(pen: Pen, theme: Theme, from: Point, seconds: F64) {
  if not (0.0 < seconds < 2.0) { return }
  for at in 0..18 {
    flung = from.out(
      360.0 * scatter(at, 20),
      (30.0 + 70.0 * scatter(at, 21)) * (1.0 - (-3.0 * seconds).exp()),
    )
    faded(pen, 2.0 - seconds, () => {
      oval(
        pen,
        theme.leaves[at % 3],
        flung.moved(0.0, 25.0 * seconds * seconds),
        7.0,
        3.5,
        tilt: F64(at) + 4.0 * seconds,
      )
    })
  }
}
