// The things that hang from the branches. Each is about 26 units across, around the origin.
import ./geometry { point }
import ./ink { Pen, block, disc, line, oval, shape }
import ./playgrounds { Place }

pub fn draw(pen: Pen, place: Place) {
  match place {
    :garden => draw_apple(pen)
    :school => draw_kite(pen)
    :green => draw_balloon(pen)
    :seaside => draw_hat(pen)
    :orchard => draw_pear(pen)
    :river => draw_feather(pen)
    :hill => draw_mitten(pen)
    :midnight => draw_star(pen)
  }
}

fn draw_apple(pen: Pen) {
  for side in [-3.5, 3.5] { oval(pen, "#d6212f", point(side, 0.0), 9.5, 11.5) }
  oval(pen, "#ff9d94", point(-6.0, -4.0), 2.0, 3.5, tilt: 0.4)
  line(pen, "#5b3a22", 2.0, [point(0.0, -9.0), point(1.0, -16.0)])
}

fn draw_kite(pen: Pen) {
  (top, bottom) = (point(0.0, -17.0), point(0.0, 16.0))
  line(pen, "#7a4fc0", 1.5, [bottom, point(4.0, 22.0), point(-2.0, 27.0), point(3.0, 33.0)])
  shape(pen, "#ffc933", [top, point(-13.0, -5.0), bottom])
  shape(pen, "#7a4fc0", [top, point(13.0, -5.0), bottom])
}

fn draw_balloon(pen: Pen) {
  line(pen, "white", 1.2, [point(0.0, 14.0), point(2.0, 22.0), point(-1.0, 30.0)])
  oval(pen, "#d9368b", point(0.0, -2.0), 12.0, 14.5)
  shape(pen, "#d9368b", [point(0.0, 10.0), point(-3.0, 16.0), point(3.0, 16.0)])
  oval(pen, "#ffb3d9", point(-5.0, -7.0), 2.2, 4.0, tilt: 0.4)
}

fn draw_hat(pen: Pen) {
  oval(pen, "#e0a52e", point(0.0, 4.0), 20.0, 6.0)
  block(pen, "#f5c451", point(-10.0, -12.0), 20.0, 17.0, radius: 7.0)
  block(pen, "#d6354a", point(-10.0, -1.0), 20.0, 5.0, radius: 1.0)
}

fn draw_pear(pen: Pen) {
  disc(pen, "#79a82b", point(0.0, 5.0), 11.0)
  oval(pen, "#79a82b", point(0.0, -4.0), 6.5, 10.0)
  oval(pen, "#d6ec8f", point(-5.0, 4.0), 1.8, 3.5)
}

fn draw_feather(pen: Pen) {
  oval(pen, "#0f8fb8", point(0.0, 2.0), 7.5, 16.0, tilt: 0.25)
  oval(pen, "#67e0e6", point(-1.0, 6.0), 4.0, 9.0, tilt: 0.25)
  line(pen, "white", 1.3, [point(4.5, -17.0), point(-3.0, 14.0)])
}

fn draw_mitten(pen: Pen) {
  block(pen, "#c8324b", point(-8.0, -9.0), 17.0, 25.0, radius: 8.0)
  oval(pen, "#c8324b", point(-9.0, 2.0), 4.0, 7.0, tilt: 0.6)
  block(pen, "#ffc933", point(-8.0, -13.0), 17.0, 7.0, radius: 2.0)
}

fn draw_star(pen: Pen) {
  center = point(0.0, 0.0)
  shape(
    pen,
    "#ffe066",
    List.filled_by(10, at => center.out(36.0 * F64(at), if at % 2 == 0 { 7.0 } else { 16.0 })),
  )
}
