// Everything behind the swing: the sky, the hills, a landmark and the ground.
import browser
import ./geometry { Point, mix, point, scatter }
import ./ink { Pen, block, disc, faded, line, oval, placed, shape }
import ./playgrounds { Place }
import ./themes { Theme }

// The part of the playground that's in view. `time` is in seconds, and moves the weather.
pub data Outlook { half_width: F64, top: F64, time: F64 }

const horizon = -26.0

pub fn draw(pen: Pen, place: Place, theme: Theme, outlook: Outlook) {
  draw_sky(pen, theme, outlook)
  if place == :midnight { draw_stars(pen, outlook) } else { draw_clouds(pen, outlook) }
  draw_hills(pen, theme.far_hills, outlook, 105.0, 0.6)
  draw_hills(pen, theme.near_hills, outlook, 62.0, 3.4)
  draw_landmark(pen, place, theme, outlook)
  draw_ground(pen, theme, outlook)
}

fn draw_sky(pen: Pen, theme: Theme, outlook: Outlook) {
  sky = pen.create_linear_gradient(0, outlook.top, 0, -70)
  sky.add_color_stop(0, theme.sky)
  sky.add_color_stop(1, theme.horizon)
  pen.fill_style = sky
  pen.fill_rect(-outlook.half_width, outlook.top, outlook.half_width * 2.0, -outlook.top)

  sun = point(-205.0, -235.0)
  for radius in [64.0, 45.0] { faded(pen, 0.16, () => disc(pen, theme.sun, sun, radius)) }
  disc(pen, theme.sun, sun, 29.0)
}

fn draw_stars(pen: Pen, outlook: Outlook) {
  for at in 0..70 {
    star = point(
      mix(-1.0, 1.0, scatter(at, 1)) * outlook.half_width,
      mix(outlook.top, -110.0, scatter(at, 2)),
    )
    twinkle = 0.6 + 0.4 * (outlook.time * 1.3 + F64(at)).sin()
    faded(pen, twinkle, () => disc(pen, "white", star, 0.7 + scatter(at, 3)))
  }
}

fn draw_clouds(pen: Pen, outlook: Outlook) {
  span = outlook.half_width * 2.0 + 240.0
  for at in 0..4 {
    x = (F64(at) * span / 4.0 + outlook.time * (4.0 + F64(at))).floor_mod(span) - span / 2.0
    placed(
      pen,
      point(x, mix(-330.0, -190.0, scatter(at, 4))),
      0.0,
      0.7 + scatter(at, 5) / 2.0,
      () => {
        pen.fill_style = "rgb(255 255 255 / 0.6)"
        pen.begin_path()
        pen.round_rect(-55, -10, 110, 22, 11)
        pen.round_rect(-36, -26, 40, 36, 18)
        pen.round_rect(-10, -36, 46, 46, 23)
        pen.fill()
      },
    )
  }
}

fn draw_hills(pen: Pen, color: Str, outlook: Outlook, height: F64, phase: F64) {
  var outline = [point(outlook.half_width, 0.0), point(-outlook.half_width, 0.0)].list()
  for at in 0..=60 {
    x = mix(-outlook.half_width, outlook.half_width, F64(at) / 60.0)
    outline.push(
      point(x, -height - 22.0 * (x / 150.0 + phase).sin() - 7.0 * (x / 61.0 + phase).sin())
    )
  }

  shape(pen, color, outline)
}

fn draw_ground(pen: Pen, theme: Theme, outlook: Outlook) {
  block(pen, theme.ground, point(-outlook.half_width, horizon), outlook.half_width * 2.0, 90.0)
  for at in 0..46 {
    tuft =
      point(mix(-1.0, 1.0, scatter(at, 6)) * outlook.half_width, mix(-16.0, 40.0, scatter(at, 7)))
    line(pen, "rgb(20 50 30 / 0.13)", 1.8, [tuft.moved(-3.0, -5.0), tuft, tuft.moved(3.0, -7.0)])
  }

  oval(pen, theme.soil, point(0.0, 8.0), 125.0, 14.0)
}

fn draw_landmark(pen: Pen, place: Place, theme: Theme, outlook: Outlook) {
  match place {
    :garden => {
      draw_house(pen, point(-330.0, horizon), 3, "#f7e3c3", "#c96f56")
      draw_fence(pen, outlook)
    }
    :school => draw_house(pen, point(-390.0, horizon), 6, "#d9967c", "#77798c")
    :green => {
      draw_tower(pen, point(-318.0, horizon), "#e6dcc6", "#e6dcc6", "#8a8f9c")
      draw_house(pen, point(-300.0, horizon), 2, "#efe6d2", "#8a8f9c")
    }
    :seaside => {
      draw_water(pen, "#3fa7cf", 66.0, outlook)
      draw_tower(pen, point(-300.0, horizon), "#fffaf0", "#e8604f", "#35566b")
    }
    :orchard => draw_copse(foot => {
      line(pen, "#a9794c", 5.0, [foot, foot.moved(0.0, -30.0)])
      disc(pen, "#dd9450", foot.moved(0.0, -44.0), 23.0)
    })
    :river => draw_water(pen, "#b3a5d6", 30.0, outlook)
    :hill => draw_copse(foot => draw_fir(pen, "#9db8c2", foot))
    :midnight => {
      draw_copse(foot => draw_fir(pen, "#1f2754", foot))
      draw_house(pen, point(-260.0, horizon), 2, "#2f3568", "#1a1f48", glass: theme.sun)
    }
  }
}

fn draw_house(pen: Pen, foot: Point, windows: Int, wall: Str, roof: Str, glass: Str = "#a9cfe0") {
  width = 16.0 + 34.0 * F64(windows)
  eaves = foot.moved(0.0, -78.0)
  block(pen, wall, eaves, width, 78.0)
  block(pen, roof, eaves.moved(width - 34.0, -48.0), 12.0, 30.0)
  shape(pen, roof, [
    eaves.moved(-9.0, 1.0),
    eaves.moved(20.0, -34.0),
    eaves.moved(width - 20.0, -34.0),
    eaves.moved(width + 9.0, 1.0),
  ])
  for at in 0..windows {
    block(pen, glass, eaves.moved(16.0 + 34.0 * F64(at), 14.0), 18.0, 24.0, radius: 2.0)
  }
}

fn draw_tower(pen: Pen, foot: Point, wall: Str, stripe: Str, roof: Str) {
  for at in 0..5 {
    block(
      pen,
      if at % 2 == 0 { wall } else { stripe },
      foot.moved(-18.0, -28.0 * F64(at + 1)),
      36.0,
      29.0,
    )
  }

  block(pen, "#f5c860", foot.moved(-7.0, -134.0), 14.0, 16.0, radius: 5.0)
  shape(pen, roof, [foot.moved(-24.0, -140.0), foot.moved(0.0, -180.0), foot.moved(24.0, -140.0)])
}

fn draw_fence(pen: Pen, outlook: Outlook) {
  block(pen, "#eee6d6", point(-outlook.half_width, horizon - 24.0), outlook.half_width * 2.0, 5.0)
  var x = -outlook.half_width
  while x < outlook.half_width {
    block(pen, "#fdf8ec", point(x, horizon - 36.0), 10.0, 42.0, radius: 5.0)
    x += 19.0
  }
}

fn draw_water(pen: Pen, color: Str, depth: F64, outlook: Outlook) {
  block(pen, color, point(-outlook.half_width, horizon - depth), outlook.half_width * 2.0, depth)
  for at in 0..22 {
    x = mix(-1.0, 1.0, scatter(at, 8)) * outlook.half_width + 8.0 * (outlook.time + F64(at)).sin()
    glint = point(x, horizon - mix(4.0, depth - 4.0, scatter(at, 9)))
    line(pen, "rgb(255 255 255 / 0.5)", 2.0, [glint, glint.moved(18.0, 0.0)])
  }
}

fn draw_copse(draw_tree: fn(Point)) {
  for at in -6..=6 {
    draw_tree(point(F64(at) * 95.0 + 40.0 * scatter(at, 10), horizon + 12.0 * scatter(at, 11)))
  }
}

fn draw_fir(pen: Pen, color: Str, foot: Point) {
  for tier in [0.0, 1.0, 2.0] {
    (base, spread) = (foot.moved(0.0, -19.0 * tier), 24.0 - 5.0 * tier)
    shape(pen, color, [base.moved(-spread, 0.0), base.moved(0.0, -36.0), base.moved(spread, 0.0)])
  }
}

// This goes in front of everything else.
pub fn draw_weather(pen: Pen, theme: Theme, outlook: Outlook) {
  for at in 0..(if theme.weather == :snow { 60 } else { 14 }) {
    sway = (outlook.time * 0.9 + F64(at)).sin()
    x = mix(-1.0, 1.0, scatter(at, 12)) * outlook.half_width + 22.0 * sway
    fallen = (scatter(at, 13) + outlook.time * mix(0.04, 0.08, scatter(at, 14))).floor_mod(1.0)
    falling = point(x, mix(outlook.top - 10.0, 54.0, fallen))
    match theme.weather {
      :clear => return
      :leaves => oval(pen, theme.leaves[at % 3], falling, 5.5, 2.8, tilt: sway)
      :snow => disc(pen, "white", falling, 1.2 + 1.6 * scatter(at, 14))
      :fireflies => faded(pen, sway.abs(), () => {
        fly = point(x, -130.0 * scatter(at, 13) + 9.0 * (outlook.time + x / 40.0).cos())
        disc(pen, "rgb(240 255 150 / 0.2)", fly, 7.0)
        disc(pen, "#f4ffa8", fly, 2.0)
      })
    }
  }
}
