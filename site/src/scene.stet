// The picture of the playground, with the girl on her swing.
import browser
import math { pi }
import ./acting { Acting }
import ./backdrop { Outlook }
import ./game
import ./geometry { Point, mix, point, smooth }
import ./girl
import ./ink { Pen, block, disc, faded, line, oval, placed }
import ./prizes
import ./rig { Rig }
import ./themes { theme_of }
import ./trees

// At least this much of the playground is always in view.
const least_width = 720.0
const least_height = 420.0
const ground_depth = 44.0

pub view Scene() {
  <canvas
    id="scene"
    role="img"
    aria-label="{game.playground.title}, with a girl on a swing"
    on.mount={await animate(element)}
  ></canvas>
}

fn animate(canvas: HTMLCanvasElement) {
  pen = canvas.get_context("2d") else return
  var acting = Acting {}, last_frame = await Window.next_frame()
  loop {
    now = await Window.next_frame()
    acting.follow(game.show, (now - last_frame) / 1000.0)
    last_frame = now
    is_calm = Window.matches_media("(prefers-reduced-motion: reduce)")
    draw(pen, acting, if is_calm { 0.0 } else { now / 1000.0 })
  }
}

fn draw(pen: Pen, acting: Acting, time: F64) {
  (width, height) = ink.begin_frame(pen)
  zoom = min(width / least_width, height / least_height)
  rig = Rig(game.playground.course)
  theme = theme_of(game.place)
  outlook = Outlook { half_width: width / zoom / 2.0, top: ground_depth - height / zoom, time }
  placed(pen, point(width / 2.0, height - ground_depth * zoom), 0.0, zoom, () => {
    backdrop.draw(pen, game.place, theme, outlook)
    trees.draw_prize_tree(pen, theme, rig, 9.0 * wobble(acting.since_prize, 16.0, 3.0))
    trees.draw_support(pen, theme, rig)
    draw_sweep(pen, rig, acting)
    draw_rider(pen, rig, acting, theme.rope)
    draw_prize(pen, rig, acting, time)
    trees.draw_burst(pen, theme, rig.prize(), acting.since_prize)
    backdrop.draw_weather(pen, theme, outlook)
    draw_bubble(pen, rig, acting)
  })
}

// A shake that starts from nothing and dies away.
fn wobble(seconds: F64, speed: F64, damping: F64) -> F64 {
  (seconds * speed).sin() * (-seconds * damping).exp()
}

// A band along the seat's path shows how high she's swinging.
fn draw_sweep(pen: Pen, rig: Rig, acting: Acting) {
  height = F64(game.position.motion.height()) / 10.0
  path = List.filled_by(41, at => rig.seat(mix(-height, height, F64(at) / 40.0)))
  faded(pen, 0.36 - acting.since_step_off, () => line(pen, "white", 12.0, path))
}

fn draw_rider(pen: Pen, rig: Rig, acting: Acting, rope_color: Str) {
  hop = hop_share(acting)
  rope_angle =
    acting.degrees * (acting.since_step_off * 4.0).cos() * (-acting.since_step_off * 0.6).exp()
  at = rider_position(rig, acting)

  // She stretches her legs for the branch, whichever way she's leaning.
  tuck = mix(acting.lean, -1.0, smooth((acting.degrees - rig.branch + 14.0) / 12.0))
  pose = girl.seated(acting.lean, tuck).toward(girl.cheering, hop)

  oval(pen, "rgb(0 0 0 / 0.13)", point(at.x, 8.0), 26.0 * rig.size, 4.0 * rig.size)
  line(pen, rope_color, 1.8 * rig.size, [rig.pivot, rig.seat(rope_angle)])
  placed(pen, rig.seat(rope_angle), rope_angle, rig.size, () => girl.draw_seat(pen))
  placed(pen, at, acting.degrees * (1.0 - hop), rig.size, () => {
    girl.draw(pen, pose, acting.flutter * (1.0 - hop), acting.since_prize > 0.0)
  })
}

// The prize drops into her lap, and she holds it up once she has stepped off.
fn draw_prize(pen: Pen, rig: Rig, acting: Acting, time: F64) {
  if acting.since_prize == 0.0 {
    disc(pen, "rgb(255 255 255 / 0.4)", rig.prize(), 24.0 + 2.5 * (time * 3.0).sin())
    line(pen, "#5d4a3a", 1.5, [rig.prize().moved(0.0, -24.0), rig.prize()])
  }

  raised = rider_position(rig, acting).moved(21.0 * rig.size, -37.0 * rig.size)
  held = rig.aboard(acting.degrees, point(11.0, -16.0)).toward(raised, hop_share(acting))
  caught = smooth(acting.since_prize / 0.55)
  at = rig.prize().toward(held, caught).moved(0.0, -45.0 * (caught * pi).sin())
  placed(pen, at, 0.0, mix(1.1, 0.55 * rig.size, caught), () => prizes.draw(pen, game.place))
}

fn hop_share(acting: Acting) -> F64 { smooth(acting.since_step_off / 0.6) }

fn rider_position(rig: Rig, acting: Acting) -> Point {
  hop = hop_share(acting)
  landing = point(36.0 * rig.size, 8.0 - 38.0 * rig.size)
  rig.seat(acting.degrees).toward(landing, hop).moved(0.0, -(hop * pi).sin() * 22.0 * rig.size)
}

// She calls out the letter that she's on, and asks for more when she has run out.
fn draw_bubble(pen: Pen, rig: Rig, acting: Acting) {
  if game.has_stepped_off { return }
  head = rig.aboard(acting.degrees, point(acting.lean * 22.0 - 6.0, -48.0))
  corner = head.moved(-10.0 * rig.size, -10.0 * rig.size - 8.0)
  if game.is_playing and game.show.now() is some(now) {
    placed(pen, corner, 0.0, mix(0.7, 1.0, smooth(now.fraction * 5.0)), () => {
      draw_balloon(pen, 46.0)
      block(pen, ink.lean_color(now.beat.lean), point(-43.0, -43.0), 40.0, 40.0, radius: 11.0)
      ink.write(pen, ink.paper, now.letter, point(-23.0, -21.0), 28.0)
      disc(pen, ink.paper, point(0.0, -44.0), 12.0)
      ink.draw_mark(pen, now.beat.mark, point(0.0, -44.0), 6.0)
    })
  } else {
    // The question is wide, and she may be waiting near the edge of the picture.
    placed(pen, point(max(corner.x, 150.0 - least_width / 2.0), corner.y), 0.0, 1.0, () => {
      draw_balloon(pen, 142.0)
      question = if game.beats.is_empty() { "First word?" } else { "Next word?" }
      ink.write(pen, ink.dark, question, point(-71.0, -22.0), 19.0)
    })
  }
}

// A speech balloon, with its bottom right corner at the origin.
fn draw_balloon(pen: Pen, width: F64) {
  ink.shape(pen, ink.paper, [point(-20.0, -2.0), point(4.0, 8.0), point(-3.0, -16.0)])
  block(pen, ink.paper, point(-width, -46.0), width, 46.0, radius: 14.0)
}
