// The ride as a wave, with a column for each beat: first the queued letters, then the ones that are
// being tried, and then the signs for what would suit her next.
import browser
import ./course { Beat, end_of }
import ./game
import ./geometry { Point, ease, point }
import ./ink { Pen, block, disc, faded, line, write }
import ./performance { beat_ms }
import ./playgrounds { Playground }
import ./prizes
import ./swing { Tenths, degrees }
import ./tryout
import ./words

const margin = 14.0
const wave_top = 10.0
const letters_height = 50.0
const branch_color = "#8a5a2b"

type Kind = queued | draft | sign
data Column { kind: Kind, label: Text, beat: Beat, starts_word: Bool = false }

live columns = queued_columns() + draft_columns() + sign_columns()

fn queued_columns() -> List<Column> {
  game.current.turns.flat_map(turn => spelled(:queued, turn.word, turn.beats))
}

fn draft_columns() -> List<Column> { spelled(:draft, tryout.draft, tryout.draft_beats) }

fn spelled(kind: Kind, word: Str, beats: [Beat]) -> List<Column> {
  List.filled_by(word.size, at => Column {
    kind,
    label: word[at..at + 1],
    beat: beats[at],
    starts_word: at == 0,
  })
}

fn sign_columns() -> List<Column> {
  :to_follow(beats) = tryout.draft_signs else return []
  beats.map(beat => Column { kind: :sign, label: words.sign_of(beat.lean), beat })
}

// `first` is the beat at the left edge, `step` is a column's width, and `range` is the angle at the
// top of the wave.
data Camera { first: F64, step: F64, range: F64, width: F64, height: F64 }

fn Camera.x(self, beats: F64) -> F64 { margin + (beats - @first) * @step }

fn Camera.floor(self) -> F64 { @height - letters_height }

fn Camera.y(self, degrees: F64) -> F64 {
  half = (@floor() - wave_top) / 2.0
  wave_top + half - degrees / @range * half
}

fn beats_played() -> F64 { F64(game.show.elapsed_ms) / F64(beat_ms) }

// The chart follows the word that's being tried, or else the girl. At the end it shows the whole
// ride.
fn wanted_camera(width: F64, height: F64) -> Camera {
  room = max(width - 2.0 * margin, 1.0)
  tallest = @columns.map(column => column.beat.after.motion.height()).max() else 0
  range = F64(max(game.current.course.branch, tallest)) / 10.0 * 1.12
  usual_step = if width < 600.0 { 21.0 } else { 30.0 }
  if game.has_stepped_off {
    return Camera {
      first: 0.0,
      step: min(usual_step, room / F64(@columns.size)),
      range,
      width,
      height,
    }
  }

  // The warning that there's no safe way has to be seen whole.
  spare_columns = if tryout.draft_signs == :no_safe_way { 7 } else { 3 }
  focus = if tryout.draft.is_empty() {
    beats_played() + 12.0
  } else {
    F64(game.beats.size + max(tryout.draft.size + spare_columns, 12))
  }

  Camera { first: max(focus - room / usual_step, 0.0), step: usual_step, range, width, height }
}

fn Camera.approach(self, wanted: Camera, seconds: F64) -> Camera {
  Camera {
    ..wanted,
    first: ease(@first, wanted.first, seconds, 0.15),
    step: ease(@step, wanted.step, seconds, 0.15),
    range: ease(@range, wanted.range, seconds, 0.15),
  }
}

pub view Chart() {
  live spoken_signs: Text = match tryout.draft_signs {
    :to_follow(beats) => "Best next: {beats.map(beat => Text(beat.lean.name)).join(", ")}."
    :step_off => "She could step off here."
    :too_high => "That's too high for her."
    :no_safe_way => "No safe way from here."
    none => "That's too long to be one of her words."
  }

  <canvas
    id="chart"
    role="img"
    aria-label="Her swing, beat by beat. {@spoken_signs}"
    on.mount={await animate(element)}
  ></canvas>
}

fn animate(canvas: HTMLCanvasElement) {
  pen = canvas.get_context("2d") else return
  var last_camera: Camera? = none, last_frame = 0.0
  loop {
    now = await Window.next_frame()
    (width, height) = ink.begin_frame(pen)
    wanted = wanted_camera(width, height)
    camera = (last_camera else wanted).approach(wanted, (now - last_frame) / 1000.0)
    draw(pen, camera)
    last_camera = camera
    last_frame = now
  }
}

fn draw(pen: Pen, camera: Camera) {
  for at, column in @columns {
    if -camera.step < camera.x(F64(at)) < camera.width { draw_column(pen, camera, at, column) }
  }

  // The wave is drawn from the right, so that the prize isn't covered by the beat after it.
  draw_targets(pen, camera)
  for at, column in reverse @columns {
    if -camera.step < camera.x(F64(at)) < camera.width { draw_wave(pen, camera, at, column) }
  }

  draw_labels(pen, camera)
  rider = point(camera.x(beats_played()), camera.y(game.show.degrees()))
  disc(pen, ink.paper, rider, 7.5)
  disc(pen, ink.dark, rider, 5.0)
}

fn draw_column(pen: Pen, camera: Camera, at: Int, column: Column) {
  (left, lean) = (camera.x(F64(at)), column.beat.lean)
  faded(pen, if column.kind == :sign { 0.16 } else { 0.5 }, () => {
    block(pen, ink.lean_tint(lean), point(left, 0.0), camera.step, camera.floor())
  })

  // The shaded band is her height, so a letter that widens it is pumping.
  (before, after) = (column.beat.before.motion.height(), column.beat.after.motion.height())
  ink.shape(
    pen,
    if column.kind == :sign { "rgb(45 42 50 / 0.03)" } else { "rgb(45 42 50 / 0.09)" },
    [
      point(left, level(camera, before)),
      point(left + camera.step, level(camera, after)),
      point(left + camera.step, level(camera, -after)),
      point(left, level(camera, -before)),
    ],
  )

  if column.starts_word {
    line(pen, "#b9ab90", 1.0, [point(left, 0.0), point(left, camera.height - 6.0)])
  }

  // A whole ride on a phone leaves no room for letters.
  if camera.step >= 11.0 {
    draw_tile(pen, column, point(left + camera.step / 2.0, camera.floor() + 17.0), camera.step)
  }
}

fn draw_tile(pen: Pen, column: Column, center: Point, step: F64) {
  lean = column.beat.lean
  corner = center.moved(1.5 - step / 2.0, -13.0)
  faded(pen, if column.kind == :sign { 0.45 } else { 1.0 }, () => {
    block(pen, ink.lean_tint(lean), corner, step - 3.0, 26.0, radius: 5.0)
  })

  if column.kind == :draft {
    pen.stroke_style = ink.lean_color(lean)
    pen.line_width = 1.5
    pen.stroke()
  }

  write(pen, ink.lean_color(lean), column.label, center.moved(0.0, 1.0), min(16.0, step * 0.75))
  if column.kind != :sign {
    ink.draw_mark(pen, column.beat.mark, center.moved(0.0, 23.0), 4.0)
  }
}

// The line that she has to touch, and the band that she has to end inside.
fn draw_targets(pen: Pen, camera: Camera) {
  course = game.current.course
  (top, bottom) = (level(camera, course.step_off), level(camera, -course.step_off))
  block(pen, "rgb(35 128 63 / 0.14)", point(0.0, top), camera.width, bottom - top)
  branch = level(camera, course.branch)
  dashed(pen, [6.0, 6.0], () => line(pen, branch_color, 1.5, [
    point(0.0, branch),
    point(camera.width, branch),
  ]))
}

fn draw_labels(pen: Pen, camera: Camera) {
  under = point(camera.x(F64(game.beats.size + tryout.draft.size)) + 3.0, camera.floor() + 40.0)
  if tryout.draft_signs is :to_follow(_) {
    write(pen, "#756b58", "the rhythm she needs next", under, 11.0, align: :left)
  } else if tryout.draft_signs == :no_safe_way {
    write(pen, ink.mark_color(:hinders), "no safe way from here", under, 11.0, align: :left)
  }

  course = game.current.course
  right = camera.width - 8.0
  (prize, step_off) = goal_labels(game.playground)
  write(
    pen,
    branch_color,
    prize,
    point(right, level(camera, course.branch) + 10.0),
    11.0,
    align: :right,
  )
  write(
    pen,
    ink.mark_color(:helps),
    step_off,
    point(right, level(camera, -course.step_off) + 9.0),
    11.0,
    align: :right,
  )
}

fn goal_labels(playground: Playground) -> (Text, Text) {
  course = playground.course
  ("{playground.prize} {degrees(course.branch)}", "step off {degrees(course.step_off)}")
}

fn level(camera: Camera, angle: Tenths) -> F64 { camera.y(F64(angle) / 10.0) }

fn draw_wave(pen: Pen, camera: Camera, at: Int, column: Column) {
  beat = column.beat
  path = List.filled_by(13, part => {
    fraction = F64(part) / 12.0
    angle = game.current.course.swing.degrees_during(beat.before.motion, beat.lean, fraction)
    point(camera.x(F64(at) + fraction), camera.y(angle))
  })

  match column.kind {
    :queued => line(pen, ink.mark_color(beat.mark), 3.0, path)
    :draft => dashed(pen, [4.0, 5.0], () => line(pen, ink.mark_color(beat.mark), 2.5, path))
    :sign => line(pen, "#cfc5b0", 1.5, path)
  }

  if beat.touches_branch() {
    touch = path.min_by(spot => spot.y) else return
    faded(pen, if column.kind == :sign { 0.5 } else { 1.0 }, () => {
      ink.placed(pen, touch, 0.0, 0.6, () => prizes.draw(pen, game.place))
    })
  }
}

fn dashed(pen: Pen, pattern: [F64], draw_line: fn()) {
  pen.save()
  pen.set_line_dash(pattern)
  draw_line()
  pen.restore()
}
