// The colors and strokes that both canvases share.
import browser
import math { tau }
import ./course { Mark }
import ./geometry { Point }
import ./rhythm { Lean }

pub type Pen = CanvasRenderingContext2D

// These match the colors in style.css.
pub const paper = "#fffaf0"
pub const dark = "#2d2a32"

pub table lean_color(lean: Lean) -> Str {
  :back    => "#a8480b"
  :forward => "#1f5d8f"
}

pub table lean_tint(lean: Lean) -> Str {
  :back    => "#ffe0b8"
  :forward => "#d9eaf7"
}

pub table mark_color(mark: Mark) -> Str {
  :helps   => "#23803f"
  :hinders => "#c8324b"
}

// Wipes the canvas, and gives it one pixel for each of the screen's. Returns its size in CSS
// pixels, which is what the pen then draws in.
pub fn begin_frame(pen: Pen) -> (F64, F64) {
  canvas = pen.canvas
  (width, height) = (F64(canvas.client_width), F64(canvas.client_height))
  ratio = window.device_pixel_ratio
  (across, down) =
    ((width * ratio).to_int_clamped(1, 8192), (height * ratio).to_int_clamped(1, 8192))
  if canvas.width != across { canvas.width = across }
  if canvas.height != down { canvas.height = down }
  pen.set_transform(ratio, 0, 0, ratio, 0, 0)
  pen.clear_rect(0, 0, width, height)
  pen.line_cap = :round
  pen.line_join = :round
  (width, height)
}

pub fn disc(pen: Pen, color: Str, center: Point, radius: F64) {
  oval(pen, color, center, radius, radius)
}

pub fn oval(pen: Pen, color: Str, center: Point, across: F64, down: F64, tilt: F64 = 0.0) {
  pen.fill_style = color
  pen.begin_path()
  pen.ellipse(center.x, center.y, across, down, tilt, 0, tau)
  pen.fill()
}

pub fn block(pen: Pen, color: Str, corner: Point, width: F64, height: F64, radius: F64 = 0.0) {
  pen.fill_style = color
  pen.begin_path()
  pen.round_rect(corner.x, corner.y, width, height, radius)
  pen.fill()
}

pub fn line(pen: Pen, color: Str, width: F64, points: [Point]) {
  pen.stroke_style = color
  pen.line_width = width
  follow(pen, points)
  pen.stroke()
}

pub fn shape(pen: Pen, color: Str, corners: [Point]) {
  pen.fill_style = color
  follow(pen, corners)
  pen.fill()
}

fn follow(pen: Pen, points: [Point]) {
  pen.begin_path()
  for next in points { pen.line_to(next.x, next.y) }
}

pub fn write(
  pen: Pen,
  color: Str,
  text: Str,
  at: Point,
  size: F64,
  align: CanvasTextAlign = :center,
) {
  pen.fill_style = color
  pen.font = "700 {size}px ui-rounded, 'SF Pro Rounded', 'Trebuchet MS', system-ui, sans-serif"
  pen.text_align = align
  pen.text_baseline = :middle
  pen.fill_text(text, at.x, at.y)
}

// A tick or a cross, so that a mark doesn't depend on its color alone.
pub fn draw_mark(pen: Pen, mark: Mark, at: Point, size: F64) {
  (color, width) = (mark_color(mark), size / 2.0)
  match mark {
    :helps => line(pen, color, width, [
      at.moved(-size, 0.0),
      at.moved(-size / 3.0, size * 0.8),
      at.moved(size, -size),
    ])
    :hinders => {
      arm = size * 0.85
      line(pen, color, width, [at.moved(-arm, -arm), at.moved(arm, arm)])
      line(pen, color, width, [at.moved(-arm, arm), at.moved(arm, -arm)])
    }
  }
}

// Runs `draw` with the origin at `at`, turned counterclockwise by `degrees` and scaled by `size`.
pub fn placed(pen: Pen, at: Point, degrees: F64, size: F64, draw: fn()) {
  pen.save()
  pen.translate(at.x, at.y)
  pen.rotate(-degrees.to_radians())
  pen.scale(size, size)
  draw()
  pen.restore()
}

pub fn faded(pen: Pen, opacity: F64, draw: fn()) {
  pen.save()
  pen.global_alpha = pen.global_alpha * opacity.clamp(0.0, 1.0)
  draw()
  pen.restore()
}
