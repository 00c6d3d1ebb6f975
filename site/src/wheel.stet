// A browser sends no pointermove when the wheel scrolls something new under the pointer.
import browser
import ./geometry { point }

// Runs `on.scroll` with whatever is under the pointer, each time that the wheel or a trackpad has
// scrolled the page or a part of it.
pub helper watch(on.scroll: Element) {
  var pointer = point(0.0, 0.0)

  // This is true from a turn of the wheel until something else could be scrolling.
  var is_wheeling = false

  pub fn forget() { @is_wheeling = false }

  task listen {
    document.on_pointermove(event => @pointer = point(event.client_x, event.client_y))
    document.on_wheel(event => turn(event.client_x, event.client_y), passive: true)
    document.on_keydown(_ => forget(), capture: true)
    document.on_pointerdown(_ => forget(), capture: true)
    document.on_scroll(_ => report(), capture: true)
    await until false
  }

  // A wheel's event drops the fractions of a pixel, which can put it over the wrong row's edge.
  fn turn(x: F64, y: F64) {
    if (x - @pointer.x).abs() >= 1.0 or (y - @pointer.y).abs() >= 1.0 { @pointer = point(x, y) }
    @is_wheeling = true
  }

  fn report() {
    if @is_wheeling and document.element_from_point(@pointer.x, @pointer.y) is some(under) {
      on.scroll(under)
    }
  }
}
