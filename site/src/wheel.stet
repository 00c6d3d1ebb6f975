// A browser sends no pointermove when the wheel scrolls something new under the pointer.
import browser
import ./geometry { Point, point }

// Runs `on.scroll` with whatever is under the pointer, each time that the wheel or a trackpad has
// scrolled the page or a part of it.
pub helper watch(on.scroll: Element) {
  // Where the pointer is, from a turn of the wheel until something else could be scrolling.
  var spot: Point? = none

  pub fn forget() { @spot = none }

  task listen {
    document.on_wheel(event => @spot = point(event.client_x, event.client_y), passive: true)
    document.on_pointermove(event => {
      if @spot is not none { @spot = point(event.client_x, event.client_y) }
    })
    document.on_keydown(_ => forget(), capture: true)
    document.on_pointerdown(_ => forget(), capture: true)
    document.on_scroll(_ => report(), capture: true)
    await until false
  }

  fn report() {
    at = @spot else return
    if document.element_from_point(at.x, at.y) is some(under) { on.scroll(under) }
  }
}
