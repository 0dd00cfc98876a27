// Drops the second half of a double click or tap, if the first took away what it was on. Stet drops
// only the click, and the chart, the arrow buttons and the tide curve don't wait for that.
import browser
import ./rules/grid { Point }

// In milliseconds from the end of the first press, and in pixels.
const longest_gap = 750.0
const furthest_slip = 40.0

data Click { on: Element, place: Point, time: F64 }

var last_click: Click? = none
var is_dropping = false

// These listeners hear each event before anything in the page does.
pub fn listen() {
  window.on_pointerdown(event => {
    @is_dropping = is_second_half(event)
    if @is_dropping { drop(event) }
  }, capture: true)

  window.on_mousedown(event => if @is_dropping { drop(event) }, capture: true)
  window.on_touchstart(event => if @is_dropping { drop(event) }, capture: true, passive: false)
  window.on_pointerup(event => if not @is_dropping { note_click(event) }, capture: true)

  // A panel that Escape has closed wasn't closed by the click before that.
  window.on_keydown(event => if not event.repeat { @last_click = none }, capture: true)

  // A click that a key makes has no count.
  window.on_click(event => if @is_dropping and event.detail > 0 { drop(event) }, capture: true)
}

// A button that stays may change its icon.
fn note_click(event: browser.PointerEvent) {
  target = event.target_element else return
  on: Element = target.closest("button") else target
  @last_click = Click { on, place: place_of(event), time: time_of(event) }
}

fn is_second_half(event: browser.PointerEvent) -> Bool {
  @last_click is some(first)
    and not first.on.is_connected
    and time_of(event) - first.time <= longest_gap
    and (place_of(event) - first.place).length() <= furthest_slip
}

fn place_of(event: browser.PointerEvent) -> Point { Point { x: event.client_x, y: event.client_y } }

// A busy page hears an event late, so this goes by its age. Its stamp alone would do, but that
// doesn't follow a test's clock.
fn time_of(event: Event) -> F64 {
  age = Event("now").time_stamp - event.time_stamp
  window.performance.now() - age
}

fn drop(event: Event) {
  event.prevent_default()
  event.stop_immediate_propagation()
}
