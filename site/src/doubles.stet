// Keeps the second click of a double click or a double tap from acting on what the first has put
// under the pointer.
import browser
import ./point { Point }

// A second press comes this soon after the first is let go, and this many pixels from it at most.
const most_pause_ms = 500.0
const mouse_reach = 10.0
const finger_reach = 24.0

data First { pixel: Point, control: Element?, lifted_at: F64? = none, has_changed: Bool = false }

var first: First? = none

// Whether the latest press was a second one, whose click is to do nothing. A finger moves a slider
// with no click, so that has to ask.
pub var is_muted = false

pub fn is_second(press: PointerEvent) -> Bool {
  reach = if press.touch or press.pen { finger_reach } else { mouse_reach }
  @first is some(first)
    and first.lifted_at is some(lifted_at)
    and press.time_stamp - lifted_at <= most_pause_ms
    and first.pixel.distance_to(pixel_of(press)) <= reach
    and (first.has_changed or not is_still_there(first))
}

// These two hear every press, after the sheet has. A dialog keeps its presses from the page, so
// each calls them too.
pub fn note_press(press: PointerEvent) {
  @is_muted = is_second(press)
  if not @is_muted {
    @first = First { pixel: pixel_of(press), control: control_at(pixel_of(press)) }
  }
}

pub fn note_lift(lift: PointerEvent) {
  if not @is_muted and edit @first is some(first) { first.lifted_at = lift.time_stamp }
}

// A control that goes, moves or is covered is noticed here. This is for a press that changes what
// the very same control, or the sheet, would do next.
pub fn ignore_second() {
  if edit @first is some(first) { first.has_changed = true }
}

// Something else has happened since the last press, so the next is no part of it.
pub fn forget_first() { @first = none }

// These come before any control's own handlers. A slider moves as the button goes down.
task mute_clicks {
  window.on_mousedown(event => mute(event), capture: true)
  window.on_click(event => mute(event), capture: true)
  window.on_keydown(_ => forget_first(), capture: true)
  await until false
}

// A key or a screen reader can click with no press, and then `detail`, the count of clicks, is 0.
fn mute(event: MouseEvent) {
  if not @is_muted or event.detail == 0 { return }
  event.prevent_default()
  event.stop_immediate_propagation()
}

fn pixel_of(event: PointerEvent) -> Point { Point { x: event.client_x, y: event.client_y } }

fn is_still_there(first: First) -> Bool {
  control_at(first.pixel)?.is_same_node(first.control) else false
}

fn control_at(pixel: Point) -> Element? {
  element = try document.element_from_point(pixel.x, pixel.y)
  element.closest("button, label") else element
}
