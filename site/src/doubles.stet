// When the second press of a double click or a double tap does nothing. All of that rule is here.
import browser
import ./gesture { Tool }
import ./point { Point }
import ./press { Press }

// A second press comes this soon after the first is let go, and this many pixels from it at most.
const most_pause_ms = 500.0
const mouse_reach = 10.0
const finger_reach = 24.0

// It does nothing if the first changed the tool or what's under the pointer, in one of three ways:
// 1. What it pressed has gone, moved or been covered, as `is_still_there` sees.
// 2. It clicked one of these buttons, which stay put but then act on something else.
// 3. It was a tap on the sheet that's in the table below.
const changing_buttons = ".main-button, .tool-button, .bring-back"

// An idle tap has stopped the hatching. Quick dots all count, and so does another try after a miss.
table is_changing_tap(is_idle: Bool, tool: Tool, has_changed_drawing: Bool) -> Bool {
  true  | _                 | _     => true
  false | :pen              | _     => false
  false | :egg              | _     => true
  false | :eraser or :knife | true  => true
  false | :eraser or :knife | false => false
}

// `has_changed` is for the second and third of those ways.
data First { pixel: Point, control: Element?, lifted_at: F64? = none, has_changed: Bool = false }

var first: First? = none

// Whether the latest press was a second one, whose click is to do nothing. A finger moves a slider
// with no click, so that has to ask.
pub var is_muted = false

// Whether this is a second press that's to do nothing.
pub fn is_second(press: PointerEvent) -> Bool {
  reach = if press.touch or press.pen { finger_reach } else { mouse_reach }
  @first is some(first)
    and first.lifted_at is some(lifted_at)
    and press.time_stamp - lifted_at <= most_pause_ms
    and first.pixel.distance_to(pixel_of(press)) <= reach
    and (first.has_changed or not is_still_there(first))
}

// The page and DialogFrame pass these two every press, after the sheet has had it. A listener on
// the window would hear them all, but the times of its events don't follow a test's clock.
pub fn note_press(press: PointerEvent) {
  @is_muted = is_second(press)
  if not @is_muted {
    @first = First { pixel: pixel_of(press), control: control_at(pixel_of(press)) }
  }
}

pub fn note_lift(lift: PointerEvent) {
  if not @is_muted and edit @first is some(first) { first.lifted_at = lift.time_stamp }
}

// The sheet reports each tap, since only it knows what that did.
pub fn note_tap(tap: Press, has_changed_drawing: Bool) {
  if is_changing_tap(tap.is_idle(), tap.gesture.tool, has_changed_drawing) { note_change() }
}

fn note_change() {
  if edit @first is some(first) { first.has_changed = true }
}

// A key or a new egg has come since the last press, so the next is no part of it.
pub fn forget_first() { @first = none }

// These come before any control's own handlers. A slider moves as the button goes down.
task watch_clicks {
  window.on_mousedown(event => mute(event), capture: true)
  window.on_click(event => if not mute(event) { note_click(event) }, capture: true)
  window.on_keydown(_ => forget_first(), capture: true)
  await until false
}

// Stops the event if it's a second press's, and returns whether it did. A key or a screen reader
// can click with no press, and then `detail`, the count of clicks, is 0.
fn mute(event: MouseEvent) -> ignorable Bool {
  if not @is_muted or event.detail == 0 { return false }
  event.prevent_default()
  event.stop_immediate_propagation()
  true
}

fn note_click(click: MouseEvent) {
  if click.target?.as<Element>()?.closest(changing_buttons) is not none { note_change() }
}

fn pixel_of(event: PointerEvent) -> Point { Point { x: event.client_x, y: event.client_y } }

fn is_still_there(first: First) -> Bool {
  control_at(first.pixel)?.is_same_node(first.control) else false
}

fn control_at(pixel: Point) -> Element? {
  element = try document.element_from_point(pixel.x, pixel.y)
  element.closest("button, label") else element
}
