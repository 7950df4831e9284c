// The tool that's picked, and the press that's being made with it. Any other finger is ignored.
import ./gesture { Gesture, Tool }
import ./player
import ./point { Point }
import ./press { Press }
import ./visit

pub var tool = Tool.pen

var held: Press? = none
pub live is_down = @held is not none

// What lifting the pointer would do.
pub live acting_gesture = if @held is some(press) and not press.is_idle() {
  some(press.gesture)
} else {
  none
}

pub fn pick(tool: Tool) { @tool = tool }

pub fn press(id: Int, point: Point, pixel: Point, is_second: Bool) {
  if visit.is_on or (@is_down and not is_held_by(id)) { return }
  is_blind = is_second or not player.is_open
  @held = Press(id, Gesture(@tool, point), pixel, is_blind)

  // The second press of a double doesn't even stop the hatching, while it's only a tap.
  if not is_second { player.show_open() }
}

pub fn move(id: Int, point: Point, pixel: Point) {
  if is_held_by(id) and edit @held is some(held) {
    was_tap = held.is_tap
    held.move_to(point, pixel)
    if was_tap and not held.is_tap { player.show_open() }
  }
}

// Returns the press that has ended, if it was this pointer's.
pub fn lift(id: Int) -> Press? {
  if is_held_by(id) { @held.take() } else { none }
}

pub fn lose(id: Int) {
  if is_held_by(id) { drop_press() }
}

pub fn drop_press() { @held = none }

fn is_held_by(id: Int) -> Bool { @held?.pointer_id == id }
