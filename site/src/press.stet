// One press of a pointer on the sheet, from when it goes down until it's lifted.
import ./gesture { Gesture }
import ./point { Point }

// A press is a tap for as long as it stays this many of the screen's pixels from where it began.
const tap_reach = 10.0

// It's blind if they couldn't see what they were pressing on, because the plant wasn't open or this
// is the second press of a double.
pub type Press {
  pub readonly pointer_id: Int,
  pub readonly gesture: Gesture,
  pub readonly is_tap: Bool,
  first_pixel: Point,
  is_blind: Bool,
}

pub fn Press.new(pointer_id: Int, gesture: Gesture, pixel: Point, is_blind: Bool) -> Press {
  Press { pointer_id, gesture, is_tap: true, first_pixel: pixel, is_blind }
}

pub fn Press.move_to(edit self, point: Point, pixel: Point) {
  @gesture.move_to(point)

  // A touch screen reports fractions that aren't quite exact.
  @is_tap = @is_tap and @first_pixel.distance_to(pixel).round_to(2) <= tap_reach
}

// Whether lifting the pointer now would leave the drawing alone, whatever the tool.
pub fn Press.is_idle(self) -> Bool { @is_tap and @is_blind }
