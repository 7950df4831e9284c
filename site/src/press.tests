import ./sketches { at }

// The sheet's units are the screen's pixels here.
fn press_through(pixels: [Point], is_blind: Bool) -> Press {
  var press = Press(1, Gesture(:pen, at(0, 0)), at(0, 0), is_blind)
  for pixel in pixels { press.move_to(pixel, pixel) }
  press
}

test "a press is a tap until it strays over 10 pixels, even if it comes back" {
  expect press_through([at(6, 8), Point { x: -10.004 }], false).is_tap
  expect not press_through([at(0, 11), at(0, 0)], false).is_tap
}

test "a press is idle only while it's both a tap and blind" {
  expect press_through([at(10, 0)], true).is_idle()
  expect not press_through([at(10, 0)], false).is_idle()
  expect not press_through([at(11, 0)], true).is_idle()
}
