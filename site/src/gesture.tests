import ./drawing { most_points, most_strokes }
import ./sketches { at, square, stem, through }

fn drag(tool: Tool, corners: [(Int, Int)]) -> Gesture {
  var gesture = Gesture(tool, at(corners[0].0, corners[0].1))
  for (x, y) in corners { gesture.move_to(at(x, y)) }
  gesture
}

test "the pen keeps a stroke's ends, and only takes the very point off a corner" {
  points = drag(:pen, [(0, 0), (200, 0), (200, 200)]).stroke().points
  expect points.first() == at(0, 0) and points.last() == at(200, 200)
  expect not points.has(at(200, 0)) and points.any(point => point.distance_to(at(200, 0)) < 7.0)
}

test "a press that only trembles is a tap" {
  expect drag(:pen, [(0, 0), (1, 2), (-2, 0)]).is_tap()
  expect not drag(:pen, [(0, 0), (3, 0)]).is_tap()
}

test "the egg lands where it's let go" {
  expect drag(:egg, [(0, 0), (30, 40)]).applied_to(Drawing {}) == Drawing { egg: at(30, 40) }
}

test "a quick swipe of the eraser takes each stroke that it crosses, and no other" {
  (near, far) = (through([(50, 0), (50, -400)]), through([(113, 0), (113, -400)]))
  drawing = Drawing { strokes: [stem(), far, near], egg: at(0, 0) }
  erased = drag(:eraser, [(-100, -200), (100, -200)]).applied_to(drawing)
  expect erased == Drawing { strokes: [far], egg: at(0, 0) }
}

test "a sheet takes strokes up to each of its limits, and no further" {
  dot = drag(:pen, [(0, 0)])
  dots = Drawing { strokes: List.filled(most_strokes - 1, dot.stroke()) }
  expect dot.applied_to(dot.applied_to(dots) else panic("there was room")) is none

  // Each of these has 100 points.
  line = drag(:pen, [(0, 0), (396, 0)])
  lines = Drawing { strokes: List.filled(most_points / 100 - 1, line.stroke()) }
  expect dot.applied_to(line.applied_to(lines) else panic("there was room")) is none
}

test "the knife cuts the nearest loop where it's let go, and does nothing far from one" {
  drawing = Drawing { strokes: [stem(), square()] }
  cut = drag(:knife, [(0, -300), (50, -440)]).applied_to(drawing)
  expect cut == Drawing { strokes: [stem(), Stroke { ..square(), cut: 30 }] }
  expect drag(:knife, [(0, -300)]).applied_to(drawing) == drawing
}
