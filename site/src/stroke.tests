fn trail(corners: [(Int, Int)]) -> List<Point> {
  corners.map(((x, y)) => Point { x: F64(x), y: F64(y) })
}

test "a trail's points are spread evenly, and its ends stay where they were" {
  stroke = Stroke.along(trail([(0, 0), (1, 0), (1, 0), (15, 0)]))
  expect stroke.points.map(point => point.x) == [0.0, 3.8, 7.5, 11.3, 15.0]
  expect not stroke.is_loop()
}

test "a tap is a dot" {
  expect Stroke.along(trail([(7, 9), (7, 9)])).points == [Point { x: 7.0, y: 9.0 }]
}

test "a line that comes back to its start is closed, and one that stops short of it isn't" {
  expect Stroke.along(trail([(0, 0), (50, 0), (50, 50), (0, 50), (0, 14)])).is_loop()
  expect not Stroke.along(trail([(0, 0), (50, 0), (50, 50), (0, 50), (0, 15)])).is_loop()
}

test "a big loop may miss its start by more" {
  expect Stroke.along(trail([(0, 0), (300, 0), (300, 300), (0, 300), (0, 36)])).is_loop()
  expect not Stroke.along(trail([(0, 0), (300, 0), (300, 300), (0, 300), (0, 37)])).is_loop()
}

test "a line that runs past its start is closed from where it came nearest, even between points" {
  around = [(0, 0), (0, 200), (200, 200), (200, -10)]
  expect Stroke.along(trail(around + [(-20, -10)]))
    == Stroke.along(trail(around + [(0, -10), (0, 0)]))
}

test "an overrun is dropped even if it turns toward the start again" {
  around = [(0, 0), (0, 200), (200, 200), (200, -10)]
  expect Stroke.along(trail(around + [(-30, -10), (-15, 0)]))
    == Stroke.along(trail(around + [(0, -10), (0, 0)]))
}

test "a figure of eight keeps both lobes, though it passed nearer to its start halfway" {
  eight = [(0, 0), (80, 60), (80, -60), (-80, 60), (-80, -10)]
  stroke = Stroke.along(trail(eight + [(15, -10)]))
  expect stroke.points == evenly_spaced(trail(eight + [(0, -10), (0, 0)])).map(snapped)
}

test "a scribble that never gets further from its start than the closing distance keeps its ink" {
  scribble = [(0, 0), (14, 0), (-10, 0), (0, 10), (0, -10)]
  expect Stroke.along(trail(scribble)).points
    == evenly_spaced(trail(scribble + [(0, 0)])).map(snapped)
}

test "the closing distance goes by all that was drawn, with the overrun" {
  // These are 425 and 426 long, so that the distance is between 25 and 26.
  around = [(0, 0), (100, 0), (100, 100), (0, 100)]
  expect Stroke.along(trail(around + [(0, -25)])) == Stroke.along(trail(around + [(0, 0)]))
  expect Stroke.along(trail(around + [(0, -26)])).points.last() == Point { y: -26.0 }
}

test "a short dash isn't taken for a loop, though its ends are close" {
  expect not Stroke.along(trail([(0, 0), (12, 0)])).is_loop()
}

test "a trail that leaves the sheet stops at its edge" {
  expect Stroke.along(trail([(3990, 0), (9000, 0)])).points.last() == Point { x: 4000.0 }
}

test "an opened loop begins and ends at the cut, and is as long as it was" {
  square = Stroke.along(trail([(0, 0), (40, 0), (40, 40), (0, 40), (0, 0)]))
  line = square.opened_at(20)
  corner = Point { x: 40.0, y: 40.0 }
  expect line.first() == corner and line.last() == corner
  expect length_of(line) == 160.0
}

test "no two points of a stroke are much more than a step apart" (
  first: (i8, i8),
  rest: List<(i8, i8)>,
) {
  corners = ([first] + rest).map(((x, y)) => (Int(x), Int(y)))
  points = Stroke.along(trail(corners)).points
  for i in 1..points.size { expect points[i - 1].distance_to(points[i]) <= step + 0.15 }
}

// Two of these, across and down, are within the least closing distance of the origin.
type Near = Int where -9 <= it <= 9

test "whatever the pen does close by, once it has come back to its start, leaves no trace" (
  wander: List<(i8, i8)>,
  overrun: List<(Near, Near)>,
) {
  out_and_back = [(0, 0)] + wander.map(((x, y)) => (Int(x), Int(y))) + [(70, -50), (0, 0)]
  ran_past = out_and_back + overrun.map(((x, y)) => (Int(x), Int(y)))
  expect Stroke.along(trail(ran_past)) == Stroke.along(trail(out_and_back))
}

test "the ink that closes any line never turns back by more than a right angle" (
  wander: List<(i8, i8)>,
  ending: List<(Near, Near)>,
  end: (Near, Near),
) {
  corners = [(0, 0), (70, -50)] + wander.map(((x, y)) => (Int(x), Int(y)))
  line = trail(corners + (ending + [end]).map(((x, y)) => (Int(x), Int(y))))
  closed = closed_up(line, 14.0)
  last_drawn = closed[closed.size - 2]
  before = closed[..closed.size - 2].last_where(point => point != last_drawn) else panic("no ink")
  (drawn, added) = (last_drawn - before, closed[closed.size - 1] - last_drawn)
  expect drawn.x * added.x + drawn.y * added.y >= -1e-6
}

test "a line is closed just if it ends near its start, and keeps all its ink that's further off" (
  wander: List<(i8, i8)>,
  ending: List<(Near, Near)>,
) {
  corners = wander.map(((x, y)) => (Int(x), Int(y))) + ending.map(((x, y)) => (3 * x, 3 * y))
  line = trail([(0, 0)] + corners)
  stroke = Stroke.along(line)
  distance = (0.06 * length_of(line)).clamp(14.0, 36.0)
  is_near = line[line.size - 1].length() <= distance
  if length_of(line) >= 44.0 { expect stroke.is_loop() == is_near }
  for spot in evenly_spaced(line) {
    if is_near and spot.length() <= distance { continue }
    expect stroke.points.any(point => point.distance_to(spot) <= step / 2.0 + 0.1)
  }
}
