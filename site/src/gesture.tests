import math { pi, tau }
import ./census { Census }
import ./drawing { most_points, most_strokes }
import ./point { length_of }
import ./sketches { at, circling, plant_of, square, stem, through }

fn follow(tool: Tool, reports: [Point]) -> Gesture {
  var gesture = Gesture(tool, reports[0])
  for report in reports { gesture.move_to(report) }
  gesture
}

fn drag(tool: Tool, corners: [(Int, Int)]) -> Gesture {
  follow(tool, corners.map(((x, y)) => at(x, y)))
}

test "the pen keeps a stroke's ends, and only takes the very point off a corner" {
  points = drag(:pen, [(0, 0), (200, 0), (200, 200)]).stroke().points
  expect points.first() == at(0, 0) and points.last() == at(200, 200)
  expect not points.has(at(200, 0)) and points.any(point => point.distance_to(at(200, 0)) < 7.0)
}

test "a press that only trembles leaves a dot" {
  expect drag(:pen, [(0, 0), (1, 2), (-2, 0)]).stroke().points == [at(0, 0)]
  expect drag(:pen, [(0, 0), (3, 0)]).stroke().points == [at(0, 0), at(3, 0)]
}

test "the egg lands where it's let go" {
  expect drag(:egg, [(0, 0), (30, 40)]).applied_to(Drawing {}) == Drawing { egg: at(30, 40) }
}

test "a quick swipe of the eraser takes each stroke that it crosses, and no other" {
  (near, far) = (through([(50, 0), (50, -400)]), through([(113, 0), (113, -400)]))
  drawing = Drawing { strokes: [stem(), far, near], egg: at(0, 0) }
  erased = drag(:eraser, [(-100, -200), (100, -200)]).applied_to(drawing)
  expect erased == Drawing { strokes: [far], egg: at(0, 0) }
}

test "erasing one stroke leaves another's bead where the knife put it" {
  cut = Stroke { ..square(), cut: 20 }
  erased = drag(:eraser, [(0, -100)]).applied_to(Drawing { strokes: [stem(), cut] })
  expect erased == Drawing { strokes: [cut] }
}

test "a sheet takes strokes up to each of its limits, and no further" {
  dot = drag(:pen, [(0, 0)])
  dots = Drawing { strokes: List.filled(most_strokes - 1, dot.stroke()) }
  expect dot.applied_to(dot.applied_to(dots) else panic("there was room")) is none

  // Each of these has 100 points.
  line = drag(:pen, [(0, 0), (396, 0)])
  lines = Drawing { strokes: List.filled(most_points / 100 - 1, line.stroke()) }
  expect dot.applied_to(line.applied_to(lines) else panic("there was room")) is none
}

test "the knife cuts the nearest loop where it's let go, and does nothing far from one" {
  drawing = Drawing { strokes: [stem(), square()] }
  cut = drag(:knife, [(0, -300), (50, -440)]).applied_to(drawing)
  expect cut == Drawing { strokes: [stem(), Stroke { ..square(), cut: 30 }] }
  expect drag(:knife, [(0, -300)]).applied_to(drawing) == drawing
}

// What the pen leaves on a sheet that has a stem from the egg up to the origin.
fn on_stem(pen: Gesture) -> Drawing {
  stemmed = Drawing { strokes: [through([(0, 400), (0, 0)])], egg: at(0, 400) }
  pen.applied_to(stemmed) else panic("there was room")
}

fn beads(drawing: Drawing) -> List<Point> {
  plant = plant_of(drawing)
  plant.beads.map(bead => plant.skeleton.joints[bead.joint].drawn)
}

fn has_one_bead_at(drawing: Drawing, spot: Point) -> Bool {
  beads(drawing) is [bead] and bead.distance_to(spot) <= 8.0
}

fn has_length(stroke: Stroke, length: F64) -> Bool {
  length_of(stroke.points).is_near(length, length / 100.0)
}

test "a circle is one plain loop, whether it stops short of its start, meets it or runs past it" {
  drawing = on_stem(follow(:pen, circling(each(350, 360, 375))))
  expect drawing.strokes[1].is_loop() and has_length(drawing.strokes[1], 754.0)
  expect has_one_bead_at(drawing, at(0, -240))
  expect Census.of(plant_of(drawing)).summary() == "2 strokes in 2 generations, with 1 loop opened"
}

test "a circle that runs past the outside of its start is closed by one small step inward" {
  drawing = on_stem(follow(:pen, circling(372, last_radius: 128.0)))
  circle = drawing.strokes[1]
  expect circle.is_loop() and has_length(circle, 786.0) and beads(drawing).size == 1
  ending = circle.points[circle.points.size - 3..]
  expect ending.all(point => point.y.is_near(-120.0, 1.0)) and ending[0].x > ending[1].x > 120.0
}

test "a circle that ends too far past its start stays open, with all its ink" {
  drawing = on_stem(follow(:pen, circling(390)))
  expect not drawing.strokes[1].is_loop() and has_length(drawing.strokes[1], 817.0)
  expect beads(drawing).size == 1
}

test "a square that runs past its start between two reports is one loop" {
  corners = [(100, -100), (100, 0), (-100, 0), (-100, -200), (100, -200), (100, -70)]
  drawing = on_stem(drag(:pen, corners))
  expect drawing.strokes[1].is_loop() and has_one_bead_at(drawing, at(0, -200))
  expect Census.of(plant_of(drawing)).loops == 1
}

test "the knife moves the only bead of a circle that ran past its start" {
  drawing = on_stem(follow(:pen, circling(375)))
  cut = drag(:knife, [(-120, -120)]).applied_to(drawing) else panic("a cut needs no room")
  expect has_one_bead_at(cut, at(-120, -120))
}

test "a leaf whose tails cross at its tip is one loop" {
  leaf = drag(:pen, [(-15, -215), (100, -100), (0, 0), (-100, -100), (12, -212)])
  expect Census.of(plant_of(on_stem(leaf))).loops == 1
}

type Percent = Int where -100 <= it <= 100
type Radius = Int where 12 <= it <= 400
type Degrees = Int where 0 <= it < 360
type ReportDegrees = Int where 1 <= it <= 12

// A round loop on top of the stem, drawn by a hand that ends near enough for the pen to close it.
// It ends past its start or short of it by `overrun`, and outside or inside it by `drift`.
data HandCircle {
  radius: Radius,
  start: Degrees,
  is_clockwise: Bool,
  between_reports: ReportDegrees,
  overrun: Percent,
  drift: Percent,
  wobble: Percent,
}

fn HandCircle.middle(self) -> Point { at(0, -@radius) }

fn HandCircle.direction(self) -> F64 {
  if @is_clockwise { 1.0 } else { -1.0 }
}

fn HandCircle.reports(self) -> List<Point> {
  radius = F64(@radius)
  closing_distance = (0.06 * tau * radius).clamp(14.0, 36.0)
  sweep = tau + 0.007 * F64(@overrun) * closing_distance / radius
  drift = 0.01 * F64(@drift) * min(0.3 * closing_distance, 0.1 * radius)
  wobble = 0.01 * F64(@wobble) * min(0.03 * radius, 6.0)
  moves = 360 / @between_reports
  List.filled_by(moves + 1, i => {
    share = F64(i) / F64(moves)
    angle = F64(@start) * pi / 180.0 + @direction() * sweep * share
    @middle() + Point.toward(angle) * (radius + drift * share + wobble * (3.0 * angle).sin())
  })
}

test "any round loop goes once round without turning back, and has one bead wherever it's cut" (
  circle: HandCircle,
  knife: Degrees,
) {
  drawing = on_stem(follow(:pen, circle.reports()))
  expect drawing.strokes[1].is_loop()

  // A step in or out to the start may lean back a little, but not by a line's width.
  spokes = drawing.strokes[1].points.map(point => point - circle.middle())
  var onward = 0.0, backward = 0.0
  for i in 1..spokes.size {
    (from, to) = (spokes[i - 1], spokes[i])
    turn = (from.x * to.y - from.y * to.x).atan2(from.x * to.x + from.y * to.y) * circle.direction()
    if turn > 0.0 { onward += turn } else { backward -= turn }
  }

  expect backward * F64(circle.radius) < 2.0 and (onward - backward).is_near(tau, 1e-6)
  expect beads(drawing).size == 1

  spot = circle.middle() + Point.toward(F64(knife) * pi / 180.0) * F64(circle.radius)
  cut = follow(:knife, [spot]).applied_to(drawing) else panic("a cut needs no room")
  expect cut.strokes[1].cut is not none and beads(cut).size == 1
}

type Tail = Int where 6 <= it <= 30
type Spread = Int where 35 <= it <= 70

// Each tail leans from upright by `spread` degrees. Tails that are closer together than these can
// be joined across their ends, which makes a second ring.
test "any leaf with crossed tails has one bead, wherever it's cut" (
  first: Tail,
  last: Tail,
  spread: Spread,
) {
  tip = at(0, -200)
  (right, left) =
    (Point.toward(F64(90 - spread) * pi / 180.0), Point.toward(F64(90 + spread) * pi / 180.0))
  reports = [
    tip - right * F64(first),
    tip + right * 120.0,
    at(0, 0),
    tip + left * 120.0,
    tip - left * F64(last),
  ]
  drawing = on_stem(follow(:pen, reports))
  expect beads(drawing).size == 1

  // The cuts are all along both sides of the tail, and on past the crossing.
  around = drawing.strokes[1].points.size - 1
  for cut in -16..=16 {
    expect beads(drawing.with_cut(1, cut.floor_mod(around))).size == 1
  }
}
