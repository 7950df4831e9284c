// One line of ink, as a row of points that are close enough together to bend smoothly.
import json { Json }
import ./point { Point, length_of, nearest_between }

// How far apart a stroke's points are put.
pub const step = 4.0

// Nothing can be drawn further than this from the middle of the sheet, across or down.
pub const sheet_reach = 4000.0

// A line that ends near to where it began is closed up into a loop, unless it's very short.
const shortest_loop = 44.0

// It's harder to meet the start of a big loop, above all with a finger.
fn closing_gap(length: F64) -> F64 { (length * 0.06).clamp(14.0, 36.0) }

pub type SheetPoint = Point where it.x.abs() <= sheet_reach and it.y.abs() <= sheet_reach

pub type Line = List<SheetPoint>
  where it.size >= 1 and every i in 1..it.size { are_neighbors(it[i - 1], it[i]) }

// Rounding can leave two points a little more than a step apart.
pub fn are_neighbors(a: Point, b: Point) -> Bool {
  (b.x - a.x).abs() <= 5.0 and (b.y - a.y).abs() <= 5.0
}

// A stroke of one point is a dot. `cut` is the point at which someone has asked to open a loop.
pub data Stroke { points: Line, cut: Size? = none }
pub Stroke is Json

// The stroke that follows a trail of the pointer, however far apart the trail's points are.
pub fn Stroke.along(trail: [Point]) -> Stroke {
  require trail.size >= 1

  var line: List<Point> = trail.map(snapped)
  length = length_of(line)
  gap = closing_gap(length)
  is_nearly_closed = line[0].distance_to(line[line.size - 1]) <= gap
  if is_nearly_closed and length >= shortest_loop { line = closed_up(line, gap) }
  Stroke { points: evenly_spaced(line).map(snapped) }
}

// The loop for a line that ends within `gap` of its start. Its last approach is all that was drawn
// since it was last further off than that. It's closed from where that came nearest to the start,
// since joining up from any later point would run back along the line.
fn closed_up(line: [Point], gap: F64) -> List<Point> {
  require line.size >= 1

  // No point that's further from the start than the gap is dropped, nor any point before one.
  claim every i, point in line {
    if point.distance_to(line[0]) > gap {
      i < result.size and identical(result[..i + 1], line[..i + 1])
    }
  }

  start = line[0]

  // A scribble that never left its start has made no approach.
  last_far =
    line.find_last_where(point => point.distance_to(start) > gap) else return line + [start]
  var kept = last_far + 1, nearest = line[last_far]
  for i in last_far + 1..line.size {
    invariant last_far < kept <= line.size

    spot = nearest_between(line[i - 1], line[i], start)
    if spot.distance_to(start) < nearest.distance_to(start) { (kept, nearest) = (i, spot) }
  }

  line[..kept] + [nearest, start]
}

// The nearest point that's on the sheet and in whole tenths. Tenths are finer than anyone can see,
// and keep a saved drawing small.
pub fn snapped(point: Point) -> SheetPoint {
  Point {
    x: point.x.round_to(1).clamp(-sheet_reach, sheet_reach),
    y: point.y.round_to(1).clamp(-sheet_reach, sheet_reach),
  }
}

// Points at equal distances along the line, at most a step apart, with the same two ends.
pub fn evenly_spaced(line: [Point]) -> List<Point> {
  claim if line is [from, to] and from.distance_to(to) <= step { result.size <= 2 }

  length = length_of(line)
  steps = (length / step).ceil().to_int_clamped(0)
  var spaced: List<Point> = [line[0]]
  var walked = 0.0
  for i in 1..line.size {
    invariant spaced.size <= max(steps, 1)

    stretch = line[i - 1].distance_to(line[i])
    while spaced.size < steps {
      invariant spaced.size <= max(steps, 1)

      due = length * F64(spaced.size) / F64(steps)
      if due > walked + stretch { break }
      spaced.push(line[i - 1].blend(line[i], (due - walked) / stretch))
    }

    walked += stretch
  }

  if steps > 0 { spaced.push(line[line.size - 1]) }
  spaced
}

pub fn is_closed(line: [SheetPoint]) -> Bool { line.size > 3 and line[0] == line[line.size - 1] }
pub fn Stroke.is_loop(self) -> Bool { is_closed(@points) }

// The same loop, as a line that begins and ends at its point number `cut`.
pub fn Stroke.opened_at(self, cut: Int) -> List<SheetPoint> {
  require @is_loop(), 0 <= cut < @points.size

  claim result.size == @points.size
  claim every i in 0..result.size {
    result[i] == @points[if cut + i < @points.size { cut + i } else { cut + i + 1 - @points.size }]
  }

  @points[cut..] + @points[1..cut + 1]
}

// Whether the line is this very stroke, from any starting point if it's a loop.
pub spec fn Stroke.is_traced_by(self, line: [SheetPoint]) -> Bool {
  if not @is_loop() { return line == @points }
  any cut in 0..@points.size { line == @points[cut..] + @points[1..cut + 1] }
}
