// Points and boxes on the sheet. Its middle is the origin, and y points down.
import json { Json }

pub data Point { x: F64 = 0.0, y: F64 = 0.0 }
pub Point is vector
pub Point is Json

// The point at a distance of 1 from the origin, at an angle that turns clockwise from the right.
pub fn Point.toward(angle: F64) -> Point { Point { x: angle.cos(), y: angle.sin() } }

pub fn Point.length_squared(self) -> F64 { @x * @x + @y * @y }
pub fn Point.length(self) -> F64 { @length_squared().sqrt() }
pub fn Point.angle(self) -> F64 { @y.atan2(@x) }

pub fn Point.distance_to(self, other: Point) -> F64 {
  (dx, dy) = (coarse(other.x - @x), coarse(other.y - @y))
  (dx * dx + dy * dy).sqrt()
}

// A processor takes some thirty times as long to square a number near 1e-160, and an egg's points
// can be that close together. This rounds such a number to 0, and leaves any over 1e-80 just as it
// is.
fn coarse(length: F64) -> F64 { length + 1e-100 - 1e-100 }

// The point that's `share` of the way from this one to the other.
pub fn Point.blend(self, other: Point, share: F64) -> Point { self + (other - self) * share }

// Where the straight line from one point to another comes nearest to the target.
pub fn nearest_between(from: Point, to: Point, target: Point) -> Point {
  (way, offset) = (to - from, target - from)
  along = way.x * offset.x + way.y * offset.y
  if along <= 0.0 { return from }
  if along >= way.length_squared() { return to }
  from.blend(to, along / way.length_squared())
}

pub fn length_of(line: [Point]) -> F64 {
  claim if line is [from, to] and from.distance_to(to) >= 0.0 { result == from.distance_to(to) }

  var length = 0.0
  for i in 1..line.size { length += line[i - 1].distance_to(line[i]) }
  length
}

pub data Bounds { left: F64, top: F64, right: F64, bottom: F64 }
pub Bounds is vector

pub fn Bounds.around(middle: Point, reach: F64) -> Bounds {
  Bounds {
    left: middle.x - reach,
    top: middle.y - reach,
    right: middle.x + reach,
    bottom: middle.y + reach,
  }
}

pub fn Bounds.enclosing(points: [Point]) -> Bounds {
  var bounds = Bounds.around(points.first() else Point {}, 0.0)
  for point in points { bounds = bounds.joined(Bounds.around(point, 0.0)) }
  bounds
}

pub fn Bounds.width(self) -> F64 { @right - @left }
pub fn Bounds.height(self) -> F64 { @bottom - @top }

pub fn Bounds.middle(self) -> Point {
  Point { x: (@left + @right) / 2.0, y: (@top + @bottom) / 2.0 }
}

pub fn Bounds.joined(self, other: Bounds) -> Bounds {
  Bounds {
    left: min(@left, other.left),
    top: min(@top, other.top),
    right: max(@right, other.right),
    bottom: max(@bottom, other.bottom),
  }
}

pub fn Bounds.widened(self, margin: F64) -> Bounds {
  Bounds {
    left: @left - margin,
    top: @top - margin,
    right: @right + margin,
    bottom: @bottom + margin,
  }
}

// It's 0 for a point that's inside.
pub fn Bounds.distance_to(self, point: Point) -> F64 {
  dx = coarse(max(max(@left - point.x, point.x - @right), 0.0))
  dy = coarse(max(max(@top - point.y, point.y - @bottom), 0.0))
  (dx * dx + dy * dy).sqrt()
}
