// Where the joints are once each bone has been turned by some angle from how it was drawn.
import ./point { Point }
import ./skeleton { Joint, Joints }
import ./stroke { SheetPoint, are_neighbors }

pub spec fn is_bone_kept(joints: [Joint], places: [Point], i: Int) -> Bool {
  parent = joints[i].parent
  keeps_length(places[parent], places[i], joints[parent].drawn, joints[i].drawn)
}

// Whether a bone from `a` to `b` is as long as it was drawn, but for rounding. Their squares differ
// by at most a millionth.
pub spec fn keeps_length(a: Point, b: Point, drawn_a: Point, drawn_b: Point) -> Bool {
  (squared_distance(a, b) - squared_distance(drawn_a, drawn_b)).abs() <= 1e-6
}

spec fn squared_distance(a: Point, b: Point) -> F64 {
  (b.x - a.x) * (b.x - a.x) + (b.y - a.y) * (b.y - a.y)
}

// Whether a joint's bone is the one that was drawn, turned clockwise by this angle.
pub spec fn is_bone_turned(joints: [Joint], places: [Point], i: Int, turn: F64) -> Bool {
  parent = joints[i].parent
  is_turned(places[parent], places[i], joints[parent].drawn, joints[i].drawn, turn)
}

// It may be a millionth out, across and down. `size` is 1 but for rounding, though the prover
// doesn't know that of a sine and a cosine.
spec fn is_turned(a: Point, b: Point, drawn_a: Point, drawn_b: Point, turn: F64) -> Bool {
  opaque

  if turn == 0.0 and a == drawn_a { return b == drawn_b }
  size = (turn.cos() * turn.cos() + turn.sin() * turn.sin()).sqrt()
  (cos, sin) = (turn.cos() / size, turn.sin() / size)
  (x, y) = (drawn_b.x - drawn_a.x, drawn_b.y - drawn_a.y)
  is_step(a, b, x * cos - y * sin, x * sin + y * cos)
}

spec fn is_step(a: Point, b: Point, across: F64, down: F64) -> Bool {
  (b.x - a.x - across).abs() <= 1e-6 and (b.y - a.y - down).abs() <= 1e-6
}

pub fn pose(joints: Joints, turns: [F64]) -> List<Point> {
  require turns.size == joints.size

  claim result.size == joints.size and result[0] == joints[0].drawn
  claim every i in 1..joints.size { is_bone_kept(joints, result, i) }
  claim every i in 1..joints.size { is_bone_turned(joints, result, i, turns[i]) }
  claim if every turn in turns { turn == 0.0 } {
    every i, joint in joints { result[i] == joint.drawn }
  }

  var places: List<Point> = [joints[0].drawn]
  for i in 1..joints.size {
    invariant places.size == i and every n, place in places { is_in_reach(place, n) }
    invariant every n in 1..i { is_bone_kept(joints, places, n) }
    invariant every n in 1..i { is_bone_turned(joints, places, n, turns[n]) }

    parent = joints[i].parent
    places.push(swing(places[parent], joints[parent].drawn, joints[i].drawn, turns[i]))
  }

  places
}

// No bone is 8 long, so this is as far out as a chain of that many could get.
spec fn is_in_reach(place: Point, bones: Int) -> Bool {
  place.x.abs() <= 4000.0 + 8.0 * F64(bones) and place.y.abs() <= 4000.0 + 8.0 * F64(bones)
}

// Where a bone ends if it starts at `start`, and is turned from how it was drawn.
fn swing(start: Point, drawn_start: SheetPoint, drawn_end: SheetPoint, turn: F64) -> Point {
  proved require are_neighbors(drawn_start, drawn_end)
  proved require start.x.abs() <= 1e7 and start.y.abs() <= 1e7

  claim keeps_length(start, result, drawn_start, drawn_end)
  claim is_turned(start, result, drawn_start, drawn_end, turn)
  claim (result.x - start.x).abs() <= 7.5 and (result.y - start.y).abs() <= 7.5
  claim if turn == 0.0 and start == drawn_start { result == drawn_end }

  // Adding up bones would leave a joint that has come to rest a rounding away from its place.
  if turn == 0.0 and start == drawn_start { return drawn_end }
  bone = Point { x: drawn_end.x - drawn_start.x, y: drawn_end.y - drawn_start.y }
  moved(start, turned(bone, normalized(Point.toward(turn))))
}

fn moved(start: Point, bone: Point) -> Point {
  proved require start.x.abs() <= 1e7 and start.y.abs() <= 1e7
  proved require bone.x.abs() <= 7.2 and bone.y.abs() <= 7.2

  claim (squared_distance(start, result) - bone.length_squared()).abs() <= 5e-7
  claim is_step(start, result, bone.x, bone.y)

  end = Point { x: start.x + bone.x, y: start.y + bone.y }
  proof near_squares(end.x - start.x, end.y - start.y, bone)
  end
}

proof fn near_squares(x: F64, y: F64, bone: Point) {
  require bone.x.abs() <= 7.2, bone.y.abs() <= 7.2, x.abs() <= 7.3, y.abs() <= 7.3
  require (x - bone.x).abs() <= 1e-8, (y - bone.y).abs() <= 1e-8

  claim (x * x + y * y - bone.length_squared()).abs() <= 5e-7
}

fn turned(bone: Point, direction: Point) -> Point {
  proved require bone.x.abs() <= 5.0 and bone.y.abs() <= 5.0 and is_unit(direction)

  claim (result.length_squared() - bone.length_squared()).abs() <= 1e-10
  claim result.x.abs() <= 7.2 and result.y.abs() <= 7.2

  Point {
    x: bone.x * direction.x - bone.y * direction.y,
    y: bone.x * direction.y + bone.y * direction.x,
  }
}

spec fn is_unit(direction: Point) -> Bool {
  direction.x.abs() <= 1.01
    and direction.y.abs() <= 1.01
    and (direction.length_squared() - 1.0).abs() <= 1e-14
}

// Scaling a direction makes it a pure turn, however exact its sine and cosine were.
fn normalized(direction: Point) -> Point {
  require direction.x.abs() <= 1.0, direction.y.abs() <= 1.0, direction.length() >= 0.5

  claim is_unit(result)

  Point { x: direction.x / direction.length(), y: direction.y / direction.length() }
}
