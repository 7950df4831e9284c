import ./pose { pose }
import ./sketches { Cell, Scribble, angle_at, at, on_grid, skeleton_of, square, stem, through }
import ./specimens { Specimen }

fn coiled(skeleton: Skeleton) -> List<Point> {
  pose(skeleton.joints, Coil(skeleton).turns(skeleton, List.filled(skeleton.joints.size, 1.0)))
}

// The circle through three points, as its middle and its radius.
fn circle_through(a: Point, b: Point, c: Point) -> (Point, F64) {
  (u, v) = (b - a, c - a)
  divisor = 2.0 * (u.x * v.y - u.y * v.x)
  x = (v.y * u.length_squared() - u.y * v.length_squared()) / divisor
  y = (u.x * v.length_squared() - v.x * u.length_squared()) / divisor
  (a + Point { x, y }, x.hypot(y))
}

test "any drawing coils up inside one circle that stands on the egg's foot" (
  scribbles: List<Scribble>,
  egg: (Cell, Cell),
) {
  skeleton = skeleton_of(scribbles.map(scribble => scribble.stroke()), on_grid(egg))
  radius = Coil(skeleton).radii[0]
  middle = on_grid(egg) - Point { y: radius }
  for place in coiled(skeleton) { expect place.distance_to(middle) <= radius + 1e-6 }
}

test "a stem's coil is tightest at its tip, whichever way it was drawn" {
  for stroke in [stem(), through([(0, -400), (0, 0)])] {
    places = coiled(skeleton_of([stroke]))
    radii = [2, 30, 60, 98].map(i => circle_through(places[i], places[i + 1], places[i + 2]).1)
    expect radii == radii.sorted().reversed()
    expect radii[0] > 40.0 and radii[3] < 8.0
  }
}

test "each branch lies inside the curl that its parent has at their join" {
  twigs = [through([(0, -100), (150, -160)]), through([(0, -240), (-120, -300)])]
  skeleton = skeleton_of([stem(), square()] + twigs)
  places = coiled(skeleton)
  for limb in skeleton.limbs[1..] {
    join = limb.attachment
    (middle, radius) = circle_through(places[join - 2], places[join - 1], places[join])
    for point in 0..limb.branch.line.size {
      expect places[limb.joint_at(point)].distance_to(middle) <= radius + 1e-6
    }
  }
}

// The places of a limb and its thread, and of all that grows from it in any generation.
fn carried_by(skeleton: Skeleton, number: Int, places: [Point]) -> List<Point> {
  var carried = List<Point>()
  var family = Set.of([number])
  for i, limb in skeleton.limbs {
    if limb.branch.parent is :branch(join) and family.has(join.branch) { family.add(i) }
    if family.has(i) { carried.extend(places[limb.thread..limb.end()]) }
  }

  carried
}

// This goes by the places alone, so it needs a join that's two points or more along an arm. The
// parent's curl is the circle through those three. The true curl tightens a little between them, so
// a branch may reach past that by less than half a unit, which is well under the parent's own ink.
fn expect_tucked_in(skeleton: Skeleton) {
  places = coiled(skeleton)
  for number, limb in skeleton.limbs {
    :branch(join) = limb.branch.parent else continue
    parent = skeleton.limbs[join.branch]
    from_root = join.point - parent.branch.root
    if from_root.abs() < 2 { continue }
    curl =
      [2, 1, 0].map(back => places[parent.joint_at(join.point - back * from_root.clamp(-1, 1))])
    if curl[0] == curl[1] or curl[1] == curl[2] { continue }
    (middle, radius) = circle_through(curl[0], curl[1], curl[2])
    for place in carried_by(skeleton, number, places) {
      expect place.distance_to(middle) < radius + 0.5
    }
  }
}

// This is exact, and covers every join. The curl there is that of the last bone that has a length.
fn expect_nested(skeleton: Skeleton) {
  (places, radii) = (coiled(skeleton), Coil(skeleton).radii)
  for number, limb in skeleton.limbs {
    var joint = limb.attachment
    while joint > 0 and skeleton.bone(joint).length() == 0.0 {
      joint = skeleton.joints[joint].parent
    }

    if joint == 0 { continue }
    (from, to) = (places[skeleton.joints[joint].parent], places[joint])
    rise = (radii[joint].powi(2) - (to - from).length_squared() / 4.0).sqrt()
    across = Point.toward((to - from).angle() + pi / 2.0) * rise
    carried = carried_by(skeleton, number, places)
    expect [from.blend(to, 0.5) + across, from.blend(to, 0.5) - across].any(middle => {
      carried.all(place => place.distance_to(middle) <= radii[joint] + 1e-6)
    })
  }
}

// Each arm turns one way from its root to its tip, and the circle through any three of its points
// is between those of their two bones. So the radii are the curl that's seen.
fn expect_to_tighten(skeleton: Skeleton) {
  (places, radii) = (coiled(skeleton), Coil(skeleton).radii)
  for limb in skeleton.limbs {
    joints = List.filled_by(limb.branch.line.size, point => limb.joint_at(point))
    for arm in [
      joints[limb.branch.root..].map(it => it),
      joints[..limb.branch.root + 1].reversed(),
    ] {
      line = arm.map(joint => places[joint])
      var hand = 0.0
      for i in 1..line.size - 1 {
        if line[i - 1] == line[i] or line[i] == line[i + 1] { continue }
        radius = circle_through(line[i - 1], line[i], line[i + 1]).1
        expect radii[arm[i]] + 1e-6 >= radius >= radii[arm[i + 1]] - 1e-6
        expect angle_at(line, i) * hand >= 0.0
        hand = angle_at(line, i)
      }
    }
  }
}

test "in any drawing, all that grows from a stroke is inside its curl, which tightens to its tip" (
  scribbles: List<Scribble>,
  egg: (Cell, Cell),
) {
  skeleton = skeleton_of(scribbles.map(scribble => scribble.stroke()), on_grid(egg))
  expect_tucked_in(skeleton)
  expect_nested(skeleton)
  expect_to_tighten(skeleton)
}

test "in every specimen, all that grows from a stroke is inside its curl, which tightens to its tip" {
  drawing = each(Specimen.fern, :toadstools, :vine, :umbel).drawing(1)
  skeleton = skeleton_of(drawing.strokes, drawing.egg else panic("a specimen has an egg"))
  expect_tucked_in(skeleton)
  expect_nested(skeleton)
  expect_to_tighten(skeleton)
}

test "twigs on the two sides of a stem curl opposite ways" {
  skeleton =
    skeleton_of([stem(), through([(0, -200), (-99, -260)]), through([(0, -200), (99, -260)])])
  bends = Coil(skeleton).bends
  expect bends[skeleton.limbs[1].joint_at(10)] > 0.0 and bends[skeleton.limbs[2].joint_at(10)] < 0.0
}

test "a twig that just misses its stem never swings the long way round" (x: Cell, y: Cell) {
  skeleton = skeleton_of([stem(), through([(x, y - 200), (x + 100, y - 180)])])
  turns = Coil(skeleton).turns(skeleton, List.filled(skeleton.joints.size, 1.0))
  twig = skeleton.limbs[1]
  expect (turns[twig.first + 1] - turns[twig.attachment]).abs() <= pi
}
