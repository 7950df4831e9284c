import ./pose { pose }
import ./sketches { Cell, Scribble, at, on_grid, skeleton_of, square, stem, through }

fn coiled(skeleton: Skeleton) -> List<Point> {
  pose(skeleton.joints, Coil(skeleton).turns(skeleton, List.filled(skeleton.joints.size, 1.0)))
}

// The circle through three points, as its middle and its radius.
fn circle_through(a: Point, b: Point, c: Point) -> (Point, F64) {
  (u, v) = (b - a, c - a)
  divisor = 2.0 * (u.x * v.y - u.y * v.x)
  x = (v.y * u.length_squared() - u.y * v.length_squared()) / divisor
  y = (u.x * v.length_squared() - v.x * u.length_squared()) / divisor
  (a + Point { x, y }, x.hypot(y))
}

test "any drawing coils up inside one circle that stands on the egg's foot" (
  scribbles: List<Scribble>,
  egg: (Cell, Cell),
) {
  skeleton = skeleton_of(scribbles.map(scribble => scribble.stroke()), on_grid(egg))
  radius = Coil(skeleton).radii[0]
  middle = on_grid(egg) - Point { y: radius }
  for place in coiled(skeleton) { expect place.distance_to(middle) <= radius + 1e-6 }
}

test "a stem's coil is tightest at its tip, whichever way it was drawn" {
  for stroke in [stem(), through([(0, -400), (0, 0)])] {
    places = coiled(skeleton_of([stroke]))
    radii = [2, 30, 60, 98].map(i => circle_through(places[i], places[i + 1], places[i + 2]).1)
    expect radii == radii.sorted().reversed()
    expect radii[0] > 40.0 and radii[3] < 8.0
  }
}

test "each branch lies inside the curl that its parent has at their join" {
  twigs = [through([(0, -100), (150, -160)]), through([(0, -240), (-120, -300)])]
  skeleton = skeleton_of([stem(), square()] + twigs)
  places = coiled(skeleton)
  for limb in skeleton.limbs[1..] {
    join = limb.attachment
    (middle, radius) = circle_through(places[join - 2], places[join - 1], places[join])
    for point in 0..limb.branch.line.size {
      expect places[limb.joint_at(point)].distance_to(middle) <= radius + 1e-6
    }
  }
}

test "twigs on the two sides of a stem curl opposite ways" {
  skeleton =
    skeleton_of([stem(), through([(0, -200), (-99, -260)]), through([(0, -200), (99, -260)])])
  bends = Coil(skeleton).bends
  expect bends[skeleton.limbs[1].joint_at(10)] > 0.0 and bends[skeleton.limbs[2].joint_at(10)] < 0.0
}

test "a twig that just misses its stem never swings the long way round" (x: Cell, y: Cell) {
  skeleton = skeleton_of([stem(), through([(x, y - 200), (x + 100, y - 180)])])
  turns = Coil(skeleton).turns(skeleton, List.filled(skeleton.joints.size, 1.0))
  twig = skeleton.limbs[1]
  expect (turns[twig.first + 1] - turns[twig.attachment]).abs() <= pi
}
