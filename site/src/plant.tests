import ./drawing { most_points, most_strokes }
import ./point { length_of }
import ./sketches { Cell, Scribble, angle_at, at, on_grid, square, stem, through }

fn either_way(plant: Plant) -> Plant {
  if each(false, true) { plant.in_drawn_order() } else { plant }
}

fn sapling() -> Plant {
  bough = through([(0, -200), (200, -260)])
  twig = through([(100, -230), (130, -330)])
  Plant([twig, square(), stem(), bough], at(0, 0))
}

// The first progress at which a stroke has another shape than it had in the egg. It goes by the
// distance between the stroke's ends, which being carried along doesn't change.
fn first_stirring(plant: Plant, stroke: Int) -> Int {
  limb = plant.skeleton.limbs.first_where(it => it.branch.stroke == stroke) else panic("no limb")
  for progress in 0..=grown by 250 {
    if (span(plant.frame(progress).line(limb)) - span(plant.frame(0).line(limb))).abs() > 1e-6 {
      return progress
    }
  }

  panic("the stroke never opened")
}

fn span(line: [Point]) -> F64 { line[0].distance_to(line[line.size - 1]) }

test "the stem opens first, then its bough, and then the bough's twig" {
  plant = either_way(sapling())
  expect hatched < first_stirring(plant, 2) < first_stirring(plant, 3) < first_stirring(plant, 0)
}

// Whether one row of points is the other, carried along and turned but not bent.
fn is_same_shape(line: [Point], other: [Point]) -> Bool {
  ends = [0, line.size / 3, line.size - 1]
  every i in 0..line.size {
    ends.all(end => line[i].distance_to(line[end]).is_near(other[i].distance_to(other[end]), 1e-6))
  }
}

test "on the sheet, a stroke has the very shape that it had in the egg until it's said to stir" (
  scribbles: List<Scribble>,
  egg: (Cell, Cell),
) {
  plant = either_way(Plant(scribbles.map(scribble => scribble.stroke()), on_grid(egg)))
  in_egg = plant.frame(0)
  for progress in 0..=grown by 5000 {
    frame = plant.frame(progress)
    var stirring = 0
    for limb in plant.skeleton.limbs {
      if frame.curls[limb.first] < 1.0 {
        stirring += 1
      } else {
        expect is_same_shape(frame.line(limb), in_egg.line(limb))
      }
    }

    expect plant.stirring_count(frame) == stirring
  }
}

test "on the sheet, each point of a stem turns from its bend in the egg by just its curl" {
  plant = Plant([stem()], at(0, 0))
  limb = plant.skeleton.limbs[0]
  in_egg = plant.frame(0).line(limb)
  for progress in 0..=grown by 1000 {
    frame = plant.frame(progress)
    line = frame.line(limb)
    for point in 1..100 {
      share = angle_at(line, point) / angle_at(in_egg, point)
      expect share.is_near(frame.curls[limb.joint_at(point + 1)], 1e-9)
    }
  }
}

// Hatches the plant, and goes by the painted places alone. Whenever a branch has moved at all, the
// parent's bend at the point that it grows from is gone, or has swung over to the other side.
fn expect_branches_to_wait(plant: Plant, pace: Int) {
  (limbs, in_egg) = (plant.skeleton.limbs, plant.frame(0))
  for progress in hatched..=grown by pace {
    frame = plant.frame(progress)
    for limb in limbs {
      :branch(join) = limb.branch.parent else continue
      parent = limbs[join.branch]
      drawn = parent.branch.line
      if join.point == 0 or join.point == drawn.size - 1 or join.point == parent.branch.root {
        continue
      }

      if is_same_shape(with_join(frame, parent, limb), with_join(in_egg, parent, limb)) { continue }
      (now, at_first) = (
        bend_at(frame.line(parent), drawn, join.point),
        bend_at(in_egg.line(parent), drawn, join.point),
      )

      // A half turn looks the same either way round.
      if at_first.abs() < 3.14 { expect now * at_first <= 1e-9 }
    }
  }
}

// A branch's points, after the two of its parent that lead up to it and those of its thread.
fn with_join(frame: Frame, parent: Limb, limb: Limb) -> List<Point> {
  :branch(join) = limb.branch.parent else panic("it grows from the egg")
  before = if join.point > parent.branch.root { join.point - 1 } else { join.point + 1 }
  [frame.line(parent)[before]] + thread(frame, limb) + frame.line(limb)
}

// How far a line is bent at a point from how it was drawn, from -pi to pi.
fn bend_at(line: [Point], drawn: [Point], point: Int) -> F64 {
  Point.toward(angle_at(line, point) - angle_at(drawn, point)).angle()
}

test "a long bough near a stem's tip waits until the stem is straight at that very point" {
  expect_branches_to_wait(Plant([stem(), through([(0, -380), (300, -380)])], at(0, 0)), 200)
}

test "on the sheet, no branch moves while its parent is still curled where they join" (
  scribbles: List<Scribble>,
  egg: (Cell, Cell),
) {
  strokes = [stem()] + scribbles[..min(scribbles.size, 4)].map(scribble => scribble.stroke())
  expect_branches_to_wait(either_way(Plant(strokes, on_grid(egg))), 1000)
}

test "a stem swings a little past straight before it settles" {
  plant = Plant([stem()], at(0, 0))
  tip = plant.skeleton.limbs[0].joint_at(100)

  // It uncurls from the left, so its tip is to the right only while it overshoots.
  var furthest = 0.0
  for progress in grown * 3 / 4..=grown by 100 {
    furthest = max(furthest, plant.frame(progress).places[tip].x)
  }

  expect 10.0 < furthest < 40.0
}

test "nothing jumps from one moment to the next, even into the last frame" {
  plant = sapling()
  var before = plant.frame(0).places
  for progress in 50..=grown by 50 {
    places = plant.frame(progress).places
    for i, place in places { expect place.distance_to(before[i]) < 3.0 }
    before = places
  }
}

test "in any drawing, each joint opens bit by bit, overshoots, and never coils up again" (
  scribbles: List<Scribble>,
  egg: (Cell, Cell),
) {
  strokes = scribbles[..min(scribbles.size, 4)].map(scribble => scribble.stroke())
  plant = either_way(Plant(strokes, on_grid(egg)))
  var before = plant.frame(0).curls
  var least = copy before
  for progress in 500..=grown by 500 {
    curls = plant.frame(progress).curls
    for i, curl in curls {
      expect curl <= max(before[i], 0.0) and (curl - before[i]).abs() < 0.5
      least[i] = min(least[i], curl)
    }

    before = curls
  }

  expect least.all(curl => curl < -0.1)
}

test "any drawing keeps its strokes' lengths, and ends as it was drawn" (
  scribbles: List<Scribble>,
  egg: (Cell, Cell),
  progress: Progress,
) {
  strokes = scribbles.map(scribble => scribble.stroke())
  plant = Plant(strokes, on_grid(egg))
  (frame, last) = (plant.frame(progress), plant.frame(grown))
  for limb in plant.skeleton.limbs {
    stroke = strokes[limb.branch.stroke]
    expect length_of(frame.line(limb)).is_near(length_of(stroke.points), 1e-6)
    expect stroke.points.all(point => last.line(limb).has(point))
  }
}

// Where a limb's dotted thread lies, from its attachment to its root.
fn thread(frame: Frame, limb: Limb) -> List<Point> {
  [frame.places[limb.attachment]] + frame.places[limb.thread..limb.first + 1]
}

test "a thread runs from the parent's own point to the root, and is as long as the gap was drawn" (
  scribbles: List<Scribble>,
  egg: (Cell, Cell),
  progress: Progress,
) {
  plant = Plant(scribbles.map(scribble => scribble.stroke()), on_grid(egg))
  (limbs, frame) = (plant.skeleton.limbs, plant.frame(progress))
  for limb in limbs {
    (drawn, now) = match limb.branch.parent {
      :egg => (on_grid(egg), on_grid(egg))
      :branch(it) => {
        (limbs[it.branch].branch.line[it.point], frame.line(limbs[it.branch])[it.point])
      }
    }

    gap = drawn.distance_to(limb.branch.line[limb.branch.root])
    root = frame.line(limb)[limb.branch.root]
    expect thread(frame, limb).first() == now and thread(frame, limb).last() == root
    expect length_of(thread(frame, limb)).is_near(gap, 1e-6)
    expect now.distance_to(root) <= gap + 1e-6
  }
}

test "a root that just misses its stem keeps its distance, and a long thread coils up" {
  near = through([(3, -100), (100, -100)])
  far = through([(-200, -300), (-300, -300)])
  plant = Plant([stem(), near, far], at(0, 0))
  [_, held, hung] = plant.skeleton.limbs else panic("there are three strokes")
  for progress in 0..=grown by 5000 {
    expect span(thread(plant.frame(progress), held)).is_near(3.0, 1e-9)
  }

  expect span(thread(plant.frame(0), hung)) < 70.0
  expect span(thread(plant.frame(grown), hung)) == 200.0
}

test "a loop's two ends are far apart as it opens, and meet again at its bead" {
  plant = sapling()
  [bead] = plant.beads else panic("the sapling has one loop")
  gaps = List.filled_by(21, i => {
    places = plant.frame(i * grown / 20).places
    places[bead.joint].distance_to(places[bead.other])
  })

  expect gaps.any(gap => gap > 60.0) and gaps.last() == 0.0
}

// The claims only cover calls that return, so this tries what's likeliest to make one panic.
fn expect_to_hatch(strokes: [Stroke], egg: Point) {
  usual = Plant(strokes, egg)
  for plant in [usual, usual.in_drawn_order()] {
    for progress in [0, grown / 3, grown * 2 / 3, grown] {
      expect plant.frame(progress).places.all(place => place.x.is_finite() and place.y.is_finite())
    }
  }
}

type Move = Int where -5 <= it <= 5

// A saved line may stand still, or take longer steps than the pen's, and have any cut.
test "any saved drawing hatches" (
  lines: List<((Cell, Cell), List<(Move, Move)>, Size?)>,
  egg: (Cell, Cell),
) {
  strokes = lines.map(((start, moves, cut)) => {
    var points: List<SheetPoint> = [on_grid(start)]
    for (x, y) in moves { points.push(points[points.size - 1] + at(x, y)) }
    if cut is not none { points.extend(points.reversed()) }
    Stroke { points, cut }
  })

  expect_to_hatch(strokes, on_grid(egg))
}

test "the most strokes hatch, whether they're all on one spot or as far apart as can be" {
  set_time_limit(120s)
  apart = each(0, 363)
  dots =
    List.filled_by(most_strokes, i => through([(apart * (i % 23) - 4000, apart * (i / 23) - 4000)]))
  expect_to_hatch(dots, at(4000, 4000))
}

test "the longest stroke hatches, from a corner of the sheet" {
  set_time_limit(120s)
  zigzag = through(List.filled_by(7, i => (if i % 2 == 0 { -4000 } else { 3990 }, 4000 - 10 * i)))
  expect most_points - 20 < zigzag.points.size <= most_points
  expect_to_hatch([zigzag], at(-4000, 4000))
}
