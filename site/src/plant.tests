import ./point { length_of }
import ./sketches { Cell, Scribble, angle_at, at, on_grid, square, stem, through }

fn sapling() -> Plant {
  bough = through([(0, -200), (200, -260)])
  twig = through([(100, -230), (130, -330)])
  Plant([twig, square(), stem(), bough], at(0, 0))
}

// The first progress at which a stroke has another shape than it had in the egg. It goes by the
// distance between the stroke's ends, which being carried along doesn't change.
fn first_stirring(plant: Plant, stroke: Int) -> Int {
  limb = plant.skeleton.limbs.first_where(it => it.branch.stroke == stroke) else panic("no limb")
  for progress in 0..=grown by 250 {
    if (span(plant.frame(progress).line(limb)) - span(plant.frame(0).line(limb))).abs() > 1e-6 {
      return progress
    }
  }

  panic("the stroke never opened")
}

fn span(line: [Point]) -> F64 { line[0].distance_to(line[line.size - 1]) }

test "the stem opens first, then its bough, and then the bough's twig" {
  plant = sapling()
  expect hatched < first_stirring(plant, 2) < first_stirring(plant, 3) < first_stirring(plant, 0)
}

// Whether one row of points is the other, carried along and turned but not bent.
fn is_same_shape(line: [Point], other: [Point]) -> Bool {
  ends = [0, line.size / 3, line.size - 1]
  every i in 0..line.size {
    ends.all(end => line[i].distance_to(line[end]).is_near(other[i].distance_to(other[end]), 1e-6))
  }
}

test "on the sheet, a stroke has the very shape that it had in the egg until it's said to stir" (
  scribbles: List<Scribble>,
  egg: (Cell, Cell),
) {
  plant = Plant(scribbles.map(scribble => scribble.stroke()), on_grid(egg))
  in_egg = plant.frame(0)
  for progress in 0..=grown by 5000 {
    frame = plant.frame(progress)
    var stirring = 0
    for limb in plant.skeleton.limbs {
      if frame.curls[limb.first] < 1.0 {
        stirring += 1
      } else {
        expect is_same_shape(frame.line(limb), in_egg.line(limb))
      }
    }

    expect plant.stirring_count(frame) == stirring
  }
}

test "on the sheet, each point of a stem turns from its bend in the egg by just its curl" {
  plant = Plant([stem()], at(0, 0))
  limb = plant.skeleton.limbs[0]
  in_egg = plant.frame(0).line(limb)
  for progress in 0..=grown by 1000 {
    frame = plant.frame(progress)
    line = frame.line(limb)
    for point in 1..100 {
      share = angle_at(line, point) / angle_at(in_egg, point)
      expect share.is_near(frame.curls[limb.joint_at(point + 1)], 1e-9)
    }
  }
}

test "a stem swings a little past straight before it settles" {
  plant = Plant([stem()], at(0, 0))
  tip = plant.skeleton.limbs[0].joint_at(100)

  // It uncurls from the left, so its tip is to the right only while it overshoots.
  var furthest = 0.0
  for progress in grown * 3 / 4..=grown by 100 {
    furthest = max(furthest, plant.frame(progress).places[tip].x)
  }

  expect 10.0 < furthest < 40.0
}

test "nothing jumps from one moment to the next, even into the last frame" {
  plant = sapling()
  var before = plant.frame(0).places
  for progress in 50..=grown by 50 {
    places = plant.frame(progress).places
    for i, place in places { expect place.distance_to(before[i]) < 3.0 }
    before = places
  }
}

test "any drawing keeps its strokes' lengths, and ends as it was drawn" (
  scribbles: List<Scribble>,
  egg: (Cell, Cell),
  progress: Progress,
) {
  strokes = scribbles.map(scribble => scribble.stroke())
  plant = Plant(strokes, on_grid(egg))
  (frame, last) = (plant.frame(progress), plant.frame(grown))
  for limb in plant.skeleton.limbs {
    stroke = strokes[limb.branch.stroke]
    expect length_of(frame.line(limb)).is_near(length_of(stroke.points), 1e-6)
    expect stroke.points.all(point => last.line(limb).has(point))
  }
}

// Where a limb's dotted thread lies, from its attachment to its root.
fn thread(frame: Frame, limb: Limb) -> List<Point> {
  [frame.places[limb.attachment]] + frame.places[limb.stalk..limb.first + 1]
}

test "a thread runs from the parent's own point to the root, and is as long as the gap was drawn" (
  scribbles: List<Scribble>,
  egg: (Cell, Cell),
  progress: Progress,
) {
  plant = Plant(scribbles.map(scribble => scribble.stroke()), on_grid(egg))
  (limbs, frame) = (plant.skeleton.limbs, plant.frame(progress))
  for limb in limbs {
    (drawn, now) = match limb.branch.parent {
      :egg => (on_grid(egg), on_grid(egg))
      :branch(it) => {
        (limbs[it.branch].branch.line[it.point], frame.line(limbs[it.branch])[it.point])
      }
    }

    gap = drawn.distance_to(limb.branch.line[limb.branch.root])
    root = frame.line(limb)[limb.branch.root]
    expect thread(frame, limb).first() == now and thread(frame, limb).last() == root
    expect length_of(thread(frame, limb)).is_near(gap, 1e-6)
    expect now.distance_to(root) <= gap + 1e-6
  }
}

test "a root that just misses its stem keeps its distance, and a long thread coils up" {
  near = through([(3, -100), (100, -100)])
  far = through([(-200, -300), (-300, -300)])
  plant = Plant([stem(), near, far], at(0, 0))
  [_, held, hung] = plant.skeleton.limbs else panic("there are three strokes")
  for progress in 0..=grown by 5000 {
    expect span(thread(plant.frame(progress), held)).is_near(3.0, 1e-9)
  }

  expect span(thread(plant.frame(0), hung)) < 70.0
  expect span(thread(plant.frame(grown), hung)) == 200.0
}

test "a loop's two ends are far apart as it opens, and meet again at its mark" {
  plant = sapling()
  [opening] = plant.openings else panic("the sapling has one loop")
  gaps = List.filled_by(21, i => {
    places = plant.frame(i * grown / 20).places
    places[opening.joint].distance_to(places[opening.other])
  })

  expect gaps.any(gap => gap > 60.0) and gaps.last() == 0.0
}
