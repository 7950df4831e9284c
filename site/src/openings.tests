import ./sketches { at, skeleton_of, square, stem, through }
import ./stroke { Stroke }

// Where the marks are, to the nearest ten.
fn marks(strokes: [Stroke]) -> List<Point> {
  skeleton = skeleton_of(strokes)
  find_openings(skeleton).map(opening => {
    spot = skeleton.joints[opening.joint].drawn
    Point { x: (spot.x / 10.0).round() * 10.0, y: (spot.y / 10.0).round() * 10.0 }
  })
}

test "forks, corners and crossed twigs close no loop" {
  narrow_fork = through([(0, -100), (20, -300)])
  zigzag = through([(0, -50), (-100, -80), (-40, -120)])
  expect marks([stem(), narrow_fork, zigzag, through([(-50, -350), (50, -350)])]) == []
}

test "a loop has one mark, at its cut" {
  expect marks([stem(), square()]) == [at(0, -480)]
  expect marks([stem(), Stroke { ..square(), cut: 20 }]) == [at(40, -480)]
}

test "a leaf that's drawn in two halves is opened where their tips meet" {
  left = through([(0, -400), (-50, -450), (0, -500)])
  right = through([(0, -400), (50, -450), (2, -500)])
  expect marks([stem(), left, right]) == [at(0, -500)]
}

test "a stroke that crosses itself is opened at the crossing" {
  expect marks([through([(0, 0), (0, -200), (100, -200), (100, -100), (-100, -100)])])
    == [at(0, -100)]
}

test "a ladder has one opening for each rung after the first" {
  rungs = [-100, -200, -300].map(y => through([(0, y), (100, y)]))
  expect marks([stem(), through([(100, -100), (100, -400)])] + rungs)
    == [at(100, -200), at(100, -300)]
}

test "a twig that comes back to run beside its stem has one mark" {
  expect marks([stem(), through([(0, -100), (60, -150), (3, -200), (3, -380)])]).size == 1
}
