import random
import ./rings { unmarked_rings }
import ./sketches { Cell, Scribble, on_grid, at, skeleton_of, square, stem, through }
import ./stroke { Stroke }

// Where the marks are, to the nearest ten.
fn marks(strokes: [Stroke]) -> List<Point> {
  skeleton = skeleton_of(strokes)
  find_openings(skeleton).map(opening => {
    spot = skeleton.joints[opening.joint].drawn
    Point { x: (spot.x / 10.0).round() * 10.0, y: (spot.y / 10.0).round() * 10.0 }
  })
}

test "forks, corners and crossed twigs close no loop" {
  narrow_fork = through([(0, -100), (20, -300)])
  zigzag = through([(0, -50), (-100, -80), (-40, -120)])
  expect marks([stem(), narrow_fork, zigzag, through([(-50, -350), (50, -350)])]) == []
}

test "a loop has one mark, at its cut" {
  expect marks([stem(), square()]) == [at(0, -480)]
  expect marks([stem(), Stroke { ..square(), cut: 20 }]) == [at(40, -480)]
}

test "a leaf that's drawn in two halves is opened where their tips meet" {
  left = through([(0, -400), (-50, -450), (0, -500)])
  right = through([(0, -400), (50, -450), (2, -500)])
  expect marks([stem(), left, right]) == [at(0, -500)]
}

test "a stroke that crosses itself is opened at the crossing" {
  expect marks([through([(0, 0), (0, -200), (100, -200), (100, -100), (-100, -100)])])
    == [at(0, -100)]
}

test "a ladder has one opening for each rung after the first" {
  rungs = [-100, -200, -300].map(y => through([(0, y), (100, y)]))
  expect marks([stem(), through([(100, -100), (100, -400)])] + rungs)
    == [at(100, -200), at(100, -300)]
}

test "a twig that comes back to run beside its stem has one mark" {
  expect marks([stem(), through([(0, -100), (60, -150), (3, -200), (3, -380)])]).size == 1
}

test "a leaf whose tips just miss is closed by a patch, however short" {
  miss = each(4, 5, 8, 20)
  left = through([(0, -400), (-50, -450), (-miss, -500)])
  right = through([(0, -400), (50, -450), (miss, -500)])
  expect marks([stem(), left, right]) == []
  expect marks([stem(), left, right, through([(-miss, -500), (miss, -500)])]).size == 1
}

test "a stroke that crosses itself just beyond the line that it grows from is opened there" {
  loop_and_tail = through([(53, 1), (62, 61), (-49, -19), (71, -8)])
  skeleton = skeleton_of([through([(52, 9), (68, -32)]), loop_and_tail])
  expect unmarked_rings(skeleton, find_openings(skeleton)) == []
}

test "a line that turns sharply, or goes back over itself, closes no ring" {
  expect marks([through([(0, 0), (0, -300), (30, -100)])]) == []
  expect marks([through([(0, 0), (0, -300), (0, -200), (100, -100)])]) == []
}

test "every ring in any drawing has a mark" (scribbles: List<Scribble>, egg: (Cell, Cell)) {
  strokes = scribbles[..min(scribbles.size, 6)].map(scribble => scribble.stroke())
  skeleton = skeleton_of(strokes, on_grid(egg))
  expect unmarked_rings(skeleton, find_openings(skeleton)) == []
}

// Off the grid, lines cross at any angle and often just miss. Some of the strokes are short patches
// from the end of another.
test "every ring in a freehand drawing has a mark" (seed: u32) {
  var rng = random.new(seed)
  var trails = List<List<(Int, Int)>>()
  for _ in 0..4 {
    trail = List.filled_by(2 + rng.below(3), _ => (rng.below(181) - 90, rng.below(181) - 90))
    (x, y) = trail[trail.size - 1]
    trails.extend([trail, [(x, y), (x + rng.below(25) - 12, y + rng.below(25) - 12)]])
  }

  skeleton = skeleton_of(trails.map(trail => through(trail)))
  expect unmarked_rings(skeleton, find_openings(skeleton)) == []
}
