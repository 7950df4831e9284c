import math { pi }
import random
import ./point { Point }
import ./rings { rings_without_beads }
import ./sketches { Cell, Scribble, at, on_grid, skeleton_of, square, stem, through }
import ./specimens { Specimen }
import ./stroke { Stroke }

// Where the beads are, to the nearest ten.
fn bead_spots(strokes: [Stroke]) -> List<Point> {
  skeleton = skeleton_of(strokes)
  find_beads(skeleton).map(bead => {
    spot = skeleton.joints[bead.joint].drawn
    Point { x: (spot.x / 10.0).round() * 10.0, y: (spot.y / 10.0).round() * 10.0 }
  })
}

test "forks, corners and crossed twigs close no loop" {
  narrow_fork = through([(0, -100), (20, -300)])
  zigzag = through([(0, -50), (-100, -80), (-40, -120)])
  expect bead_spots([stem(), narrow_fork, zigzag, through([(-50, -350), (50, -350)])]) == []
}

test "a loop has one bead, at its cut" {
  expect bead_spots([stem(), square()]) == [at(0, -480)]
  expect bead_spots([stem(), Stroke { ..square(), cut: 20 }]) == [at(40, -480)]
}

test "a leaf that's drawn in two halves is opened where their tips meet" {
  left = through([(0, -400), (-50, -450), (0, -500)])
  right = through([(0, -400), (50, -450), (2, -500)])
  expect bead_spots([stem(), left, right]) == [at(0, -500)]
}

test "a stroke that crosses itself is opened at the crossing" {
  expect bead_spots([through([(0, 0), (0, -200), (100, -200), (100, -100), (-100, -100)])])
    == [at(0, -100)]
}

test "a ladder has one bead for each rung after the first" {
  rungs = [-100, -200, -300].map(y => through([(0, y), (100, y)]))
  expect bead_spots([stem(), through([(100, -100), (100, -400)])] + rungs)
    == [at(100, -200), at(100, -300)]
}

test "a twig that comes back to run beside its stem has one bead" {
  expect bead_spots([stem(), through([(0, -100), (60, -150), (3, -200), (3, -380)])]).size == 1
}

test "a leaf whose tips just miss is closed by a patch, however short" {
  miss = each(4, 5, 8, 20)
  left = through([(0, -400), (-50, -450), (-miss, -500)])
  right = through([(0, -400), (50, -450), (miss, -500)])
  expect bead_spots([stem(), left, right]) == []
  expect bead_spots([stem(), left, right, through([(-miss, -500), (miss, -500)])]).size == 1
}

test "tips that are 5 apart close a ring, and those that are 6 apart need a dot between them" {
  left = through([(0, -400), (-50, -450), (0, -500)])
  expect bead_spots([stem(), left, through([(0, -400), (50, -450), (5, -500)])]).size == 1
  wider = [stem(), left, through([(0, -400), (50, -450), (6, -500)])]
  expect bead_spots(wider) == [] and bead_spots(wider + [through([(3, -500)])]) == [at(0, -500)]
}

test "a bar across two lines that lie together closes no ring, on either of its arms" {
  twig = through([(0, -100), (60, -150), (3, -200), (3, -380)])
  side = each(-80, 80)
  bar = through([(side, -330), (-side, -330)])
  expect bead_spots([stem(), twig, bar]) == bead_spots([stem(), twig])
}

test "a stroke that crosses itself just beyond the line that it grows from is opened there" {
  loop_and_tail = through([(53, 1), (62, 61), (-49, -19), (71, -8)])
  skeleton = skeleton_of([through([(52, 9), (68, -32)]), loop_and_tail])
  expect rings_without_beads(skeleton, find_beads(skeleton)) == []
}

test "a ring has a bead though one side only just misses the root that the other grows from" {
  zigzag = through([(20, 0), (40, 120), (-20, -120), (0, 100), (80, -80)])
  expect find_beads(skeleton_of([zigzag], at(20, 40))).size == 1
}

test "a line that turns sharply, or goes back over itself, closes no ring" {
  expect bead_spots([through([(0, 0), (0, -300), (30, -100)])]) == []
  expect bead_spots([through([(0, 0), (0, -300), (0, -200), (100, -100)])]) == []
}

test "every ring in any drawing has a bead" (scribbles: List<Scribble>, egg: (Cell, Cell)) {
  strokes = scribbles[..min(scribbles.size, 6)].map(scribble => scribble.stroke())
  skeleton = skeleton_of(strokes, on_grid(egg))
  expect rings_without_beads(skeleton, find_beads(skeleton)) == []
}

// Off the grid, lines cross at any angle and often just miss. Some of the strokes are short patches
// from the end of another.
test "every ring in a freehand drawing has a bead" (seed: u32) {
  var rng = random.new(seed)
  var trails = List<List<(Int, Int)>>()
  for _ in 0..4 {
    trail = List.filled_by(2 + rng.below(3), _ => (rng.below(181) - 90, rng.below(181) - 90))
    (x, y) = trail[trail.size - 1]
    trails.extend([trail, [(x, y), (x + rng.below(25) - 12, y + rng.below(25) - 12)]])
  }

  skeleton = skeleton_of(trails.map(trail => through(trail)))
  expect rings_without_beads(skeleton, find_beads(skeleton)) == []
}

type Degrees = Int where 0 <= it < 360
type Length = Int where 1 <= it <= 300

fn toward(degrees: Int, length: Int) -> Point {
  Point.toward(F64(degrees) * pi / 180.0) * F64(length)
}

// The stroke goes out through the origin, round a ring, and back through the origin at an angle.
// It's rooted at each point near there in turn, so that its other line passes the root at every
// distance.
test "a crossing has a bead wherever its stroke is rooted" (heading: Degrees, angle: Degrees) {
  other_heading = heading + 25 + angle % 100
  ends = [toward(heading, 120), toward(other_heading, 120)]
  crossed = Stroke.along([ends[0] * -0.5, ends[0], ends[1], ends[1] * -0.5])
  for root in crossed.points.filter(point => point.length() < 20.0) {
    expect find_beads(skeleton_of([crossed], root)).size == 1
  }
}

test "no fork or corner has a bead, whatever its angle" (
  heading: Degrees,
  angle: Degrees,
  length: Length,
) {
  corner = toward(heading, 400)
  tip = corner + toward(heading + 180 + angle, length)
  expect bead_spots([Stroke.along([Point {}, corner, tip])]) == []
  expect bead_spots([Stroke.along([Point {}, corner * 1.5]), Stroke.along([corner, tip])]) == []
}

// Each stroke starts somewhere on the one before, and leans further to the same side, so no two can
// cross. They're short and the forks narrow, so that a root is often near other lines, or the egg.
fn leaning_tree(seed: Int) -> List<Stroke> {
  var rng = random.new(seed)
  var heading = rng.below(360), start = Point {}
  var strokes = List<Stroke>()
  for widest_angle in [90, 20, 60, 1] {
    strokes.push(Stroke.along([start, start + toward(heading, 150)]))
    start = start + toward(heading, 10 + rng.below(60))
    heading += 5 + rng.below(widest_angle)
  }

  strokes
}

// The egg is on the stem or just below it, since in a fork it can close a ring of its own.
test "no tree has a bead, wherever the egg is near its base" (seed: u32) {
  strokes = leaning_tree(seed)
  stem_line = strokes[0].points
  for height in -20..=20 by 5 {
    egg = stem_line[0].blend(stem_line[stem_line.size - 1], F64(height) / 150.0)
    expect find_beads(skeleton_of(strokes, egg)) == []
  }
}

test "a narrow fork has no bead where its lines slowly part" {
  corner = toward(2, 400)
  back = Stroke.along([corner, corner + toward(184, 272)])
  expect bead_spots([Stroke.along([Point {}, corner * 1.5]), back]) == []
}

test "a twig that starts just above the egg closes no ring" {
  skeleton = skeleton_of([stem(), through([(0, -28), (150, -150)])], at(0, -10))
  expect find_beads(skeleton) == []
}

test "a twig on a bough that's still close to the stem closes no ring" {
  bough = through([(0, -100), (60, -400)])
  expect bead_spots([stem(), bough, through([(7, -135), (200, -150)])]) == []
}

test "stems that start together at the edge of the egg close no ring" {
  start = (0, -each(0..=24))
  expect bead_spots([through([start, (-100, -200)]), through([start, (100, -200)])]) == []
}

test "a ring of 12 bones has a bead, and a smaller one is only a blot" {
  expect bead_spots([through([(0, 0), (0, -200), (12, -200), (12, -188), (-99, -188)])]).size == 1
  expect bead_spots([through([(0, 0), (0, -200), (10, -200), (10, -190), (-99, -190)])]) == []
}

test "rings that close within 14 of each other share a bead" {
  for (apart, count) in [(12, 1), (16, 2)] {
    first = through([(0, -100), (-100, -100), (-100, -200), (0, -200)])
    second = through([(0, -320), (100, -320), (100, -200 - apart), (0, -200 - apart)])
    expect bead_spots([stem(), first, second]).size == count
  }
}

// A lattice has 4 by 4 nodes, which are numbered row by row.
type Node = Int where 0 <= it < 16

fn place_of(node: Node, tilt: Degrees) -> Point {
  toward(tilt, 60 * (node % 4)) + toward(tilt + 90, 60 * (node / 4))
}

// These never go over a line twice, or to a node three times.
fn lattice_walks(seed: Int) -> List<List<Int>> {
  var rng = random.new(seed)
  var visits = List.filled(16, 0), lines = Set<(Int, Int)>()
  var walks = List<List<Int>>()
  for _ in 0..6 {
    var walk: List<Int> = [rng.below(16)]
    if visits[walk[0]] == 2 { continue }
    visits[walk[0]] += 1
    for _ in 0..rng.below(24) {
      from = walk[walk.size - 1]
      to = from + [-4, -1, 1, 4][rng.below(4)]
      line = (min(from, to), max(from, to))
      is_next_door = 0 <= to < 16 and (from % 4 - to % 4).abs() <= 1
      if is_next_door and visits[to] < 2 and not lines.has(line) {
        visits[to] += 1
        lines.add(line)
        walk.push(to)
      }
    }

    walks.push(walk)
  }

  walks
}

// Each line either joins two parts of the drawing, or closes a ring.
fn ring_count(walks: [List<Int>]) -> Int {
  var parts = List.filled_by(16, node => node), rings = 0
  for walk in walks {
    for i in 1..walk.size {
      (from, to) = (parts[walk[i - 1]], parts[walk[i]])
      if from == to { rings += 1 }
      parts = parts.map(part => if part == from { to } else { part })
    }
  }

  rings
}

// The egg is on a node or in the middle of a cell, since elsewhere it can close a ring of its own.
test "a net has exactly one bead for each of its rings, however it's turned" (
  seed: u32,
  tilt: Degrees,
  egg: Node,
  is_egg_apart: Bool,
) {
  walks = lattice_walks(seed)
  strokes = walks.map(walk => {
    // A loop is cut between two nodes, so that its bead isn't shared.
    Stroke { ..Stroke.along(walk.map(node => place_of(node, tilt))), cut: 7 }
  })

  foot = place_of(egg, tilt) + if is_egg_apart { toward(tilt + 45, 42) } else { Point {} }
  expect find_beads(skeleton_of(strokes, foot)).size == ring_count(walks)
}

test "two strokes that both grow from the egg have a bead where they touch, since they part there" {
  expect bead_spots([through([(0, -20), (0, -200)]), through([(20, 0), (60, -100), (0, -100)])])
    == [at(0, -100)]
}

test "a specimen's beads are on its caps and its leaves" {
  counts = Specimen.all.map(specimen => {
    drawing = specimen.drawing(1)
    find_beads(skeleton_of(drawing.strokes, drawing.egg else panic("it has an egg"))).size
  })

  expect counts == [0, 5, 7, 0]
}

// A spot that's colored in, by a hand that darts about in it.
fn colored_in(radius: Int, darts: Int, edit rng: random.Rng) -> Stroke {
  Stroke.along(List.filled_by(darts, _ => toward(rng.below(360), rng.below(radius + 1))))
}

// Each pair is the number of beads, and the sum of their joints' numbers.
test "thick scribbles keep the beads that they had before the search had any limit" {
  set_time_limit(120s)
  var rng = random.new(1)
  found = [(14, 1), (25, 1), (25, 12), (60, 1), (60, 40), (200, 1)].map(((radius, count)) => {
    strokes = List.filled_by(count, _ => colored_in(radius, 15_000 / radius / count, edit rng))
    beads = find_beads(skeleton_of(strokes))
    (Int(beads.size), beads.sum(it => it.joint + it.other))
  })

  expect found == [(1, 4277), (4, 5200), (12, 34_337), (19, 25_577), (22, 21_753), (80, 179_406)]
}

test "with no steps to spare, every ring still has a bead, even beside a pile" (seed: u32) {
  var rng = random.new(seed)
  trails =
    List.filled_by(3, _ => List.filled_by(3, _ => (rng.below(181) - 90, rng.below(181) - 90)))
  pile = Stroke { points: List.filled_by(100, i => at(200, 4 * (i % 2))) }
  skeleton = skeleton_of([pile] + trails.map(trail => through(trail)))
  expect rings_without_beads(skeleton, find_beads(skeleton, steps: 0)) == []
}

test "with no steps to spare, a loop opens at its cut, and a seam gets a bead as a ring does" {
  looped = skeleton_of([stem(), square()])
  expect find_beads(looped, steps: 0) == [cut_of(looped.limbs[1])]
  seamed = skeleton_of([through([(0, 0), (0, -300), (8, -280), (8, -200), (-50, -190)])])
  expect find_beads(seamed) == [] and find_beads(seamed, steps: 0).size == 1
}
