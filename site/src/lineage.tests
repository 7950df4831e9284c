import ./sketches { Cell, Scribble, at, on_grid, square, stem, through }

// For each stroke, the stroke that it grows from, or none for the egg.
fn parents(strokes: [Stroke], egg: Point) -> List<Int?> {
  family = find_family(strokes, egg)
  family.sorted_by(branch => branch.stroke).map(branch => match branch.parent {
    :egg => none
    :branch(attachment) => some(Int(family[attachment.branch].stroke))
  })
}

test "a twig grows from its bough and that from the stem, in whatever order they were drawn" {
  bough = through([(0, -200), (200, -200)])
  twig = through([(100, -200), (100, -300)])
  expect parents([stem(), bough, twig], at(0, 0)) == [none, 0, 1]
  expect parents([twig, bough, stem()], at(0, 0)) == [1, 2, none]
  expect find_family([twig, bough, stem()], at(0, 0)).map(branch => branch.generation) == [1, 2, 3]
}

test "a twig that crosses the stem hangs from the bough it starts on, but not from a younger branch" {
  bough = through([(0, -200), (300, -200)])
  from_bough = through([(152, -200), (-100, -380)])
  expect parents([stem(), bough, from_bough], at(0, 0)) == [none, 0, 1]
  branch = through([(152, -200), (152, -100)])
  from_branch = through([(152, -120), (-100, -120)])
  expect parents([stem(), bough, branch, from_branch], at(0, 0)) == [none, 0, 1, 0]
}

test "moving the egg turns the family round" {
  bough = through([(0, -200), (200, -200)])
  expect parents([stem(), bough], at(200, -200)) == [1, none]
}

test "a stroke is rooted where it meets its parent, whichever way it was drawn" {
  inward = through([(200, -200), (3, -200)])
  across = through([(-80, -300), (120, -300)])
  family = find_family([stem(), inward, across], at(0, 0))
  expect family.map(branch => branch.line[branch.root]) == [at(0, 0), at(3, -200), at(0, -300)]
  expect family[1].parent == :branch(Attachment { branch: 0, point: 50 })
  expect family[2].parent == :branch(Attachment { branch: 0, point: 75 })
}

test "a twig that starts a little across the stem is still rooted at its end" {
  family = find_family([stem(), through([(-5, -200), (200, -200)])], at(0, 0))
  expect family[1].root == 0
}

test "two twigs from one spot are both the stem's, though they're nearer to each other" {
  twigs = [through([(4, -200), (100, -260)]), through([(4, -200), (100, -140)])]
  expect parents([stem()] + twigs, at(0, 0)) == [none, 0, 0]
}

test "twin twigs stay twins, however many generations up they are" {
  chain = List.filled_by(8, i => through([(0, -50 * i), (0, -50 * i - 50)]))
  twigs = [through([(4, -376), (100, -400)]), through([(4, -376), (100, -350)])]
  expect parents(chain + twigs, at(0, 0))[8..] == [some(7), some(7)]
}

test "stems that start together at the edge of the egg both grow from the egg" {
  stems = [through([(0, -20), (-100, -200)]), through([(0, -20), (100, -200)])]
  expect parents(stems, at(0, 0)) == [none, none]
}

test "a stroke that touches nothing belongs to whatever is nearest" {
  beside_the_tip = through([(60, -400), (200, -400)])
  beside_the_egg = through([(90, 100), (200, 100)])
  expect parents([stem(), beside_the_tip, beside_the_egg], at(0, 20)) == [none, 0, none]
}

test "a loop is opened opposite its root" {
  branch = find_family([stem(), square()], at(0, 0))[1]
  expect branch.line[branch.root] == at(0, -400)
  expect branch.line.first() == at(0, -480) and branch.line.last() == at(0, -480)
}

test "a loop is opened where someone asked, and keeps its root" {
  branch = find_family([stem(), Stroke { ..square(), cut: 20 }], at(0, 0))[1]
  expect branch.line[branch.root] == at(0, -400)
  expect branch.line.first() == at(40, -480) and branch.line.last() == at(40, -480)
}

test "a stroke never reaches over open air if it could have touched the family" (
  scribbles: List<Scribble>,
  egg: (Cell, Cell),
) {
  family = find_family(scribbles.map(scribble => scribble.stroke()), on_grid(egg))
  for i, branch in family {
    touches = family[..i].any(older => older.line.any(spot => branch.line.has(spot)))
    if touches and branch.parent is :branch(attachment) {
      spot = family[attachment.branch].line[attachment.point]
      expect spot.distance_to(branch.line[branch.root]) <= touching_gap
    }
  }
}

fn gap_between(line: [SheetPoint], spots: [SheetPoint]) -> F64 {
  line.flat_map(point => spots.map(spot => point.distance_to(spot))).min() else F64.infinity()
}

// The strokes are nudged off the grid, so that many just touch or just miss.
test "a stroke is joined by a touch if it can be, and otherwise to about the nearest part" (
  scribbles: List<(Scribble, Cell, Cell)>,
  egg: (Cell, Cell),
) {
  strokes = scribbles[..min(scribbles.size, 6)].map(((scribble, x, y)) => {
    Stroke.along(scribble.stroke().points.map(point => point + at(x, y)))
  })

  foot = on_grid(egg)
  family = find_family(strokes, foot)
  for i, branch in family {
    (spot, reach, generation) = match branch.parent {
      :egg => (foot, 24.0, 1)
      :branch(it) => (family[it.branch].line[it.point], 8.0, family[it.branch].generation + 1)
    }

    expect branch.generation == generation
    gap = spot.distance_to(branch.line[branch.root])
    if gap <= reach { continue }

    // Nothing that was still to be joined was touching, or much nearer. An end is worth up to 12.
    grown = family[..i].flat_map(older => older.line)
    for waiting in family[i..] {
      (to_plant, to_egg) = (gap_between(waiting.line, grown), gap_between(waiting.line, [foot]))
      expect to_plant > 8.0 and to_egg > 24.0
      expect gap <= min(to_plant, to_egg) + 12.0 + 1e-6
    }
  }
}
