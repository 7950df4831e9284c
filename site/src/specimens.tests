import ./lineage { find_family }

test "every specimen fits the sheet, and has its egg" (seed: u32) {
  for specimen in Specimen.all {
    drawing = specimen.drawing(seed)
    bounds = drawing.bounds()
    expect max(-bounds.left, bounds.right) <= 500.0 and max(-bounds.top, bounds.bottom) <= 500.0
    expect drawing.egg is not none
  }
}

test "the fern is found to be one stem, twenty ribs, and their leaflets" {
  strokes = Specimen.fern.drawing(1).strokes
  family = find_family(strokes, ground)
  counts = [1, 2, 3].map(generation => family.count(branch => branch.generation == generation))
  expect counts == [1, 20, strokes.size - 21]
}

test "another seed grows each specimen differently" {
  for specimen in Specimen.all { expect specimen.drawing(1) != specimen.drawing(2) }
}
