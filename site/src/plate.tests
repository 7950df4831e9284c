import ./sketches { Cell, Scribble, on_grid }

expect stages(4) == [0, 14_000, 50_500, 100_000]
expect stages(5) == [0, 14_000, 39_250, 61_750, 100_000]

test "the figures are in order and apart, inside the margins, at one scale and on one level" (
  scribbles: List<Scribble>,
  egg: (Cell, Cell),
  count: StageCount,
) {
  plant = Plant(scribbles.map(scribble => scribble.stroke()), on_grid(egg))
  plate = Plate(plant, count)
  first = plate.figures[0].camera
  var taken = side_margin
  for Figure { progress, camera, middle } in plate.figures {
    places = plant.frame(progress).places.map(place => camera.origin + place * camera.scale)
    painted = Bounds.enclosing(places)
    expect painted.left > taken and painted.top >= top_margin and painted.bottom <= plate.baseline
    expect camera.scale == first.scale and camera.origin.y == first.origin.y and middle > taken
    taken = painted.right
  }

  expect plate.figures.size == count and taken <= plate_width - side_margin
}
