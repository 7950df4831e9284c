import ./sketches { Cell, Scribble, at, on_grid, stem }

test "the whole coil is inside the shell" (scribbles: List<Scribble>, egg: (Cell, Cell)) {
  plant = Plant(scribbles.map(scribble => scribble.stroke()), on_grid(egg))
  shell = Shell.around(plant)
  for place in plant.frame(0).places {
    expect place.distance_to(shell.middle) <= shell.radius - 9.0
  }
}

test "the shell is whole and level at first, and has split before anything uncurls" {
  expect rocking(0) == 0.0 and cracked(0) == 0.0 and tilt(1.0, 0) == 0.0
  expect rocking(hatched) == 0.0 and cracked(hatched) == 1.0 and tilt(1.0, hatched) > 0.3
}

test "the shell is gone by the last frame" { expect fallen(100_000) == 1.0 }
