import ./sketches { Cell, Scribble, at, on_grid, stem }

const wide_canvas = Point { x: 1000.0, y: 500.0 }

fn camera_for(points: [Point], size: Point) -> Camera {
  Camera.fitting(drawing_view(Bounds.enclosing(points)), size)
}

test "drawing right up to the canvas's corner doesn't move the view" {
  camera = camera_for([], wide_canvas)
  corner = camera.point_under(wide_canvas)
  expect corner == at(1000, 500)
  expect camera_for([corner], wide_canvas) == camera
}

test "a drawing from a wide window is all in view in a narrow one" {
  expect camera_for([at(1000, 500)], at(400, 800)) == Camera { origin: at(200, 400), scale: 0.2 }
}

fn view_of(plant: Plant, progress: Progress) -> Bounds {
  drawn = Bounds.enclosing(plant.frame(grown).places)
  hatching_view(plant, plant.frame(progress), progress, drawn)
}

test "hatching starts close to the egg, and ends on the very view that the drawing was made in" {
  plant = Plant([stem()], at(0, 0))
  expect view_of(plant, 0).height() < 280.0
  expect view_of(plant, grown) == Bounds.around(at(0, 0), 500.0)
}

test "no coil is ever out of view" (
  scribbles: List<Scribble>,
  egg: (Cell, Cell),
  progress: Progress,
) {
  plant = Plant(scribbles.map(scribble => scribble.stroke()), on_grid(egg) * 10.0)
  view = view_of(plant, progress)
  for place in plant.frame(progress).places { expect view.distance_to(place) == 0.0 }
}
