import ./sketches { at }

const wide_canvas = Point { x: 1000.0, y: 500.0 }

fn camera_for(points: [Point], size: Point) -> Camera {
  Camera.fitting(drawing_view(Bounds.enclosing(points)), size)
}

test "drawing right up to the canvas's corner doesn't move the view" {
  camera = camera_for([], wide_canvas)
  corner = camera.point_under(wide_canvas)
  expect corner == at(1000, 500)
  expect camera_for([corner], wide_canvas) == camera
}

test "a drawing from a wide window is all in view in a narrow one" {
  expect camera_for([at(1000, 500)], at(400, 800)) == Camera { origin: at(200, 400), scale: 0.2 }
}
