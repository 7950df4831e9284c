import ./gesture { Gesture, Tool }
import ./sketches { at, through }
import ./specimens { Specimen }

fn dot(x: Int) -> Drawing { Drawing { strokes: [through([(x, 0)])] } }

fn kept_after(drawings: [Drawing]) -> List<Drawing> {
  var drawer = Drawer {}
  for drawing in drawings { drawer.keep(drawing) }
  drawer.drawings
}

test "the last four drawings are kept, each once, with the latest first" {
  expect kept_after([1, 2, 3, 4, 2, 5, 5].map(dot)) == [5, 2, 4, 3].map(dot)
}

test "a specimen or a sheet with no strokes takes no room" {
  specimens = Specimen.all.map(specimen => specimen.drawing(1))
  expect kept_after([dot(1), Drawing {}, Drawing { egg: at(0, 0) }] + specimens) == [dot(1)]
}

test "a specimen is someone's own once any tool has changed it, but not if the tool missed" {
  vine = Specimen.vine.drawing(1)
  leaf = vine.strokes.first_where(stroke => stroke.is_loop()) else panic("a vine has leaves")
  for tool in Tool.all {
    changed = Gesture(tool, leaf.points[9]).applied_to(vine) else panic("there was room")
    expect kept_after([changed]) == [changed]
  }

  for tool in [Tool.eraser, :knife] { expect Gesture(tool, at(900, 0)).applied_to(vine) == vine }
}
