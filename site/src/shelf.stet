// The side column: a new sheet, and the specimens to start from.
import icons { Icon }
import ./drawing { Drawing }
import ./specimens { Specimen }
import ./studio

pub view Shelf() {
  <aside class="shelf">
    <button class="new-sheet" on.click={studio.start_new_sheet()}>
      <Icon name={icons.pencil_line}/>"Draw your own"
    </button>
    <section aria-labelledby="specimens">
      <h2 id="specimens">"Or hatch a specimen"</h2>
      <div class="specimens">
        for specimen in Specimen.all {
          <button class="plain" on.click={studio.hatch_specimen(specimen)}>
            <svg viewBox="-500 -500 1000 1000" aria-hidden="true">
              <path d={outline_of(specimen.drawing(1))}/>
            </svg>
            {specimen.label}
          </button>
        }
      </div>
    </section>
  </aside>
}

// The drawing as an SVG path, with few of its points, since it's shown so small.
fn outline_of(drawing: Drawing) -> Text {
  var path = ""
  for stroke in drawing.strokes {
    if stroke.points.size < 12 { continue }
    path.add("M")
    for i, point in stroke.points {
      if i % 4 == 0 or i == stroke.points.size - 1 { path.add(" {point.x} {point.y}") }
    }
  }

  path
}
