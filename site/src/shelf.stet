// The side column: a new sheet, the specimens to start from, and the ways to see a plant.
import icons { Icon }
import ./camera { drawing_view }
import ./census { Census }
import ./drawing { Drawing }
import ./inks { Ink, generation_colors }
import ./looks
import ./plate_dialog { PlateButton }
import ./sending { SendButton }
import ./showing
import ./specimens { Specimen }
import ./studio
import ./visit
import ./visiting { OpenButton }
import ./work

pub view Shelf() {
  <aside class="shelf">
    <button class="new-sheet" on.click={studio.start_new_sheet()}>
      <Icon name={icons.pencil_line}/>"Draw your own"
    </button>
    <section aria-labelledby="specimens">
      <h2 id="specimens">"Or hatch a specimen"</h2>
      <div class="specimens">
        for specimen in Specimen.all {
          <button class="plain" on.click={studio.hatch_specimen(specimen)}>
            <Thumbnail drawing={specimen.drawing(1)}/>
            {specimen.label}
          </button>
        }
      </div>
    </section>
    if not work.drawer.drawings.is_empty() { <DrawerContents/> }
    <Inks/>
    <Family/>
    <div class="post">
      if not visit.is_surprise { <SendButton/> }
      <OpenButton/>
    </div>
    if not visit.is_surprise { <PlateButton/> }
  </aside>
}

view DrawerContents() {
  <section aria-labelledby="drawer">
    <h2 id="drawer">"Your last drawings"</h2>
    <div class="specimens">
      for i, drawing in work.drawer.drawings key i {
        <button
          class="plain bring-back"
          aria-label="Bring back drawing {i + 1}"
          data-tip="Bring it back"
          on.click={studio.replace_drawing(drawing)}
        >
          <Thumbnail drawing={drawing}/>
        </button>
      }
    </div>
  </section>
}

view Thumbnail(drawing: Drawing) {
  live shown = drawing_view(drawing.bounds())

  <svg viewBox="{@shown.left} {@shown.top} {@shown.width()} {@shown.height()}" aria-hidden="true">
    <path d={outline_of(drawing)}/>
  </svg>
}

view Inks() {
  <section aria-labelledby="inks">
    <h2 id="inks">"Ink"</h2>
    <div class="inks">
      for ink in Ink.all {
        <button
          class="plain"
          style.background-color={ink.palette().paper.for_style()}
          style.color={ink.palette().ink.for_style()}
          aria-pressed={looks.ink == ink}
          on.click={looks.pick_ink(ink)}
        >
          {ink.label}
        </button>
      }
    </div>
  </section>
}

view Family() {
  live census = showing.known_plant.map(Census.of)

  <section class="family" aria-labelledby="family">
    <h2 id="family">"What grows from what"</h2>
    <p class="census">
      if visit.is_surprise {
        "You'll see once it has hatched."
      } else {
        {@census?.summary() else "It's worked out once there are strokes and an egg."}
      }
    </p>
    <div class="row">
      <label>
        <input
          type="checkbox"
          role="switch"
          checked={looks.shows_family}
          on.change={looks.show_family(checked)}
        />
        "Color by generation"
      </label>
      if looks.shows_family and @census is some(census) {
        <ol class="key" aria-label="Generations">
          for generation in 1..=min(census.generations, generation_colors) {
            <li style.border-color={looks.palette.ripe(generation).for_style()}>"{generation}"</li>
          }
        </ol>
      }
    </div>
    <div class="row">
      <label>
        <input
          type="checkbox"
          role="switch"
          disabled={not studio.can_choose_order}
          checked={showing.drawing.opens_in_order}
          on.change={studio.open_in_order(checked)}
        />
        "Open in the order drawn"
      </label>
    </div>
  </section>
}

// The drawing as an SVG path, with few of its points, since it's shown so small. A specimen's short
// strokes would only blur it, but someone's own may have no others.
fn outline_of(drawing: Drawing) -> Text {
  var path = ""
  for stroke in drawing.strokes {
    if drawing.is_specimen and stroke.points.size < 12 { continue }
    path.add("M")
    for i, point in stroke.points {
      if i % 4 == 0 or i == stroke.points.size - 1 { path.add(" {point.x} {point.y}") }
    }

    // A dot needs a step to be painted.
    path.add("h0")
  }

  path
}
