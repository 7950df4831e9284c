// The plate's preview in the side column, and the dialog that names and saves it.
import browser
import icons { Icon }
import widgets/toasts
import ./census { Census }
import ./dialogs { DialogFrame }
import ./looks
import ./paint_plate { paint_plate }
import ./plate { StageCount, fewest_stages, most_stages, plate_width }
import ./pointer
import ./showing
import ./visit

const preview_width = 600.0

var count: StageCount = 6
var own_title = ""
var visit_title = ""

live chosen_title = if visit.is_on { @visit_title } else { @own_title }
live latin_name = showing.known_plant.map(plant => Census.of(plant).latin_name()) else ""
live title = if @chosen_title.is_blank() { @latin_name } else { @chosen_title.trim() }

fn choose_title(title: Str) {
  if visit.is_on { @visit_title = title } else { @own_title = title }
}

// Each visit begins as a surprise.
task forget_visit_title {
  run while visit.is_surprise

  @visit_title = ""
}

fn paint(canvas: HTMLCanvasElement, width: F64) {
  if showing.known_plant is some(plant) {
    paint_plate(canvas, width, plant, @count, @title, looks.palette)
  }
}

pub view PlateButton() {
  if showing.plant is not none {
    <button class="plain plate-button" on.click={dialogs.open(:plate)}>
      <Preview/>
      <span><Icon name={icons.image_down}/>"Make a botanical plate"</span>
    </button>
  } else {
    <button class="plate-button" disabled>
      <Icon name={icons.image_down}/>"Make a botanical plate"
    </button>
  }
}

view Preview() {
  task repaint {
    // A row of stages takes a while to paint, so this waits for a lull in the drawing.
    run while not pointer.is_down
    restart on showing.drawing, @count, @title, looks.palette

    await sleep(200ms)
    paint(document.element("canvas#plate-preview"), preview_width)
  }

  <canvas id="plate-preview" width="600" height="240" aria-hidden="true"></canvas>
}

pub view PlateDialog() {
  task repaint {
    restart on showing.drawing, @count, @title, looks.palette

    await next_draw()
    width = document.element("div.mount").client_width
    paint(document.element("canvas#plate"), (F64(width) * window.device_pixel_ratio).ceil())
  }

  <DialogFrame class="plate-dialog" aria-label="Botanical plate">
    <div class="mount">
      <canvas id="plate" role="img" aria-label="{@title}, in {@count} stages"></canvas>
    </div>
    <form on.submit={save()}>
      <label class="title">
        "Title"
        <input
          maxlength="60"
          placeholder={@latin_name}
          value={@chosen_title}
          on.input={choose_title(value)}
        />
      </label>
      <div class="segmented" role="group" aria-label="Stages">
        <span aria-hidden="true">"Stages"</span>
        for choice in fewest_stages..=most_stages {
          <button
            type="button"
            aria-label="{choice} stages"
            aria-pressed={@count == choice}
            on.click={@count = choice}
          >
            "{choice}"
          </button>
        }
      </div>
      <button type="button" on.click={dialogs.close()}>"Close"</button>
      <button class="primary" autofocus disabled={save.running}>
        <Icon name={icons.download}/>"Save as PNG"
      </button>
    </form>
  </DialogFrame>
}

action save() {
  skip if running

  canvas = document.create_element("canvas")
  paint(canvas, plate_width)
  name = file_name(@title)
  picture = await canvas.blob("image/png")
    else return toasts.show("This browser couldn't make the picture.", kind: :error)

  Files.download(File([picture], name, type: "image/png"))
}

// The title's letters and digits, with a dash for each gap between them.
fn file_name(title: Str) -> Text {
  var spaced = ""
  for char in title.lower_ascii().chars {
    spaced.push_char(if char is 'a'..='z' | '0'..='9' | 'À'..='\u{d7ff}' { char } else { ' ' })
  }

  "{(spaced + " plate").words().list().join("-")}.png"
}

expect file_name("Filix ramosa") == "filix-ramosa-plate.png"
expect file_name(" ../Zoë's 2nd: fern?") == "zoë-s-2nd-fern-plate.png"
expect file_name("?!") == "plate.png"
