// What the page tests do and look at, in the sheet's own units.
import json
import test_tabs { BrowserTab, TestColor, css, open_blank_tab, role }
import ./camera { Camera, hatching_view }
import ./drawer { Drawer }
import ./drawing { Drawing }
import ./plant { Plant, Progress, grown }
import ./point { Bounds, Point }
import ./sketches { own }

const sheet = "The sheet"
pub const in_order = "Open in the order drawn"

// The page as it first opens, but at rest.
pub fn open_still() -> BrowserTab {
  tab = open_blank_tab()
  tab.set_reduced_motion(true)
  tab.visit("/")
  tab.set_frame_rate(10)
  tab
}

pub fn open_drawing(drawing: Drawing) -> BrowserTab {
  tab = open_still()
  tab.store(:local, "drawing", json.encode(drawing))
  tab.reload()
  tab
}

pub fn drawer_of(letters: Str) -> Text {
  var drawings = List<Drawing>()
  for letter in letters.chars { drawings.push(own(letter)) }
  json.encode(Drawer { drawings })
}

// A is on the sheet, and the others are the last drawings.
pub fn open_mine(kept: Str = "BCDE") -> BrowserTab {
  tab = open_drawing(own('A'))
  tab.store(:local, "drawer", drawer_of(kept))
  tab
}

pub fn saved_sheet(tab: BrowserTab) -> Drawing {
  json.decode<Drawing>(tab.stored(:local, "drawing") else panic("no drawing was saved")) catch e {
    panic("{e}")
  }
}

// As `open_drawing`, on a touch screen of 390 by 844.
pub fn open_on_phone(drawing: Drawing) -> BrowserTab {
  tab = open_blank_tab()
  tab.add_touch_screen()
  tab.resize(390, 844)
  tab.set_reduced_motion(true)
  tab.store(:local, "drawing", json.encode(drawing))
  tab.visit("/")
  tab.set_frame_rate(10)
  tab
}

pub fn open_new_sheet() -> BrowserTab {
  tab = open_still()
  tab.click("Draw your own")
  tab
}

// A stem, a bough on it and a twig on that, drawn in the opposite order, with the egg at the foot.
pub fn open_sapling() -> BrowserTab {
  tab = open_new_sheet()
  draw(tab, [(150, 0), (150, -200)])
  draw(tab, [(300, 0), (0, 0)])
  draw(tab, [(0, 300), (0, -300)])
  tab.click("Place the egg")
  draw(tab, [(0, 300)])
  tab
}

// The canvas shows 500 units each way from its middle, or more along its longer side.
pub fn pixel_of(tab: BrowserTab, spot: (Int, Int)) -> (F64, F64) {
  box = tab.bounding_box(role(:img, sheet))
  scale = min(box.width, box.height) / 1000.0
  (box.width / 2.0 + F64(spot.0) * scale, box.height / 2.0 + F64(spot.1) * scale)
}

pub fn point_at(tab: BrowserTab, spot: (Int, Int)) {
  (x, y) = pixel_of(tab, spot)
  tab.point_at(role(:img, sheet), x, y)
}

pub fn start_drawing(tab: BrowserTab, spots: [(Int, Int)]) {
  point_at(tab, spots[0])
  tab.pointer_down()
  for spot in spots[1..] { point_at(tab, spot) }
}

pub fn draw(tab: BrowserTab, spots: [(Int, Int)]) {
  start_drawing(tab, spots)
  tab.pointer_up()
}

// A finger goes down on the spot, and then to each of these offsets from it, in the screen's
// pixels.
pub fn touch(tab: BrowserTab, spot: (Int, Int), slips: [(Int, Int)] = []) {
  (x, y) = pixel_of(tab, spot)
  tab.finger_down(role(:img, sheet), x, y)
  for (across, down) in slips {
    tab.finger_move(role(:img, sheet), x + F64(across), y + F64(down))
  }

  tab.finger_up()
}

pub fn color_of(tab: BrowserTab, spot: (Int, Int)) -> TestColor {
  (x, y) = pixel_of(tab, spot)
  tab.color_at(role(:img, sheet), x, y)
}

// The paper is pale, and all that's painted on it has less red.
pub fn is_inked(tab: BrowserTab, spot: (Int, Int)) -> Bool { color_of(tab, spot).r < 225 }

pub fn stage(tab: BrowserTab) -> Text { tab.texts(css(".stage")).join("") }
pub fn hint(tab: BrowserTab) -> Text { tab.texts(css(".hint")).join("") }
pub fn census(tab: BrowserTab) -> List<Text> { tab.texts(css(".census")) }

pub fn is_bead(tab: BrowserTab, spot: (Int, Int)) -> Bool {
  color = color_of(tab, spot)
  color.r > 150 and color.g < 100
}

// Moves the slider, and returns the camera that the sheet should then have.
pub fn scrub(tab: BrowserTab, plant: Plant, progress: Progress) -> Camera {
  tab.type("Unfolding", "{progress}")
  box = tab.bounding_box(role(:img, sheet))
  drawn = Bounds.enclosing(plant.frame(grown).places)
  view = hatching_view(plant, plant.frame(progress), progress, drawn)
  Camera.fitting(view, Point { x: box.width, y: box.height })
}

pub fn on_sheet(tab: BrowserTab, camera: Camera, spot: Point) -> TestColor {
  pixel = camera.origin + spot * camera.scale
  tab.color_at(role(:img, sheet), pixel.x, pixel.y)
}

// Whether the sheet has ink all along this plant's strokes, twice in the middle of its unfolding.
fn unfolds_as(tab: BrowserTab, plant: Plant) -> Bool {
  for progress in [45_000, 65_000] {
    (camera, frame) = (scrub(tab, plant, progress), plant.frame(progress))
    for joint in 5..frame.places.size by 30 {
      if on_sheet(tab, camera, frame.places[joint]).r >= 225 { return false }
    }
  }

  true
}

// The switch and the painted frames both have to agree. It moves the slider.
pub fn expect_order(tab: BrowserTab, drawing: Drawing, is_on: Bool) {
  usual = Plant(drawing.strokes, drawing.egg else panic("no egg"))
  expect tab.is_checked(in_order) == is_on
  expect unfolds_as(tab, usual.in_drawn_order()) == is_on and unfolds_as(tab, usual) != is_on
}
