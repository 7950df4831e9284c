// What the page tests do and look at, in the sheet's own units.
import json
import test_tabs { BrowserTab, TestColor, css, open_blank_tab, wait }
import ./camera { Camera, hatching_view }
import ./drawing { Drawing }
import ./labels { in_order, sheet }
import ./plant { Plant, Progress, grown }
import ./point { Bounds, Point }
import ./saves { drawer_of }
import ./sketches { own, plant_of }

// The page as it first opens, but at rest.
pub fn open_still() -> BrowserTab {
  tab = open_blank_tab()
  tab.set_reduced_motion(true)
  tab.visit("/")
  tab.set_frame_rate(10)
  tab
}

pub fn open_drawing(drawing: Drawing) -> BrowserTab {
  tab = open_still()
  tab.store(:local, "drawing", json.encode(drawing))
  tab.reload()
  tab
}

// A is on the sheet, and the others are the last drawings.
pub fn open_mine(kept: Str = "BCDE") -> BrowserTab {
  tab = open_drawing(own('A'))
  tab.store(:local, "drawer", drawer_of(kept))
  tab
}

// As `open_drawing`, on a touch screen of 390 by 844.
pub fn open_on_phone(drawing: Drawing) -> BrowserTab {
  tab = open_blank_tab()
  tab.add_touch_screen()
  tab.resize(390, 844)
  tab.set_reduced_motion(true)
  tab.store(:local, "drawing", json.encode(drawing))
  tab.visit("/")
  tab.set_frame_rate(10)
  tab
}

pub fn open_new_sheet() -> BrowserTab {
  tab = open_still()
  tab.click("Draw your own")
  tab
}

// A stem, a bough on it and a twig on that, drawn in the opposite order, with the egg at the foot.
pub fn open_sapling() -> BrowserTab {
  tab = open_new_sheet()
  draw(tab, [(150, 0), (150, -200)])
  draw(tab, [(300, 0), (0, 0)])
  draw(tab, [(0, 300), (0, -300)])
  tab.click("Place the egg")
  draw(tab, [(0, 300)])
  tab
}

// The canvas shows 500 units each way from its middle, or more along its longer side.
pub fn pixel_of(tab: BrowserTab, spot: (Int, Int)) -> (F64, F64) {
  box = tab.bounding_box(sheet)
  scale = min(box.width, box.height) / 1000.0
  (box.width / 2.0 + F64(spot.0) * scale, box.height / 2.0 + F64(spot.1) * scale)
}

pub fn point_at(tab: BrowserTab, spot: (Int, Int)) {
  (x, y) = pixel_of(tab, spot)
  tab.point_at(sheet, x, y)
}

pub fn start_drawing(tab: BrowserTab, spots: [(Int, Int)]) {
  point_at(tab, spots[0])
  tab.pointer_down()
  for spot in spots[1..] { point_at(tab, spot) }
}

pub fn draw(tab: BrowserTab, spots: [(Int, Int)]) {
  start_drawing(tab, spots)
  tab.pointer_up()
}

pub fn click_here(tab: BrowserTab) {
  tab.pointer_down()
  tab.pointer_up()
}

// A test's steps take no time, so two presses on one spot would otherwise be a double.
pub fn wait_out_double() { wait(1s) }

// A finger goes down on the spot, and then to each of these offsets from it, in the screen's
// pixels.
pub fn touch(tab: BrowserTab, spot: (Int, Int), slips: [(Int, Int)] = []) {
  (x, y) = pixel_of(tab, spot)
  tab.finger_down(sheet, x, y)
  for (across, down) in slips { tab.finger_move(sheet, x + F64(across), y + F64(down)) }

  tab.finger_up()
}

// These two are for when the Send dialog is open.
pub fn copied_link(tab: BrowserTab) -> Text {
  tab.click("Copy link")
  wait(100ms)
  tab.copied() else panic("nothing was copied")
}

pub fn copied_egg_text(tab: BrowserTab) -> Text {
  copied_link(tab).cut('#').1 else panic("the link has no egg")
}

pub fn color_of(tab: BrowserTab, spot: (Int, Int)) -> TestColor {
  (x, y) = pixel_of(tab, spot)
  tab.color_at(sheet, x, y)
}

// The paper is pale, and all that's painted on it has less red.
pub fn is_inked(tab: BrowserTab, spot: (Int, Int)) -> Bool { color_of(tab, spot).r < 225 }

pub fn stage(tab: BrowserTab) -> Text { tab.texts(css(".stage")).join("") }
pub fn hint(tab: BrowserTab) -> Text { tab.texts(css(".hint")).join("") }
pub fn census(tab: BrowserTab) -> List<Text> { tab.texts(css(".census")) }

pub fn is_bead(tab: BrowserTab, spot: (Int, Int)) -> Bool {
  color = color_of(tab, spot)
  color.r > 150 and color.g < 100
}

// Moves the slider, and returns the camera that the sheet should then have.
pub fn scrub(tab: BrowserTab, plant: Plant, progress: Progress) -> Camera {
  tab.type("Unfolding", "{progress}")
  box = tab.bounding_box(sheet)
  drawn = Bounds.enclosing(plant.frame(grown).places)
  view = hatching_view(plant, plant.frame(progress), progress, drawn)
  Camera.fitting(view, Point { x: box.width, y: box.height })
}

// As `color_of`, while the hatching has moved the view.
pub fn color_in_view(tab: BrowserTab, camera: Camera, spot: Point) -> TestColor {
  pixel = camera.origin + spot * camera.scale
  tab.color_at(sheet, pixel.x, pixel.y)
}

// Whether the sheet has ink all along this plant's strokes, twice in the middle of its unfolding.
fn unfolds_as(tab: BrowserTab, plant: Plant) -> Bool {
  for progress in [45_000, 65_000] {
    (camera, frame) = (scrub(tab, plant, progress), plant.frame(progress))
    for joint in 5..frame.places.size by 30 {
      if color_in_view(tab, camera, frame.places[joint]).r >= 225 { return false }
    }
  }

  true
}

// The switch and the painted frames both have to agree. It moves the slider.
pub fn expect_order(tab: BrowserTab, drawing: Drawing, is_on: Bool) {
  usual = plant_of(drawing)
  expect tab.is_checked(in_order) == is_on
  expect unfolds_as(tab, usual.in_drawn_order()) == is_on and unfolds_as(tab, usual) != is_on
}
