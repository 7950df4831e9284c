import test_tabs { BrowserTab, css, open_tab, role, wait }
import ./hands { draw, open_new_sheet, open_sapling }
import ./labels { make_plate }

with test_tabs

// A PNG's header has its width and its height.
fn saved_plates(tab: BrowserTab) -> List<(Text, u32?, u32?)> {
  tab.downloads().map(file => (file.name, file.body.be32(16), file.body.be32(20)))
}

// How many separate things are painted across the plate, this far down it in its own pixels.
fn count_across(tab: BrowserTab, down: F64) -> Int {
  zoom = tab.bounding_box(css("#plate")).width / 2400.0
  var things = 0, was_painted = false
  for across in 100..2300 by 20 {
    is_painted = tab.color_at(css("#plate"), F64(across) * zoom, down * zoom).r < 244
    if is_painted and not was_painted { things += 1 }
    was_painted = is_painted
  }

  things
}

fn open_plate_of_stem() -> BrowserTab {
  tab = open_new_sheet()
  draw(tab, [(0, 450), (0, -450)])
  tab.click("Place the egg")
  draw(tab, [(0, 450)])
  tab.click(make_plate)
  tab
}

test "the plate has as many stages as were asked for, and ends with the whole drawing" {
  set_time_limit(120s)
  tab = open_plate_of_stem()

  // The stem and its margins fill the row, from 150 to 1100 down. Every stage has an egg or a shell
  // at the bottom of that, and only the last reaches the top.
  expect count_across(tab, 1075.0) == 6
  tab.click("4 stages")
  expect count_across(tab, 1075.0) == 4 and count_across(tab, 180.0) == 1
  expect tab.is_visible(role(:img, "Virgula simplex, in 4 stages"))
}

test "the title is lettered on the plate" {
  set_time_limit(120s)
  tab = open_plate_of_stem()
  tab.type("Title", "█   █   █")
  expect count_across(tab, 1275.0) == 3
}

test "the plate's preview follows the drawing" {
  tab = open_plate_of_stem()
  tab.click("Close")
  wait(1s)
  expect tab.attribute(css("#plate-preview"), "height") == "367"

  // Wider figures have to be smaller to fit in a row.
  draw(tab, [(0, 450), (600, 450)])
  wait(1s)
  expect (tab.attribute(css("#plate-preview"), "height")?.to_int() else 367) < 340
  tab.click("Undo")
  wait(1s)
  expect tab.attribute(css("#plate-preview"), "height") == "367"
}

test "a plate is saved under its Latin name, or the title that it's given" {
  tab = open_plate_of_stem()
  tab.click("Save as PNG")
  wait(1s)
  tab.type("Title", "  My first fern ")
  tab.press("enter")
  wait(1s)
  expect saved_plates(tab) == [
    ("virgula-simplex-plate.png", some(2400), some(1470)),
    ("my-first-fern-plate.png", some(2400), some(1470)),
  ]
}

test "the sheet's keys do nothing behind the plate, and Escape closes it" {
  tab = open_sapling()
  tab.click(make_plate)
  tab.press("ctrl+z")
  tab.press("h")
  tab.press("escape")
  expect not tab.is_visible("Save as PNG") and tab.is_enabled("Hatch")
}

test "there's no plate without a plant, even if another tab takes it away" {
  tab = open_sapling()
  tab.click(make_plate)
  expect tab.is_visible("Save as PNG")
  open_tab("/").click("Draw your own")
  wait(500ms)
  expect not tab.is_visible("Save as PNG") and tab.is_disabled(make_plate)
}
