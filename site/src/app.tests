import test_tabs { css, open_blank_tab, open_tab, wait }
import ./drawing { Drawing }
import ./hands {
  census, draw, is_inked, open_drawing, open_new_sheet, open_sapling, open_still, stage,
  wait_out_double,
}
import ./labels { in_order }
import ./sketches { at, through }

with test_tabs

test "the page opens by hatching a fern, and comes to rest on the drawing" {
  tab = open_tab("/")
  tab.set_frame_rate(10)
  expect stage(tab) == "In the egg"
  wait(5s)
  expect stage(tab).ends_with(" unfurling")
  wait(8s)
  expect stage(tab) == "As drawn" and tab.is_visible("Hatch")
}

test "the first drawing in README.md goes as it says" {
  tab = open_new_sheet()
  draw(tab, [(0, 450), (0, -450)])
  for y in [-300, 0, 300] { draw(tab, [(0, y), (200, y - 100)]) }
  tab.click("Place the egg")
  draw(tab, [(0, 450)])
  expect census(tab) == ["4 strokes in 2 generations"]
  tab.click("Hatch")
  wait(2s)
  expect stage(tab) == "In the egg"
  wait(13s)
  expect stage(tab) == "As drawn" and is_inked(tab, (100, -350))
}

test "nothing moves by itself for someone who has asked for less motion" {
  tab = open_blank_tab()
  tab.set_reduced_motion(true)
  tab.visit("/")
  expect stage(tab) == "As drawn" and tab.is_visible("Hatch")
}

test "a specimen arrives in its egg, and Undo brings back what was on the sheet" {
  set_time_limit(120s)
  tab = open_sapling()
  tab.set_reduced_motion(false)
  tab.click(each("Fern", "Fungus", "Vine", "Umbel"))
  expect stage(tab) == "In the egg" and tab.is_visible("Pause")
  tab.click("Undo")
  expect stage(tab) == "As drawn" and is_inked(tab, (298, 0))
}

test "the slider takes over from the animation, which can then go on from there" {
  tab = open_tab("/")
  tab.set_frame_rate(10)
  tab.type("Unfolding", "50000")
  wait(1s)
  expect tab.value("Unfolding") == "50000"
  tab.click("Go on")
  wait(1s)
  tab.click("Pause")
  paused_at = tab.value("Unfolding")
  expect 55_000 < (paused_at.to_int() else 0) < 65_000
  wait(1s)
  expect tab.value("Unfolding") == paused_at
}

test "on a phone, the sheet, its buttons and a new sheet are all on the first screen" {
  tab = open_still()
  tab.resize(360, 740)
  expect not tab.overflows_horizontally(css("html"))
  for target in ["Redo", "Hatch", "Unfolding", "Draw your own"] {
    box = tab.bounding_box(target)
    expect box.x + box.width <= 360.0 and box.y + box.height <= 740.0
  }

  tab.click("Draw your own")
  draw(tab, [(-400, 0), (400, 0)])
  expect is_inked(tab, (390, 0))
}

// It has the tallest plate, a count that takes two lines, and the longest key.
fn tall_flower() -> Drawing {
  stem = List.filled_by(11, i => through([(0, 450 - 80 * i), (0, 370 - 80 * i)]))
  petals =
    [-1, 1].map(side => through([(0, -430), (side * 20, -480), (side * 40, -440), (0, -430)]))
  Drawing { strokes: stem + petals, egg: at(0, 450) }
}

test "at 1280 by 800, a tall flower's plate button shows whole, however full the side column is" {
  set_time_limit(120s)
  tab = open_drawing(tall_flower())
  tab.resize(1280, 800)
  steps: List<List<Text>> = [
    [in_order],
    ["Color by generation"],
    ["Draw your own", "Bring back drawing 1"],
  ]
  for presses in steps {
    for label in presses { tab.click(label) }
    wait(1s)
    (button, words) =
      (tab.bounding_box(css(".plate-button")), tab.bounding_box(css(".plate-button span")))
    column = tab.bounding_box(css(".shelf"))
    expect tab.bounding_box("Draw your own").y >= column.y
    expect words.height >= 44.0 and words.y + words.height <= button.y + button.height + 0.01
    expect button.y + button.height <= column.y + column.height <= 800.0
    expect tab.is_visible(css("#plate-preview")) == not tab.is_visible("Your last drawings")
  }
}

test "the switch for the order drawn fits a phone, and works there" {
  tab = open_drawing(tall_flower())
  tab.resize(320, 640)
  tab.click("Color by generation")
  wait_out_double()
  tab.click(in_order)
  box = tab.bounding_box(css("label", text: in_order))
  expect box.x >= 0.0 and box.x + box.width <= 320.0 and tab.is_checked(in_order)
  expect not tab.overflows_horizontally(css("html"))
}

test "no run of clicks and keys breaks the page" {
  set_time_limit(120s)
  open_sapling().run_random_steps(40)
}
