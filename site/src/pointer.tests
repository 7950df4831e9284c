import random
import test_tabs { open_blank_tab, wait }
import ./drawing { Drawing }
import ./hands {
  draw, is_inked, open_on_phone, open_sapling, pixel_of, point_at, stage, start_drawing, touch,
  wait_out_double,
}
import ./labels { sheet }
import ./saves { saved }
import ./sketches { at, comb }

with test_tabs

test "a tap on a plant that's hatching brings the drawing back, and leaves no dot" {
  tab = open_sapling()
  tab.click("Hatch")
  wait(2s)
  draw(tab, [(-200, 0)])
  expect stage(tab) == "As drawn" and not is_inked(tab, (-200, 0))
  wait_out_double()
  draw(tab, [(-200, 0)])
  expect is_inked(tab, (-200, 0))
}

test "on a phone, a tap that slips only stops the hatching, whatever the tool" {
  set_time_limit(120s)
  tab = open_on_phone(comb())
  for tool in ["Pen", "Egg", "Knife", "Eraser"] {
    tab.click(tool)
    tab.type("Unfolding", "50000")
    touch(tab, (0, -150), slips: [(8, 0)])
    expect stage(tab) == "As drawn" and saved(tab).sheet() == comb() and tab.is_disabled("Undo")
  }

  wait_out_double()
  if each(true, false) {
    tab.type("Unfolding", "50000")
    touch(tab, (0, -150), slips: [(30, 0)])
  } else {
    touch(tab, (0, -150))
  }

  expect saved(tab).sheet().strokes == comb().strokes[1..]
}

test "a press on a half-open plant shows no ink until it has gone far enough to leave some" {
  tab = open_sapling()
  tab.type("Unfolding", "50000")
  start_drawing(tab, [(-200, 0), (-210, 0)])
  expect stage(tab) == "As drawn" and not is_inked(tab, (-205, 0))
  point_at(tab, (-230, 0))
  expect is_inked(tab, (-205, 0))
}

// The sheet's scale goes from 0.04 to 1 pixel for each unit.
test "at any scale, a press on a half-open plant acts just if it ever goes over 10 pixels" {
  set_time_limit(120s)
  (width, height, egg_depth) = each((390, 844, 4000), (390, 844, 400), (1920, 1080, 400))
  var rng = random.new(width + egg_depth)
  drawing = Drawing { ..comb(), egg: at(0, egg_depth) }
  tab = open_on_phone(drawing)
  tab.resize(width, height)
  edge_cases: List<List<(Int, Int)>> = [[(10, 0)], [(6, -8), (-6, 8)], [(0, 11), (0, 0)]]
  wanderings =
    List.filled_by(8, _ => List.filled_by(2, _ => (rng.below(21) - 10, rng.below(21) - 10)))
  for slips in edge_cases + wanderings {
    tab.press(["p", "g", "e"][rng.below(3)])
    tab.type("Unfolding", "{250 * rng.below(400)}")
    if rng.below(2) == 0 { tab.press("h") }
    touch(tab, (0, 0), slips: slips)
    has_strayed = slips.any(((x, y)) => x * x + y * y > 100)
    expect stage(tab) == "As drawn" and (saved(tab).sheet() != drawing) == has_strayed
    if has_strayed { tab.press("ctrl+z") }
    expect tab.is_disabled("Undo")
  }
}

test "a stroke that's begun on a closed egg lands under the pointer" {
  tab = open_sapling()
  tab.type("Unfolding", "0")
  draw(tab, [(0, 100), (-300, 100)])
  expect is_inked(tab, (-290, 100))
}

test "a second finger is ignored, and an interrupted touch leaves nothing" {
  tab = open_blank_tab()
  tab.add_touch_screen()
  tab.visit("/")
  tab.click("Draw your own")
  (x, y) = pixel_of(tab, (0, 0))
  tab.finger_down(sheet, x, y)
  tab.finger_down(sheet, x + 100.0, y, finger: 2)
  tab.finger_move(sheet, x + 100.0, y - 150.0, finger: 2)
  tab.finger_up(finger: 2)
  tab.finger_move(sheet, x, y - 150.0)
  expect is_inked(tab, (0, -100)) and not is_inked(tab, (141, -100))
  tab.cancel_touch()
  expect not is_inked(tab, (0, -100)) and tab.is_disabled("Hatch")
}
