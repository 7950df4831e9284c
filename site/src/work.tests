import json
import test_tabs { open_tab, wait }
import ./hands { click_here, draw, is_inked, open_new_sheet, open_sapling }
import ./saves { saved }
import ./sketches { at, circling }
import ./stroke { Stroke, evenly_spaced, snapped }

with test_tabs

test "Undo takes back the egg and then the strokes, and Redo returns them" {
  tab = open_sapling()
  expect tab.is_disabled("Redo")
  tab.click("Undo")
  expect tab.is_visible("Place the egg") and is_inked(tab, (0, 150))
  tab.press("ctrl+z")
  expect not is_inked(tab, (0, 150)) and is_inked(tab, (250, 0))
  tab.click("Redo")
  tab.press("ctrl+shift+z")
  expect is_inked(tab, (0, 150)) and tab.is_enabled("Hatch") and tab.is_disabled("Redo")
}

test "Undo goes back 100 strokes and no further, and Redo returns them all" {
  set_time_limit(3m)
  tab = open_new_sheet()
  for i in 0..110 {
    (x, y) = (60 * (i % 11) - 300, 60 * (i / 11) - 300)
    draw(tab, [(x, y), (x + 30, y)])
  }

  drawn = saved(tab).sheet().strokes
  for _ in 0..110 { tab.press("ctrl+z") }
  expect drawn.size == 110 and saved(tab).sheet().strokes == drawn[..10] and tab.is_disabled("Undo")

  // `tab.click` would refuse the button once it's disabled.
  tab.hover("Redo")
  for _ in 0..110 { click_here(tab) }
  expect saved(tab).sheet().strokes == drawn
}

test "a new sheet can be undone in one step, even if it was asked for twice" {
  tab = open_sapling()
  tab.click("Draw your own")
  tab.click("Draw your own")
  expect not is_inked(tab, (250, 0))
  tab.click("Undo")
  expect is_inked(tab, (250, 0))
}

test "a drawing is still there after a reload, with or without its egg" {
  tab = open_sapling()
  tab.reload()
  expect is_inked(tab, (250, 0)) and tab.is_enabled("Hatch")
  tab.click("Draw your own")
  draw(tab, [(-200, 0), (-200, 200)])
  tab.set_reduced_motion(false)
  tab.reload()
  expect is_inked(tab, (-200, 100)) and tab.is_visible("Place the egg")
  expect tab.value("Unfolding") == "100000"
}

test "a saved loop keeps every point, even one with an overrun that the pen would drop" {
  hooked = evenly_spaced(circling(370, last_radius: 140.0) + [at(120, -120)]).map(snapped)
  earlier = Drawing { strokes: [Stroke { points: hooked }], egg: at(0, 0) }
  tab = open_new_sheet()
  tab.store(:local, "drawing", json.encode(earlier))
  tab.reload()
  expect is_inked(tab, (138, -99))

  // Another stroke makes the page save all that it opened.
  draw(tab, [(0, 0), (0, 200)])
  wait(1s)
  saved_again = saved(tab).sheet()
  expect saved_again.strokes.size == 2 and saved_again.strokes[0] == earlier.strokes[0]
}

test "another tab's stroke shows here, and Undo can't wipe it out" {
  tab = open_sapling()
  other = open_tab("/")
  draw(other, [(0, 100), (-200, 100)])
  wait(200ms)
  expect is_inked(tab, (-100, 100)) and tab.is_disabled("Undo")
}

test "a saved drawing that breaks the rules gives way to the fern" {
  tab = open_new_sheet()
  tab.store(:local, "drawing", `{"strokes":[{"points":[{"x":0,"y":0},{"x":900,"y":0}]}]}`)
  tab.reload()
  expect tab.is_enabled("Hatch")
}

test "drawing goes on when the browser's storage is full" {
  tab = open_new_sheet()
  tab.set_storage_full(true)
  draw(tab, [(0, 0), (0, 200)])
  draw(tab, [(0, 0), (200, 0)])
  expect is_inked(tab, (0, 100)) and is_inked(tab, (100, 0))
}
