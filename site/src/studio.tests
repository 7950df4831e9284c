import json
import test_tabs { BrowserTab, open_tab, wait }
import ./hands {
  census, click_here, draw, expect_order, is_inked, open_drawing, open_new_sheet, open_sapling,
  open_still, point_at, stage, start_drawing,
}
import ./labels { in_order }
import ./plant { grown }
import ./saves { saved }
import ./sketches { at, bristly_stem, circling, comb, trimmed_comb }
import ./stroke { Stroke, evenly_spaced, snapped }

with test_tabs

test "Undo takes back the egg and then the strokes, and Redo returns them" {
  tab = open_sapling()
  expect tab.is_disabled("Redo")
  tab.click("Undo")
  expect tab.is_visible("Place the egg") and is_inked(tab, (0, 150))
  tab.press("ctrl+z")
  expect not is_inked(tab, (0, 150)) and is_inked(tab, (250, 0))
  tab.click("Redo")
  tab.press("ctrl+shift+z")
  expect is_inked(tab, (0, 150)) and tab.is_enabled("Hatch") and tab.is_disabled("Redo")
}

test "a new sheet can be undone in one step, even if it was asked for twice" {
  tab = open_sapling()
  tab.click("Draw your own")
  tab.click("Draw your own")
  expect not is_inked(tab, (250, 0))
  tab.click("Undo")
  expect is_inked(tab, (250, 0))
}

test "Escape or Undo in the middle of a stroke drops that stroke, and no other" {
  tab = open_sapling()
  start_drawing(tab, [(0, 100), (-200, 100)])
  expect is_inked(tab, (-100, 100))
  tab.press(each("escape", "ctrl+z"))
  point_at(tab, (-300, 100))
  tab.pointer_up()
  expect not is_inked(tab, (-100, 100)) and not is_inked(tab, (-300, 100))
  expect tab.is_enabled("Hatch")
}

test "undoing the egg while it's hatching stops the hatching" {
  tab = open_sapling()
  tab.press("h")
  wait(2s)
  expect stage(tab) == "In the egg"
  tab.click("Undo")
  tab.press("h")
  wait(1s)
  expect stage(tab) == "Nothing to hatch yet"
  tab.click("Redo")
  expect stage(tab) == "As drawn"
}

test "each tool has its key" {
  tab = open_new_sheet()
  for (key, tool) in [("g", "Egg"), ("e", "Eraser"), ("k", "Knife"), ("p", "Pen")] {
    tab.press(key)
    expect tab.attribute(tool, "aria-pressed") == "true"
  }
}

test "a drawing is still there after a reload, with or without its egg" {
  tab = open_sapling()
  tab.reload()
  expect is_inked(tab, (250, 0)) and tab.is_enabled("Hatch")
  tab.click("Draw your own")
  draw(tab, [(-200, 0), (-200, 200)])
  tab.set_reduced_motion(false)
  tab.reload()
  expect is_inked(tab, (-200, 100)) and tab.is_visible("Place the egg")
  expect tab.value("Unfolding") == "100000"
}

test "a drawing can be brought back after a look at a specimen and a reload" {
  tab = open_sapling()
  tab.click("Fern")
  tab.reload()
  tab.click("Bring back drawing 1")
  expect census(tab) == ["3 strokes in 3 generations"]
}

test "whichever buttons replace a drawing, and however Undo forgets it, it comes back as it was" {
  set_time_limit(120s)
  tab = open_sapling()
  drawn = saved(tab).text("drawing")

  // There are more presses than there's room to keep drawings.
  for label in [each("Draw your own", "Fungus"), "Fern", "Vine", "Draw your own", "Umbel", "Vine"] {
    tab.click(label)
  }

  if each(true, false) {
    tab.reload()
  } else {
    open_tab("/").click("Fern")
    wait(200ms)
  }

  expect tab.is_disabled("Undo") and saved(tab).text("drawing") != drawn
  tab.click("Bring back drawing 1")
  expect saved(tab).text("drawing") == drawn
}

test "bringing a drawing back keeps the one on the sheet, and Undo returns it to a full drawer" {
  set_time_limit(120s)
  tab = open_new_sheet()
  var drawn = List<Text>()
  for i in 0..5 {
    tab.click("Draw your own")
    draw(tab, [(50 * i, 0), (50 * i, 200)])
    drawn.push(saved(tab).text("drawing"))
  }

  tab.click("Bring back drawing 4")
  expect saved(tab).text("drawing") == drawn[0]
  tab.click("Undo")
  expect saved(tab).text("drawing") == drawn[4]
  tab.reload()
  tab.click("Bring back drawing 4")
  expect saved(tab).text("drawing") == drawn[0]
  tab.click("Bring back drawing 1")
  expect saved(tab).text("drawing") == drawn[4]
}

test "a saved loop keeps every point, even one with an overrun that the pen would drop" {
  hooked = evenly_spaced(circling(370, last_radius: 140.0) + [at(120, -120)]).map(snapped)
  earlier = Drawing { strokes: [Stroke { points: hooked }], egg: at(0, 0) }
  tab = open_new_sheet()
  tab.store(:local, "drawing", json.encode(earlier))
  tab.reload()
  expect is_inked(tab, (138, -99))

  // Another stroke makes the page save all that it opened.
  draw(tab, [(0, 0), (0, 200)])
  wait(1s)
  saved_again = saved(tab).sheet()
  expect saved_again.strokes.size == 2 and saved_again.strokes[0] == earlier.strokes[0]
}

test "another tab's stroke shows here, and Undo can't wipe it out" {
  tab = open_sapling()
  other = open_tab("/")
  draw(other, [(0, 100), (-200, 100)])
  wait(200ms)
  expect is_inked(tab, (-100, 100)) and tab.is_disabled("Undo")
}

test "a saved drawing that breaks the rules gives way to the fern" {
  tab = open_new_sheet()
  tab.store(:local, "drawing", `{"strokes":[{"points":[{"x":0,"y":0},{"x":900,"y":0}]}]}`)
  tab.reload()
  expect tab.is_enabled("Hatch")
}

test "drawing goes on when the browser's storage is full" {
  tab = open_new_sheet()
  tab.set_storage_full(true)
  draw(tab, [(0, 0), (0, 200)])
  draw(tab, [(0, 0), (200, 0)])
  expect is_inked(tab, (0, 100)) and is_inked(tab, (100, 0))
}

fn open_comb_in_order() -> BrowserTab {
  tab = open_drawing(comb())
  tab.click(in_order)
  tab
}

test "the switch changes the order that the sheet shows, and not what grows from what" {
  set_time_limit(120s)
  tab = open_drawing(trimmed_comb())
  for is_on in [false, true, false] {
    expect_order(tab, trimmed_comb(), is_on)
    expect census(tab) == ["6 strokes in 2 generations, with 1 loop opened"]
    tab.click(in_order)
  }
}

test "with the switch on, the slider counts the comb's strokes one by one" {
  set_time_limit(120s)
  tab = open_comb_in_order()
  var stages = Set<Text>()
  for progress in 0..=grown by 4000 {
    tab.type("Unfolding", "{progress}")
    stages.add(stage(tab))
  }

  counts = [1, 2, 3, 4].map(count => "{count} of 4 unfurling")
  expect stages.keys() == ["In the egg"] + counts + ["As drawn"]
}

test "a twig that's erased and drawn again goes last, and the switch stays on" {
  set_time_limit(120s)
  tab = open_comb_in_order()
  tab.click("Eraser")
  draw(tab, [(100, -350)])
  tab.click("Pen")
  draw(tab, [(0, -300), (200, -400)])
  [stem, top, middle, low] = comb().strokes else panic("the comb has four strokes")
  expect_order(tab, Drawing { ..comb(), strokes: [stem, middle, low, top] }, true)
}

test "flipping the switch shows the drawing open, and is one step of Undo" {
  set_time_limit(120s)
  tab = open_drawing(comb())
  tab.type("Unfolding", "50000")
  if each(false, true) { tab.click("Go on") }
  tab.click(in_order)
  wait(1s)
  expect stage(tab) == "As drawn" and tab.is_checked(in_order)

  // The switch still has the focus.
  tab.press("ctrl+z")
  expect not tab.is_checked(in_order) and tab.is_disabled("Undo")
  expect census(tab) == ["4 strokes in 2 generations"]
  tab.click("Redo")
  expect tab.is_checked(in_order)
  tab.focus(in_order)
  tab.press("h")
  expect tab.is_visible("Pause")
}

test "the switch is saved with its drawing, and comes back with it" {
  set_time_limit(120s)
  tab = open_comb_in_order()
  tab.reload()
  expect tab.is_checked(in_order)
  tab.click("Draw your own")
  expect not tab.is_checked(in_order) and tab.is_disabled(in_order)
  tab.click("Bring back drawing 1")
  expect_order(tab, comb(), true)
  tab.click("Fern")
  expect not tab.is_checked(in_order) and tab.is_enabled(in_order)
}

test "the switch is disabled without both a stroke and an egg, and keeps its setting meanwhile" {
  tab = open_new_sheet()
  draw(tab, [(0, 0), (0, 200)])
  expect tab.is_disabled(in_order)
  tab.click("Place the egg")
  draw(tab, [(0, 200)])
  tab.click(in_order)
  tab.click("Eraser")
  draw(tab, [(0, 50)])
  expect tab.is_disabled(in_order) and tab.is_checked(in_order)
}

test "flipping the switch makes a specimen my own, until that's undone" {
  tab = open_still()
  tab.click(in_order)
  is_undone = each(false, true)
  if is_undone { tab.click("Undo") }
  tab.click("Vine")
  expect tab.is_visible("Bring back drawing 1") != is_undone
}

test "drawings that were saved before there was a switch have it off" {
  earlier = `{"strokes":[{"points":[{"x":0,"y":0}]}],"egg":{"x":0,"y":0},"is_specimen":false}`
  tab = open_still()
  tab.store(:local, "drawing", earlier)
  tab.store(:local, "drawer", "\{\"drawings\":[{earlier}]}")
  tab.reload()
  expect census(tab) == ["1 stroke in 1 generation"] and not tab.is_checked(in_order)
  tab.click(in_order)
  tab.click("Bring back drawing 1")
  expect census(tab) == ["1 stroke in 1 generation"] and not tab.is_checked(in_order)
}

test "another tab's flip shows here, and drops none of this tab's strokes" {
  tab = open_drawing(comb())
  other = open_still()
  draw(tab, [(0, 100), (-200, 100)])
  wait(200ms)
  other.click(in_order)
  wait(200ms)
  expect tab.is_checked(in_order) and is_inked(tab, (-100, 100)) and tab.is_disabled("Undo")
}

test "a full sheet hatches in the order drawn within 15 seconds" {
  set_time_limit(120s)
  tab = open_drawing(bristly_stem())
  tab.click(in_order)
  tab.type("Unfolding", "0")
  tab.click("Hatch")
  wait(7s)
  expect stage(tab).ends_with(" of 500 unfurling")
  wait(8s)
  expect stage(tab) == "As drawn"
}

test "Undo goes back 100 strokes and no further, and Redo returns them all" {
  set_time_limit(120s)
  tab = open_new_sheet()
  for i in 0..110 {
    (x, y) = (60 * (i % 11) - 300, 60 * (i / 11) - 300)
    draw(tab, [(x, y), (x + 30, y)])
  }

  drawn = saved(tab).sheet().strokes
  for _ in 0..110 { tab.press("ctrl+z") }
  expect drawn.size == 110 and saved(tab).sheet().strokes == drawn[..10] and tab.is_disabled("Undo")

  // `tab.click` would refuse the button once it's disabled.
  tab.hover("Redo")
  for _ in 0..110 { click_here(tab) }
  expect saved(tab).sheet().strokes == drawn
}
