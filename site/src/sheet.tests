import json
import test_tabs { BrowserTab, TestColor, wait }
import ./drawing { Drawing }
import ./hands {
  census, color_of, draw, hint, is_bead, is_inked, open_new_sheet, open_sapling, open_still, stage,
  start_drawing,
}
import ./saves { saved }
import ./sketches { circling, through }
import ./stroke { Stroke }

with test_tabs

test "the page leads from a blank sheet, through a stroke and an egg, to hatching" {
  tab = open_new_sheet()
  expect tab.is_disabled("Hatch") and tab.is_disabled("Unfolding")
  expect hint(tab) == "Draw a stem, and then branches that touch it."
  draw(tab, [(100, 300), (100, -300)])
  expect is_inked(tab, (100, 0)) and not is_inked(tab, (120, 0))
  expect hint(tab) == "Add branches and loops. Then place the egg."

  tab.click("Place the egg")
  expect not is_inked(tab, (108, 300))
  draw(tab, [(100, 300)])
  expect is_inked(tab, (108, 300))
  expect tab.attribute("Pen", "aria-pressed") == "true"
  tab.click("Hatch")
  wait(2500ms)
  expect stage(tab) == "In the egg"
  wait(8s)
  expect stage(tab) == "As drawn" and is_inked(tab, (100, -295))
}

test "the egg can go down before anything is drawn" {
  tab = open_new_sheet()
  tab.click("Egg")
  draw(tab, [(0, 300)])
  expect is_inked(tab, (8, 300)) and tab.is_disabled("Hatch")
  draw(tab, [(0, 300), (0, 0)])
  expect tab.is_enabled("Hatch")
}

test "the strokes open one after another, and the last frame is the drawing" {
  tab = open_sapling()
  var stages = List<Text>()
  for progress in 0..=100_000 by 2500 {
    tab.type("Unfolding", "{progress}")
    if stages.last() != stage(tab) { stages.push(stage(tab)) }
  }

  expect stages
    == ["In the egg", "1 of 3 unfurling", "2 of 3 unfurling", "3 of 3 unfurling", "As drawn"]
  for spot in [(0, -298), (0, 150), (298, 0), (80, 0), (150, -198)] { expect is_inked(tab, spot) }
  for spot in [(0, -312), (312, 0), (150, -212), (80, 12)] { expect not is_inked(tab, spot) }
}

test "the sheet shows the egg from close by, and later an open stem whose twig is still coiled" {
  tab = open_sapling()
  tab.type("Unfolding", "0")
  shell = color_of(tab, (0, -250))
  expect shell.b > shell.r and not is_inked(tab, (0, -450))

  tab.type("Unfolding", "60000")
  expect is_inked(tab, (0, 150)) and is_inked(tab, (40, 0))
  expect not is_inked(tab, (150, -150)) and not is_inked(tab, (298, 0))
}

test "the eraser shows what it's about to take" {
  tab = open_sapling()
  tab.click("Eraser")
  start_drawing(tab, [(100, -100), (200, -100)])
  expect color_of(tab, (150, -180)).r > 130 and color_of(tab, (0, 150)).r < 100
}

test "the eraser takes out just the stroke that it rubs" {
  tab = open_sapling()
  tab.click("Eraser")
  draw(tab, [(100, -100), (200, -100)])
  expect not is_inked(tab, (150, -180)) and is_inked(tab, (250, 0))
}

test "a loop gets a bead opposite its stem, which the knife moves" {
  tab = open_sapling()
  tab.click("Knife")
  expect hint(tab).starts_with("Draw a closed loop")
  tab.click("Pen")
  draw(tab, [(0, -300), (80, -300), (80, -460), (-80, -460), (-80, -300), (0, -300)])
  expect is_bead(tab, (0, -460)) and is_inked(tab, (0, -380))
  tab.click("Knife")
  draw(tab, [(-95, -380)])
  expect is_bead(tab, (-80, -380)) and not is_bead(tab, (0, -460))
}

test "the knife cuts a loop before there's an egg, but only from within its reach" {
  tab = open_new_sheet()
  draw(tab, [(0, 400), (0, 0)])
  draw(tab, [(0, 0), (100, 0), (100, -200), (-100, -200), (-100, 0), (0, 0)])
  tab.click("Knife")
  expect hint(tab) == "Press on a loop to choose where it opens. The egg will show its bead."
  uncut = saved(tab).sheet()
  draw(tab, [(170, -100)])
  expect saved(tab).sheet() == uncut
  draw(tab, [(150, -100)])
  tab.click("Place the egg")
  draw(tab, [(0, 400)])
  expect census(tab) == ["2 strokes in 2 generations, with 1 loop opened"]
  expect is_bead(tab, (100, -100)) and not is_bead(tab, (0, -200))
}

test "a bead shows when the knife puts it where the egg is" {
  tab = open_new_sheet()
  draw(tab, [(0, 300), (150, 150), (0, 0), (-150, 150), (0, 300)])
  tab.click("Place the egg")
  draw(tab, [(0, 300)])
  tab.click("Knife")
  draw(tab, [(0, 300)])
  expect is_bead(tab, (0, 300))
}

// Draws a stem with the egg at its foot, and then the trail, and leaves the pointer down.
fn hold_on_stem(trail: [Point]) -> BrowserTab {
  tab = open_new_sheet()
  draw(tab, [(0, 400), (0, 0)])
  tab.click("Place the egg")
  draw(tab, [(0, 400)])
  start_drawing(
    tab,
    trail.map(it => (it.x.round().to_int_clamped(), it.y.round().to_int_clamped())),
  )
  tab
}

test "a circle that runs past its start is filled and counted once, and has one bead to move" {
  set_time_limit(120s)
  tab = hold_on_stem(circling(375))
  tab.pointer_up()
  expect census(tab) == ["2 strokes in 2 generations, with 1 loop opened"]
  expect is_inked(tab, (0, -120)) and is_bead(tab, (0, -240)) and not is_bead(tab, (116, -92))
  tab.click("Knife")
  draw(tab, [(-120, -120)])
  expect is_bead(tab, (-120, -120)) and not is_bead(tab, (0, -240))
  expect census(tab) == ["2 strokes in 2 generations, with 1 loop opened"]
}

// The overrun is well outside the start, so that a hook couldn't hide under the circle's own ink.
test "a circle shows no hook while the pointer is held past its start, nor once it's lifted" {
  set_time_limit(120s)
  tab = hold_on_stem(circling(370, last_radius: 140.0))
  before_start = (138, -140)
  step_inward = (130, -121)
  overrun = (138, -99)
  expect is_inked(tab, before_start) and is_inked(tab, step_inward) and not is_inked(tab, overrun)
  tab.pointer_up()
  expect is_inked(tab, before_start) and is_inked(tab, step_inward) and not is_inked(tab, overrun)
}

// How many times something is met, on the way across the sheet at this height.
fn count_along(tab: BrowserTab, y: Int, from: Int, to: Int, is_met: fn(TestColor) -> Bool) -> Int {
  met = List.filled_by((to - from) / 2, i => is_met(color_of(tab, (from + 2 * i, y))))
  List.filled_by(met.size - 1, i => met[i + 1] and not met[i]).count(is_new => is_new)
}

test "a stroke that touches nothing hangs by a dotted thread" {
  set_time_limit(120s)
  tab = open_sapling()
  draw(tab, [(-120, 100), (-300, 100)])

  // There's a dot every 8 units.
  expect count_along(tab, 100, -100, -20, color => color.r < 215) is 9..=10
}

test "a stroke that runs off the sheet stops at its edge, and doesn't move the view" {
  tab = open_sapling()
  draw(tab, [(-100, 0), (-100, 530)])
  expect is_inked(tab, (-100, 480)) and is_inked(tab, (298, 0))
}

// Long waves across and down the sheet, which cross each other hundreds of times. They leave room
// for one more stroke of 100 points, but not for two.
fn tangle() -> Text {
  var strokes = List<Stroke>()
  for i in 0..54 {
    offset = -420 + 31 * (i / 2)
    corners = List.filled_by(9, n => (-400 + 100 * n, offset + 43 * (n % 2)))
    strokes.push(through(if i % 2 == 0 { corners } else { corners.map(((x, y)) => (y, x)) }))
  }

  json.encode(Drawing { strokes, egg: Point { x: -400.0, y: 386.0 } })
}

test "a full sheet hatches, and says when it can't take another stroke" {
  set_time_limit(120s)
  tab = open_still()
  tab.store(:local, "drawing", tangle())
  tab.reload()
  draw(tab, [(-480, 0), (-480, 400)])
  expect is_inked(tab, (-480, 200))
  draw(tab, [(480, 0), (480, 400)])
  expect not is_inked(tab, (480, 200))
  expect tab.is_visible("The egg can't hold that stroke. Erase something to make room.")
  tab.click("Hatch")
  wait(8s)
  expect stage(tab).ends_with(" of 55 unfurling")
}
