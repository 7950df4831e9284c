import random
import test_tabs { BrowserTab, css, role, wait }
import ./drawing { Drawing }
import ./hands {
  census, click_here, draw, open_drawing, open_mine, open_on_phone, point_at, stage, touch,
  wait_out_double,
}
import ./labels { leave, make_plate, send, sheet }
import ./saves { drawer_of, saved }
import ./sketches { at, comb, own, through, two_stroke_link }

with test_tabs

// Unlike `tab.double_click`, the second click is on whatever has come under the pointer.
fn click_twice(tab: BrowserTab) {
  click_here(tab)
  wait(150ms)
  click_here(tab)
}

fn double_click(tab: BrowserTab, target: Str) {
  tab.hover(target)
  click_twice(tab)
}

test "a double click on Back to my drawing or on Close leaves my drawing and my Redo alone" {
  set_time_limit(120s)
  tab = open_drawing(comb())
  draw(tab, [(0, 100), (-200, 100)])
  tab.click("Undo")
  tab.visit(two_stroke_link)
  double_click(tab, leave)
  for opener in [send, make_plate] {
    tab.click(opener)
    double_click(tab, "Close")
    expect not tab.is_visible("Close")
  }

  expect saved(tab).sheet() == comb()
  tab.click("Redo")
  expect saved(tab).sheet().strokes.size == 5
}

test "a double click on the left end of Keep it gives just the visiting drawing" {
  tab = open_drawing(comb())
  tab.resize(1920, 1080)
  tab.visit(two_stroke_link)
  tab.point_at("Keep it", 4.0, 20.0)
  click_twice(tab)
  expect census(tab) == ["2 strokes in 2 generations"]
}

// A press at this place in the window, on whatever is there.
fn press_at(tab: BrowserTab, x: F64, y: F64, is_finger: Bool) {
  top = if tab.count(css("dialog")) > 0 { css("dialog") } else { css("html") }
  box = tab.bounding_box(top)
  if is_finger {
    tab.finger_down(top, x - box.x, y - box.y)
    tab.finger_up()
  } else {
    tab.point_at(top, x - box.x, y - box.y)
    click_here(tab)
  }
}

test "a double tap on the left end of Keep it gives just the visiting drawing" {
  tab = open_on_phone(comb())
  tab.visit(two_stroke_link)
  box = tab.bounding_box("Keep it")
  press_at(tab, box.x + 8.0, box.y + 30.0, true)
  wait(150ms)
  press_at(tab, box.x + 4.0, box.y + 38.0, true)
  expect census(tab) == ["2 strokes in 2 generations"]
}

test "a double click places the egg and no dot, but quick dots and quick presses of Undo count" {
  tab = open_drawing(comb())
  tab.click("Egg")
  point_at(tab, (0, 0))
  click_twice(tab)
  expect saved(tab).sheet() == Drawing { ..comb(), egg: at(0, 0) }
  draw(tab, [(-200, 0)])
  draw(tab, [(-200, 100)])
  expect saved(tab).sheet().strokes.size == 6
  double_click(tab, "Undo")
  expect saved(tab).sheet() == Drawing { ..comb(), egg: at(0, 0) }
}

test "a double click on Hatch plays, and another click 0.7 seconds later pauses" {
  tab = open_drawing(comb())
  double_click(tab, "Hatch")
  wait(700ms)
  expect tab.is_visible("Pause") and tab.value("Unfolding") != "100000"
  click_here(tab)
  expect tab.is_visible("Go on")
}

test "a double click that slips from one tool onto the next picks the first" {
  tab = open_drawing(comb())
  box = tab.bounding_box(role(:button, "Knife"))
  for x in [box.x + 3.0, box.x - 5.0] { press_at(tab, x, box.y + box.height / 2.0, false) }
  expect tab.attribute("Knife", "aria-pressed") == "true"
}

test "a double click on my only last drawing swaps once" {
  tab = open_mine(kept: "B")
  double_click(tab, "Bring back drawing 1")
  expect saved(tab).sheet() == own('B') and saved(tab).text("drawer") == drawer_of("A")
}

test "a double click that empties the list picks no ink" {
  tab = open_drawing(Drawing {})
  tab.store(:local, "drawer", drawer_of("B"))
  tab.point_at("Bring back drawing 1", 30.0, 15.0)
  click_twice(tab)
  expect saved(tab).sheet() == own('B') and not tab.is_visible("Your last drawings")
  expect tab.attribute("Herbarium", "aria-pressed") == "true" and not saved(tab).texts.has("looks")
}

// Each press is somewhere in the target, and the second is a little way from the first.
fn expect_second_is_idle(tab: BrowserTab, target: Str, edit rng: random.Rng, is_finger: Bool) {
  wait_out_double()
  tab.hover(target)
  box = tab.bounding_box(target)
  x = box.x + box.width * (0.1 + 0.8 * rng.float())
  y = box.y + box.height * (0.2 + 0.6 * rng.float())
  before = (tab.screen(), saved(tab))
  press_at(tab, x, y, is_finger)
  once = (tab.screen(), saved(tab))
  spread = if is_finger { 30.0 } else { 12.0 }
  press_at(tab, x + spread * (rng.float() - 0.5), y + spread * (rng.float() - 0.5), is_finger)
  expect once != before and (tab.screen(), saved(tab)) == once
}

test "whatever a first press changes, and wherever, the second leaves all as the first did" {
  set_time_limit(120s)
  (width, height, is_finger) = each((1280, 800, false), (390, 844, true), (844, 390, true))
  var rng = random.new(width)
  tab = open_mine()
  tab.resize(width, height)
  dialogs: List<Text> = [send, "Close", make_plate, "Close"]
  tools: List<Text> = [role(:button, "Egg"), sheet, "Hatch", sheet, role(:button, "Knife")]
  for target in dialogs + tools + dialogs + ["Bring back drawing 1", "Bring back drawing 4"] {
    expect_second_is_idle(tab, target, edit rng, is_finger)
  }

  tab.press("p")
  for target in [leave, "Keep it", "Bring back drawing 2"] {
    tab.visit(two_stroke_link)
    expect_second_is_idle(tab, target, edit rng, is_finger)
  }

  tab.visit("/#damaged")
  expect_second_is_idle(tab, "Dismiss", edit rng, is_finger)
}

test "after the egg is placed, a quick line, a later tap, a tap elsewhere and quick dots all count" {
  set_time_limit(120s)
  tab = open_drawing(comb())
  ways = ["line", "later", "elsewhere", "key"]
  for i, way in ways {
    tab.click(role(:button, "Egg"))
    draw(tab, [(-300, 0)])
    match way {
      "line" => draw(tab, [(-300, 0), (-300, 20)])
      "elsewhere" => draw(tab, [(-300, 20)])
      else => {
        if way == "key" { tab.press("p") } else { wait(600ms) }
        draw(tab, [(-300, 0)])
      }
    }

    expect saved(tab).sheet().strokes.size == 5 + i
  }

  click_twice(tab)
  expect saved(tab).sheet().strokes.size == 10
}

test "a double tap to stop the hatching erases nothing" {
  tab = open_on_phone(comb())
  tab.click("Eraser")
  tab.type("Unfolding", "50000")
  touch(tab, (0, -150))
  wait(400ms)
  touch(tab, (0, -150), slips: [(5, 0)])
  expect stage(tab) == "As drawn" and saved(tab).sheet() == comb()
}

test "a double click that closes a dialog doesn't move the slider or stop the hatching behind it" {
  set_time_limit(120s)
  tab = open_drawing(comb())
  tab.type("Unfolding", "50000")
  is_finger = each(false, true)
  for behind in [sheet, "Unfolding", "Go on"] {
    box = tab.bounding_box(behind)
    tab.click(send)
    for _ in 0..2 {
      press_at(tab, box.x + 30.0, box.y + box.height / 2.0, is_finger)
    }

    wait(1s)
    expect not tab.is_visible("Close") and tab.value("Unfolding") == "50000"
  }
}

test "a quick second tap of the eraser is ignored after a hit, but counts after a miss" {
  stem = comb().strokes[0]
  tab = open_drawing(Drawing { ..comb(), strokes: [stem, through([(20, 100), (20, 200)])] })
  tab.press("e")

  // Each second tap is on the stem. One first tap misses, and the other is on the line beside it.
  for (first, second) in [((-20, 0), (-10, 0)), ((15, 150), (5, 150))] {
    draw(tab, [first])
    draw(tab, [second])
    expect saved(tab).sheet().strokes.size == 1
    tab.press("ctrl+z")
  }
}
