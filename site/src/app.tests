import test_tabs { css, open_blank_tab, open_tab, wait }
import ./hands { draw, is_inked, open_sapling, open_still, stage }

with test_tabs

test "the page opens by hatching a fern, and comes to rest on the drawing" {
  tab = open_tab("/")
  tab.set_frame_rate(10)
  expect stage(tab) == "In the egg"
  wait(5s)
  expect stage(tab).ends_with(" unfurling")
  wait(8s)
  expect stage(tab) == "As drawn" and tab.is_visible("Hatch")
}

test "nothing moves by itself for someone who has asked for less motion" {
  tab = open_blank_tab()
  tab.set_reduced_motion(true)
  tab.visit("/")
  expect stage(tab) == "As drawn" and tab.is_visible("Hatch")
}

test "a specimen arrives in its egg, and Undo brings back what was on the sheet" {
  set_time_limit(120s)
  tab = open_sapling()
  tab.set_reduced_motion(false)
  tab.click(each("Fern", "Fungus", "Vine", "Umbel"))
  expect stage(tab) == "In the egg" and tab.is_visible("Pause")
  tab.click("Undo")
  expect stage(tab) == "As drawn" and is_inked(tab, (298, 0))
}

test "the slider takes over from the animation, which can then go on from there" {
  tab = open_tab("/")
  tab.set_frame_rate(10)
  tab.type("Unfolding", "50000")
  wait(1s)
  expect tab.value("Unfolding") == "50000"
  tab.click("Go on")
  wait(1s)
  tab.click("Pause")
  paused_at = tab.value("Unfolding")
  expect 55_000 < (paused_at.to_int() else 0) < 65_000
  wait(1s)
  expect tab.value("Unfolding") == paused_at
}

test "on a phone, the sheet, its buttons and a new sheet are all on the first screen" {
  tab = open_still()
  tab.resize(360, 740)
  expect not tab.overflows_horizontally(css("html"))
  for target in ["Redo", "Hatch", "Unfolding", "Draw your own"] {
    box = tab.bounding_box(target)
    expect box.x + box.width <= 360.0 and box.y + box.height <= 740.0
  }

  tab.click("Draw your own")
  draw(tab, [(-400, 0), (400, 0)])
  expect is_inked(tab, (390, 0))
}

test "no run of clicks and keys breaks the page" {
  set_time_limit(120s)
  open_sapling().run_random_steps(40)
}
