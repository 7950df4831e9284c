import test_tabs { wait }
import ./hands { is_inked, open_new_sheet, open_sapling, point_at, stage, start_drawing }

with test_tabs

test "Escape or Undo in the middle of a stroke drops that stroke, and no other" {
  tab = open_sapling()
  start_drawing(tab, [(0, 100), (-200, 100)])
  expect is_inked(tab, (-100, 100))
  tab.press(each("escape", "ctrl+z"))
  point_at(tab, (-300, 100))
  tab.pointer_up()
  expect not is_inked(tab, (-100, 100)) and not is_inked(tab, (-300, 100))
  expect tab.is_enabled("Hatch")
}

test "undoing the egg while it's hatching stops the hatching" {
  tab = open_sapling()
  tab.press("h")
  wait(2s)
  expect stage(tab) == "In the egg"
  tab.click("Undo")
  tab.press("h")
  wait(1s)
  expect stage(tab) == "Nothing to hatch yet"
  tab.click("Redo")
  expect stage(tab) == "As drawn"
}

test "each tool has its key" {
  tab = open_new_sheet()
  for (key, tool) in [("g", "Egg"), ("e", "Eraser"), ("k", "Knife"), ("p", "Pen")] {
    tab.press(key)
    expect tab.attribute(tool, "aria-pressed") == "true"
  }
}
