import test_tabs { open_tab, role, wait }

with test_tabs

test "the slider rolls the fern down from the top of the sheet" {
  tab = open_tab("/")
  sheet = role(:img, "The sheet")
  expect tab.color_at(sheet, 450.0, 594.0).r < 120
  tab.type("Unfolding", "0")
  expect tab.color_at(sheet, 450.0, 200.0).r > 240
}
