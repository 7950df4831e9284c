import test_tabs { BrowserTab, css, open_tab, wait }
import ./hands { copied_link, draw, open_drawing, open_new_sheet, open_sapling }
import ./labels { note_field, send }
import ./sketches { full_sheet, lollipop, lollipop_parcel }

with test_tabs

fn parcel_in(link: Str) -> Parcel? { Parcel.read(try link.cut('#').1) }

test "the link and the file both hold the drawing, its ink and the note" {
  tab = open_drawing(lollipop())
  tab.click("Foxfire")
  tab.click(send)
  tab.type(note_field, lollipop_parcel().note)
  link = copied_link(tab)
  expect link.starts_with("http") and link.contains("/#egg1.")
  expect parcel_in(link) == lollipop_parcel() and tab.is_visible("The link is copied.")
  expect tab.count(css("#link")) == 0

  tab.click("Save as file")
  wait(100ms)
  [file] = tab.downloads() else panic("one file should be saved")
  expect file.name == "hatch-me.egg" and Parcel.read(file.body) == lollipop_parcel()
}

test "there's no sending without both a stroke and an egg" {
  tab = open_new_sheet()
  expect tab.is_disabled(send)
  draw(tab, [(0, 0), (0, 200)])
  expect tab.is_disabled(send)
  tab.click("Place the egg")
  draw(tab, [(0, 200)])
  expect tab.is_enabled(send)
  tab.click("Eraser")
  draw(tab, [(0, 50)])
  expect tab.is_disabled(send)
}

test "a note of 140 emoji is sent whole, and one of 141 has to be shortened" {
  tab = open_drawing(lollipop())
  tab.click(send)
  tab.paste(note_field, "🌱".repeat(141))
  expect tab.is_visible("1 character too many")
  expect tab.is_disabled("Copy link") and tab.is_disabled("Save as file")
  tab.press("backspace")
  expect parcel_in(copied_link(tab))?.note == "🌱".repeat(140)
}

test "the sheet's keys do nothing while a note is typed, and the next note starts empty" {
  tab = open_sapling()
  tab.click(send)
  for key in ["h", "e", "g"] { tab.press(key) }
  expect tab.value(note_field) == "heg"
  tab.press("escape")
  expect tab.is_enabled("Hatch") and tab.attribute("Pen", "aria-pressed") == "true"
  tab.click(send)
  expect tab.value(note_field) == ""
}

data LockedClipboard {}

LockedClipboard is Copier {
  fn write(self, _text: Str) -> Copier.write { :refused }
}

test "if the browser won't copy, the link is shown, and follows the note"
    with test_tabs, Copier = LockedClipboard {} {
  tab = open_drawing(lollipop())
  tab.click(send)
  tab.click("Copy link")
  wait(100ms)
  expect tab.is_focused(css("#link")) and not tab.is_visible("The link is copied.")
  expect parcel_in(tab.value(css("#link")))?.drawing() == lollipop()
  tab.type(note_field, "Hi")
  expect parcel_in(tab.value(css("#link")))?.note == "Hi"
}

test "a full sheet's link adds at most 42,100 characters to the address" {
  set_time_limit(120s)
  tab = open_drawing(full_sheet())
  tab.click(send)
  link = copied_link(tab)
  expect link.size - link.cut('#').0.size <= 42_100
  expect parcel_in(link)?.drawing() == full_sheet()
}

test "the Send dialog closes if another tab takes the plant away" {
  tab = open_sapling()
  tab.click(send)
  expect tab.is_visible("Copy link")
  open_tab("/").click("Draw your own")
  wait(500ms)
  expect not tab.is_visible("Copy link") and tab.is_disabled(send)
}
