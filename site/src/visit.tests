// What holds while an egg is visiting.
import test_tabs { BrowserTab, TestColor, css, wait }
import ./hands {
  color_of, copied_egg_text, draw, hint, is_inked, open_mine, open_still, stage, start_drawing,
}
import ./labels { leave, make_plate, send }
import ./saves { saved }
import ./sketches { lollipop_parcel }
import ./visitors {
  choose, cyanotype, foxfire, giveaways, is_closed, link, other_link, paper, shows_a,
}

with test_tabs

test "nothing is given away until the unfolding first reaches its end, and then it all stays" {
  set_time_limit(120s)
  tab = open_mine()
  tab.click("Color by generation")
  tab.visit(link())
  expect giveaways(tab) == [false; 5]
  tab.type("Unfolding", "99750")
  expect giveaways(tab) == [false; 5] and stage(tab) == "Unfurling"
  expect tab.attribute("Unfolding", "aria-valuetext") == "Unfurling"
  if each(true, false) { tab.type("Unfolding", "100000") } else { tab.click("Go on") }
  wait(1s)
  tab.type("Unfolding", "50000")
  expect giveaways(tab) == [true; 5] and stage(tab).ends_with(" of 4 unfurling")
  tab.visit(other_link(""))
  expect giveaways(tab) == [false; 5]
}

test "another tab's stroke doesn't spoil the surprise" {
  tab = open_mine()
  tab.visit(link())
  draw(open_still(), [(-400, 100), (-200, 100)])
  wait(500ms)
  expect is_closed(tab) and giveaways(tab) == [false; 5]
}

test "a visiting egg that has hatched is the one that's sent on, in the ink that's showing" {
  tab = open_mine()
  tab.visit(link())
  tab.type("Unfolding", "100000")
  tab.click("Cyanotype")
  tab.click(send)
  expect copied_egg_text(tab) == Parcel { ..lollipop_parcel(), ink: :cyanotype, note: "" }.text()
}

fn plate_name(tab: BrowserTab) -> Text { tab.name_of(css("#plate")) }

test "a visiting egg's plate has its own name, and my title waits for my drawing" {
  set_time_limit(120s)
  tab = open_mine()
  tab.click(make_plate)
  tab.type("Title", "Mine")
  for (address, name) in [(link(), "Annularia furcata"), (other_link(""), "Virgula simplex")] {
    tab.visit(address)
    expect not tab.is_visible("Save as PNG")
    tab.type("Unfolding", "100000")
    tab.click(make_plate)
    expect plate_name(tab) == "{name}, in 6 stages"
    tab.type("Title", "Theirs")
    expect plate_name(tab) == "Theirs, in 6 stages"
  }

  tab.click("Close")
  tab.click(leave)
  tab.click(make_plate)
  expect plate_name(tab) == "Mine, in 6 stages"
}

test "a visit closes the dialog that was sending my own egg" {
  tab = open_mine()
  tab.click(send)
  tab.visit(link())
  expect not tab.is_visible("Copy link") and is_closed(tab)
}

test "five visits and another ink leave my sheet, my last drawings and my ink as they were" {
  set_time_limit(120s)
  tab = open_mine()
  before = saved(tab)
  for address in [other_link("1"), other_link("2"), other_link("3"), other_link("4"), link()] {
    tab.visit(address)
    expect is_closed(tab)
    tab.press("h")
    tab.type("Unfolding", "100000")
  }

  tab.click("Cyanotype")
  expect paper(tab) == cyanotype
  tab.close()
  again = open_still()
  expect shows_a(again) and saved(again) == before
}

test "in a visit the tools, Undo, Redo and their keys are off, and afterward they're as they were" {
  set_time_limit(120s)
  tab = open_mine()
  draw(tab, [(-400, 100), (-200, 100)])
  draw(tab, [(-400, 200), (-200, 200)])
  tab.click("Undo")
  before = saved(tab)
  tab.visit(link())
  expect ["Pen", "Egg", "Eraser", "Knife", "Undo", "Redo"].all(it => tab.is_disabled(it))
  for key in ["p", "e", "ctrl+z", "ctrl+shift+z", "k", "g", "escape"] {
    tab.press(key)
    draw(tab, [(-450, 150), (450, 150)])
    expect is_closed(tab) and saved(tab) == before
  }

  tab.click(leave)
  expect shows_a(tab) and is_inked(tab, (-250, 100))
  expect tab.attribute("Pen", "aria-pressed") == "true" and tab.is_enabled("Redo")
  tab.click("Undo")
  expect shows_a(tab) and not is_inked(tab, (-250, 100))
}

test "a file's visit ignores the pointer and the keys, and leaves Undo as it was" {
  tab = open_mine()
  draw(tab, [(-400, 100), (-200, 100)])
  choose(tab, lollipop_parcel().text())
  draw(tab, [(-450, 150), (450, 150)])
  tab.press("e")
  draw(tab, [(-450, 150), (450, 150)])
  tab.press("ctrl+z")
  expect is_closed(tab) and paper(tab) == foxfire
  tab.click(leave)
  expect shows_a(tab) and is_inked(tab, (-250, 100))
  tab.click("Undo")
  expect shows_a(tab) and not is_inked(tab, (-250, 100))
}

test "a visit drops the stroke in hand, and shows no tool's hint" {
  tab = open_mine()
  before = saved(tab)
  tab.click("Eraser")
  start_drawing(tab, [(-450, 150), (450, 150)])
  expect hint(tab) != ""
  tab.visit(link())
  tab.pointer_up()
  expect is_closed(tab) and hint(tab) == "" and saved(tab) == before
}

test "Color by generation works in a visit, and doesn't save the visit's ink" {
  tab = open_mine()
  tab.visit(link())
  tab.type("Unfolding", "100000")
  tab.click("Color by generation")
  expect color_of(tab, (30, 175)) == TestColor { r: 226, g: 146, b: 48, a: 255 }
  tab.click(leave)
  expect shows_a(tab) and tab.is_checked("Color by generation")
}

test "another tab's stroke and ink don't disturb a visit, and are there after it" {
  set_time_limit(120s)
  tab = open_mine()
  draw(tab, [(-400, 200), (-200, 200)])
  tab.visit(link())
  tab.type("Unfolding", "50000")
  spots = List.filled_by(25, i => (0, 35 * i - 420))
  seen = spots.map(spot => color_of(tab, spot))
  other = open_still()
  draw(other, [(-400, 100), (-200, 100)])
  other.click("Cyanotype")
  wait(500ms)
  expect tab.value("Unfolding") == "50000" and spots.map(spot => color_of(tab, spot)) == seen
  tab.click(leave)
  expect paper(tab) == cyanotype
  tab.click("Herbarium")
  expect shows_a(tab) and is_inked(tab, (-250, 100))

  // As outside a visit, Undo can't wipe out the other tab's stroke.
  expect tab.is_disabled("Undo")
}

test "no run of clicks and keys breaks a visit" {
  set_time_limit(120s)
  tab = open_mine()
  tab.visit(link())
  if each(true, false) { tab.type("Unfolding", "100000") }
  tab.run_random_steps(20)
}
