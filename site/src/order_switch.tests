// The switch Open in the order drawn. order.tests has the order itself.
import json
import test_tabs { BrowserTab, open_blank_tab, wait }
import ./drawing { Drawing }
import ./hands {
  census, copied_egg_text, draw, expect_order, is_inked, open_drawing, open_new_sheet, open_still,
  stage,
}
import ./labels { in_order, leave, send }
import ./parcel { Parcel }
import ./plant { grown }
import ./sketches { bristly_stem, comb, lollipop_parcel, own, trimmed_comb, two_stroke_link }
import ./visitors { choose, cyanotype, giveaways, is_closed, link_to, note, paper, shows_a }

with test_tabs

fn open_comb_in_order() -> BrowserTab {
  tab = open_drawing(comb())
  tab.click(in_order)
  tab
}

test "the switch changes the order that the sheet shows, and not what grows from what" {
  set_time_limit(120s)
  tab = open_drawing(trimmed_comb())
  for is_on in [false, true, false] {
    expect_order(tab, trimmed_comb(), is_on)
    expect census(tab) == ["6 strokes in 2 generations, with 1 loop opened"]
    tab.click(in_order)
  }
}

test "with the switch on, the slider counts the comb's strokes one by one" {
  set_time_limit(120s)
  tab = open_comb_in_order()
  var stages = Set<Text>()
  for progress in 0..=grown by 4000 {
    tab.type("Unfolding", "{progress}")
    stages.add(stage(tab))
  }

  counts = [1, 2, 3, 4].map(count => "{count} of 4 unfurling")
  expect stages.keys() == ["In the egg"] + counts + ["As drawn"]
}

test "a twig that's erased and drawn again goes last, and the switch stays on" {
  set_time_limit(120s)
  tab = open_comb_in_order()
  tab.click("Eraser")
  draw(tab, [(100, -350)])
  tab.click("Pen")
  draw(tab, [(0, -300), (200, -400)])
  [stem, top, middle, low] = comb().strokes else panic("the comb has four strokes")
  expect_order(tab, Drawing { ..comb(), strokes: [stem, middle, low, top] }, true)
}

test "flipping the switch shows the drawing open, and is one step of Undo" {
  set_time_limit(120s)
  tab = open_drawing(comb())
  tab.type("Unfolding", "50000")
  if each(false, true) { tab.click("Go on") }
  tab.click(in_order)
  wait(1s)
  expect stage(tab) == "As drawn" and tab.is_checked(in_order)

  // The switch still has the focus.
  tab.press("ctrl+z")
  expect not tab.is_checked(in_order) and tab.is_disabled("Undo")
  expect census(tab) == ["4 strokes in 2 generations"]
  tab.click("Redo")
  expect tab.is_checked(in_order)
  tab.focus(in_order)
  tab.press("h")
  expect tab.is_visible("Pause")
}

test "the switch is saved with its drawing, and comes back with it" {
  set_time_limit(120s)
  tab = open_comb_in_order()
  tab.reload()
  expect tab.is_checked(in_order)
  tab.click("Draw your own")
  expect not tab.is_checked(in_order) and tab.is_disabled(in_order)
  tab.click("Bring back drawing 1")
  expect_order(tab, comb(), true)
  tab.click("Fern")
  expect not tab.is_checked(in_order) and tab.is_enabled(in_order)
}

test "the switch is disabled without both a stroke and an egg, and keeps its setting meanwhile" {
  tab = open_new_sheet()
  draw(tab, [(0, 0), (0, 200)])
  expect tab.is_disabled(in_order)
  tab.click("Place the egg")
  draw(tab, [(0, 200)])
  tab.click(in_order)
  tab.click("Eraser")
  draw(tab, [(0, 50)])
  expect tab.is_disabled(in_order) and tab.is_checked(in_order)
}

test "flipping the switch makes a specimen my own, until that's undone" {
  tab = open_still()
  tab.click(in_order)
  is_undone = each(false, true)
  if is_undone { tab.click("Undo") }
  tab.click("Vine")
  expect tab.is_visible("Bring back drawing 1") != is_undone
}

test "drawings that were saved before there was a switch have it off" {
  earlier = `{"strokes":[{"points":[{"x":0,"y":0}]}],"egg":{"x":0,"y":0},"is_specimen":false}`
  tab = open_still()
  tab.store(:local, "drawing", earlier)
  tab.store(:local, "drawer", "\{\"drawings\":[{earlier}]}")
  tab.reload()
  expect census(tab) == ["1 stroke in 1 generation"] and not tab.is_checked(in_order)
  tab.click(in_order)
  tab.click("Bring back drawing 1")
  expect census(tab) == ["1 stroke in 1 generation"] and not tab.is_checked(in_order)
}

test "another tab's flip shows here, and drops none of this tab's strokes" {
  tab = open_drawing(comb())
  other = open_still()
  draw(tab, [(0, 100), (-200, 100)])
  wait(200ms)
  other.click(in_order)
  wait(200ms)
  expect tab.is_checked(in_order) and is_inked(tab, (-100, 100)) and tab.is_disabled("Undo")
}

test "a full sheet hatches in the order drawn within 15 seconds" {
  set_time_limit(120s)
  tab = open_drawing(bristly_stem())
  tab.click(in_order)
  tab.type("Unfolding", "0")
  tab.click("Hatch")
  wait(7s)
  expect stage(tab).ends_with(" of 500 unfurling")
  wait(8s)
  expect stage(tab) == "As drawn"
}

// Someone sends the comb with the switch on, and this friend, whose drawing is A, opens it.
fn open_comb_from_sender(is_file: Bool) -> BrowserTab {
  sender = open_drawing(comb())
  sender.click(in_order)
  sender.click(send)
  friend = open_blank_tab(browser: "friend")
  friend.set_reduced_motion(true)
  friend.visit("/")
  friend.store(:local, "drawing", json.encode(own('A')))
  if is_file {
    sender.click("Save as file")
    wait(100ms)
    choose(friend, sender.downloads()[0].body)
  } else {
    friend.visit("/#{copied_egg_text(sender)}")
  }

  friend
}

test "a friend sees the sender's order and can't flip it, and their own switch stays off" {
  set_time_limit(120s)
  tab = open_comb_from_sender(each(false, true))
  expect is_closed(tab) and tab.is_disabled(in_order)
  expect_order(tab, comb(), true)
  expect giveaways(tab) == [false; 5]
  tab.type("Unfolding", "100000")
  expect tab.is_disabled(in_order)
  tab.click(leave)
  expect shows_a(tab) and not tab.is_checked(in_order) and tab.is_enabled(in_order)
}

test "Keep it keeps the sender's order, and Undo brings back my drawing with its own" {
  set_time_limit(120s)
  tab = open_comb_from_sender(each(false, true))
  tab.click("Keep it")
  expect tab.is_enabled(in_order)
  expect_order(tab, comb(), true)
  tab.click("Undo")
  expect shows_a(tab) and not tab.is_checked(in_order)
}

test "a visitor that's sent on has its sender's order, and not mine" {
  opens_in_order = each(false, true)
  tab = open_drawing(Drawing { ..comb(), opens_in_order: not opens_in_order })
  parcel = Parcel { ..lollipop_parcel(), note: "", opens_in_order }
  tab.visit(link_to(parcel))
  tab.type("Unfolding", "100000")
  tab.click(send)
  expect copied_egg_text(tab) == parcel.text()
}

test "an egg from before the switch opens with it off, even if mine is on" {
  tab = open_drawing(comb())
  tab.click(in_order)
  tab.visit(two_stroke_link)
  expect paper(tab) == cyanotype and note(tab) == ["Hi"] and not tab.is_checked(in_order)
  tab.click("Hatch")
  wait(10s)
  expect census(tab) == ["2 strokes in 2 generations"]
  tab.click(leave)
  expect tab.is_checked(in_order)
}
