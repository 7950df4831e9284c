import json
import leb128
import test_tabs { BrowserTab, TestColor, css, open_blank_tab, open_tab, wait }
import ./drawer { Drawer }
import ./drawing { Drawing }
import ./hands {
  census, color_of, copied_egg_text, draw, expect_order, hint, is_bead, is_inked, open_drawing,
  open_mine, open_still, stage, start_drawing,
}
import ./labels { in_order, leave, make_plate, note_field, send }
import ./parcel { Note }
import ./saves { drawer_of, saved }
import ./seal { sealed }
import ./sketches { at, comb, full_sheet, lollipop, lollipop_parcel, own, through, two_stroke_link }

with test_tabs

const herbarium = TestColor { r: 246, g: 239, b: 221, a: 255 }
const cyanotype = TestColor { r: 22, g: 62, b: 112, a: 255 }
const foxfire = TestColor { r: 16, g: 19, b: 26, a: 255 }

const bad_file = "That file couldn't be opened. It's damaged, or it isn't an egg."
const bad_link = "That link couldn't be opened. It's damaged, or it isn't an egg."

fn link_to(parcel: Parcel) -> Text { "/#{parcel.text()}" }
fn link() -> Text { link_to(lollipop_parcel()) }

fn other_link(note: Note) -> Text {
  link_to(Parcel {
    strokes: [through([(300, 0), (300, 100)])],
    egg: at(300, 0),
    ink: :herbarium,
    note,
  })
}

fn paper(tab: BrowserTab) -> TestColor { color_of(tab, (480, 480)) }
fn note(tab: BrowserTab) -> List<Text> { tab.texts(css(".note")) }
fn is_closed(tab: BrowserTab) -> Bool { tab.value("Unfolding") == "0" and tab.is_enabled("Hatch") }

fn shows_a(tab: BrowserTab) -> Bool {
  not tab.is_visible(leave)
    and stage(tab) == "As drawn"
    and paper(tab) == herbarium
    and is_inked(tab, (-400, 150))
}

fn shows_comb(tab: BrowserTab) -> Bool {
  stage(tab) == "As drawn"
    and census(tab) == ["4 strokes in 2 generations"]
    and is_inked(tab, (100, -350))
}

test "a link shows a closed egg in the sender's ink with its note, and waits to be hatched" {
  set_time_limit(120s)
  tab = open_tab(link(), browser: "friend")
  tab.set_frame_rate(10)
  expect note(tab) == ["Für Zoë 🌱 <b>50% & #1</b>"] and tab.count(css("b")) == 0
  expect paper(tab) == foxfire and tab.attribute("Foxfire", "aria-pressed") == "true"
  wait(10s)
  expect is_closed(tab) and stage(tab) == "In the egg" and giveaways(tab) == [false; 5]
  tab.click("Hatch")
  wait(10s)
  expect stage(tab) == "As drawn"
  expect census(tab) == ["4 strokes in 2 generations, with 1 loop opened"]
  tab.click("Herbarium")
  expect is_bead(tab, (60, -60)) and not is_bead(tab, (0, -120))
  expect is_inked(tab, (60, 150)) and is_inked(tab, (200, 300))
}

// All that would give a visiting egg away.
fn giveaways(tab: BrowserTab) -> List<Bool> {
  [
    census(tab) != ["You'll see once it has hatched."],
    tab.count(css(".key li")) > 0,
    tab.count(css("#plate-preview")) > 0,
    tab.is_visible(make_plate),
    tab.is_visible(send),
  ]
}

test "nothing is given away until the unfolding first reaches its end, and then it all stays" {
  set_time_limit(120s)
  tab = open_mine()
  tab.click("Color by generation")
  tab.visit(link())
  expect giveaways(tab) == [false; 5]
  tab.type("Unfolding", "99750")
  expect giveaways(tab) == [false; 5] and stage(tab) == "Unfurling"
  expect tab.attribute("Unfolding", "aria-valuetext") == "Unfurling"
  if each(true, false) { tab.type("Unfolding", "100000") } else { tab.click("Go on") }
  wait(1s)
  tab.type("Unfolding", "50000")
  expect giveaways(tab) == [true; 5] and stage(tab).ends_with(" of 4 unfurling")
  tab.visit(other_link(""))
  expect giveaways(tab) == [false; 5]
}

test "another tab's stroke doesn't spoil the surprise" {
  tab = open_mine()
  tab.visit(link())
  draw(open_still(), [(-400, 100), (-200, 100)])
  wait(500ms)
  expect is_closed(tab) and giveaways(tab) == [false; 5]
}

test "once it has hatched, it's the visiting egg that's sent on, in the ink that's showing" {
  tab = open_mine()
  tab.visit(link())
  tab.type("Unfolding", "100000")
  tab.click("Cyanotype")
  tab.click(send)
  expect copied_egg_text(tab) == Parcel { ..lollipop_parcel(), ink: :cyanotype, note: "" }.text()
}

fn plate_name(tab: BrowserTab) -> Text { tab.name_of(css("#plate")) }

test "a visiting egg's plate has its own name, and my title waits for my drawing" {
  set_time_limit(120s)
  tab = open_mine()
  tab.click(make_plate)
  tab.type("Title", "Mine")
  for (address, name) in [(link(), "Annularia furcata"), (other_link(""), "Virgula simplex")] {
    tab.visit(address)
    expect not tab.is_visible("Save as PNG")
    tab.type("Unfolding", "100000")
    tab.click(make_plate)
    expect plate_name(tab) == "{name}, in 6 stages"
    tab.type("Title", "Theirs")
    expect plate_name(tab) == "Theirs, in 6 stages"
  }

  tab.click("Close")
  tab.click(leave)
  tab.click(make_plate)
  expect plate_name(tab) == "Mine, in 6 stages"
}

test "a visit closes the dialog that was sending my own egg" {
  tab = open_mine()
  tab.click(send)
  tab.visit(link())
  expect not tab.is_visible("Copy link") and is_closed(tab)
}

test "five visits and another ink leave my sheet, my last drawings and my ink as they were" {
  set_time_limit(120s)
  tab = open_mine()
  before = saved(tab)
  for address in [other_link("1"), other_link("2"), other_link("3"), other_link("4"), link()] {
    tab.visit(address)
    expect is_closed(tab)
    tab.press("h")
    tab.type("Unfolding", "100000")
  }

  tab.click("Cyanotype")
  expect paper(tab) == cyanotype
  tab.close()
  again = open_still()
  expect shows_a(again) and saved(again) == before
}

test "in a visit the tools, Undo, Redo and their keys are off, and afterward they're as they were" {
  set_time_limit(120s)
  tab = open_mine()
  draw(tab, [(-400, 100), (-200, 100)])
  draw(tab, [(-400, 200), (-200, 200)])
  tab.click("Undo")
  before = saved(tab)
  tab.visit(link())
  expect ["Pen", "Egg", "Eraser", "Knife", "Undo", "Redo"].all(it => tab.is_disabled(it))
  for key in ["p", "e", "ctrl+z", "ctrl+shift+z", "k", "g", "escape"] {
    tab.press(key)
    draw(tab, [(-450, 150), (450, 150)])
    expect is_closed(tab) and saved(tab) == before
  }

  tab.click(leave)
  expect shows_a(tab) and is_inked(tab, (-250, 100))
  expect tab.attribute("Pen", "aria-pressed") == "true" and tab.is_enabled("Redo")
  tab.click("Undo")
  expect shows_a(tab) and not is_inked(tab, (-250, 100))
}

test "a visit drops the stroke in hand, and shows no tool's hint" {
  tab = open_mine()
  before = saved(tab)
  tab.click("Eraser")
  start_drawing(tab, [(-450, 150), (450, 150)])
  expect hint(tab) != ""
  tab.visit(link())
  tab.pointer_up()
  expect is_closed(tab) and hint(tab) == "" and saved(tab) == before
}

test "Color by generation works in a visit, and doesn't save the visit's ink" {
  tab = open_mine()
  tab.visit(link())
  tab.type("Unfolding", "100000")
  tab.click("Color by generation")
  expect color_of(tab, (30, 175)) == TestColor { r: 226, g: 146, b: 48, a: 255 }
  tab.click(leave)
  expect shows_a(tab) and tab.is_checked("Color by generation")
}

test "a reload or the same link closes the egg again, and another link replaces it" {
  tab = open_mine()
  tab.visit(link())
  tab.type("Unfolding", "100000")
  tab.click("Cyanotype")
  if each(true, false) { tab.reload() } else { tab.visit(link()) }
  expect is_closed(tab) and paper(tab) == foxfire
  tab.click("Hatch")
  tab.visit(other_link(""))
  wait(1s)
  expect is_closed(tab) and paper(tab) == herbarium and note(tab) == []
}

test "another tab's stroke and ink don't disturb a visit, and are there after it" {
  set_time_limit(120s)
  tab = open_mine()
  draw(tab, [(-400, 200), (-200, 200)])
  tab.visit(link())
  tab.type("Unfolding", "50000")
  spots = List.filled_by(25, i => (0, 35 * i - 420))
  seen = spots.map(spot => color_of(tab, spot))
  other = open_still()
  draw(other, [(-400, 100), (-200, 100)])
  other.click("Cyanotype")
  wait(500ms)
  expect tab.value("Unfolding") == "50000" and spots.map(spot => color_of(tab, spot)) == seen
  tab.click(leave)
  expect paper(tab) == cyanotype
  tab.click("Herbarium")
  expect shows_a(tab) and is_inked(tab, (-250, 100))

  // As outside a visit, Undo can't wipe out the other tab's stroke.
  expect tab.is_disabled("Undo")
}

test "however a visit ends, a reload doesn't bring it back, but its link does" {
  set_time_limit(120s)
  tab = open_mine()
  tab.visit(link())
  way = each(
    leave,
    "Keep it",
    "Draw your own",
    "Vine",
    "Bring back drawing 2",
    "the browser's Back",
  )
  if way == "the browser's Back" { tab.back() } else { tab.click(way) }
  expect not tab.is_visible(leave) and paper(tab) == herbarium and tab.address() == "/"
  tab.reload()
  expect not tab.is_visible(leave)
  tab.visit(link())
  expect tab.is_visible(leave) and is_closed(tab)
}

test "an address with nothing after its # ends a visit, with no message" {
  tab = open_drawing(comb())
  tab.visit(two_stroke_link)
  expect tab.is_visible(leave)
  tab.visit("/#")
  expect not tab.is_visible(leave) and shows_comb(tab) and not tab.is_visible("Dismiss")
}

test "a link can be left whatever else is in its address, which stays" {
  tab = open_mine()
  tab.visit("/?from=a\\b#{lollipop_parcel().text()}")
  tab.click(leave)
  expect shows_a(tab) and tab.address() == "/?from=a\\b"
}

test "a button that replaces the sheet acts on my drawing, and not on the visitor" {
  set_time_limit(120s)
  tab = open_mine()
  tab.visit(link())
  (button, last) =
    each(("Draw your own", "ABCD"), ("Vine", "ABCD"), ("Bring back drawing 2", "ABDE"))
  tab.click(button)
  expect saved(tab).text("drawer") == drawer_of(last) and not shows_a(tab)
  tab.click("Undo")
  expect shows_a(tab)
}

test "Keep it puts the egg on my sheet, open and in my ink, as one step of Undo" {
  set_time_limit(120s)
  tab = open_mine()
  tab.visit(link())
  tab.click("Keep it")
  expect stage(tab) == "As drawn" and paper(tab) == herbarium and is_bead(tab, (60, -60))
  expect saved(tab).text("drawer") == drawer_of("ABCD")
  tab.click("Undo")
  expect shows_a(tab) and tab.is_disabled("Undo")
  tab.click("Redo")
  expect is_bead(tab, (60, -60))
  tab.reload()
  expect not tab.is_visible(leave) and note(tab) == [] and is_bead(tab, (60, -60))
  expect saved(tab).text("drawing") == json.encode(lollipop())
  expect saved(tab).texts.keys().sorted() == ["drawer", "drawing"]
}

test "Keep it saves my sheet as it now stands, with another tab's stroke" {
  tab = open_mine()
  tab.visit(link())
  draw(open_still(), [(-400, 100), (-200, 100)])
  wait(500ms)
  tab.click("Keep it")
  tab.click("Bring back drawing 1")
  expect shows_a(tab) and is_inked(tab, (-250, 100))
}

test "a specimen that's sent and kept is the friend's own, and goes to their last drawings" {
  set_time_limit(120s)
  tab = open_still()
  tab.click("Fern")
  fern = saved(tab).sheet()
  tab.click(send)
  friend = open_tab("/#{copied_egg_text(tab)}", browser: "friend")
  friend.click("Keep it")
  friend.click("Vine")
  kept = Drawer { drawings: [Drawing { ..fern, is_specimen: false }] }
  expect fern.is_specimen and saved(friend).text("drawer") == json.encode(kept)
}

test "a full sheet's link opens with every point where it was" {
  set_time_limit(120s)
  Drawing { strokes, egg: some(egg), .. } = full_sheet() else panic("it has an egg")
  tab = open_tab(link_to(Parcel { strokes, egg, ink: :herbarium }))
  expect is_closed(tab)
  tab.click("Keep it")
  expect saved(tab).text("drawing") == json.encode(full_sheet())
}

test "a damaged link is refused, and my own drawing stays, in this tab or a new one" {
  set_time_limit(120s)
  tab = open_mine()
  before = saved(tab)
  good = link()
  links = [
    good[..good.size - 1],
    good[..good.size / 2],
    "/#f{good[3..]}",
    "{good[..200]}%{good[201..]}",
    "{good[..200]} {good[201..]}",
    "{good[..200]}é{good[201..]}",
    "/#hello",
  ]

  is_new_tab = each(false, true)
  for damaged in links {
    shown = if is_new_tab { open_blank_tab() } else { tab }
    shown.set_reduced_motion(true)
    shown.visit(damaged)
    expect shown.is_visible(bad_link) and shows_a(shown) and saved(shown) == before
    if is_new_tab { shown.close() } else { shown.click("Dismiss") }
    wait(1s)
  }
}

test "a damaged link leaves a visit as it was, and a reload still shows that egg" {
  tab = open_mine()
  tab.visit(link())
  tab.type("Unfolding", "50000")
  tab.visit(other_link("") + "0")
  expect tab.is_visible(bad_link) and tab.value("Unfolding") == "50000" and paper(tab) == foxfire
  tab.reload()
  expect is_closed(tab) and paper(tab) == foxfire
}

fn choose(tab: BrowserTab, contents: [u8]) {
  tab.add_file("chosen.egg", "", contents)
  tab.type(css("input[type=file]"), "chosen.egg")
  wait(200ms)
}

test "a saved file opens as its link does, whether it's chosen or dropped anywhere" {
  set_time_limit(120s)
  sender = open_drawing(lollipop())
  sender.click("Foxfire")
  sender.click(send)
  sender.paste(note_field, lollipop_parcel().note)
  sender.click("Save as file")
  wait(100ms)
  file = sender.downloads()[0]
  tab = open_tab("/", browser: "friend")
  tab.add_file(file.name, "", file.body)
  for target in [none, some(css("#sheet")), some(css("h1")), some("Unfolding")] {
    if target is some(spot) { tab.drop_files(spot, [file.name]) } else { choose(tab, file.body) }
    wait(1s)
    expect is_closed(tab) and paper(tab) == foxfire and note(tab) == [lollipop_parcel().note]
    expect giveaways(tab) == [false; 5]
    tab.type("Unfolding", "100000")
    expect census(tab) == ["4 strokes in 2 generations, with 1 loop opened"]
  }

  expect saved(tab).texts.is_empty()
}

test "a file's visit ignores the pointer and the keys, and leaves Undo as it was" {
  tab = open_mine()
  draw(tab, [(-400, 100), (-200, 100)])
  choose(tab, lollipop_parcel().text())
  draw(tab, [(-450, 150), (450, 150)])
  tab.press("e")
  draw(tab, [(-450, 150), (450, 150)])
  tab.press("ctrl+z")
  expect is_closed(tab) and paper(tab) == foxfire
  tab.click(leave)
  expect shows_a(tab) and is_inked(tab, (-250, 100))
  tab.click("Undo")
  expect shows_a(tab) and not is_inked(tab, (-250, 100))
}

test "a file replaces a link's egg, and a reload brings back neither" {
  tab = open_mine()
  tab.visit(other_link("First"))
  choose(tab, lollipop_parcel().text())
  expect note(tab) == [lollipop_parcel().note] and tab.address() == "/"
  tab.reload()
  expect shows_a(tab)
}

test "of several files that are dropped, only the first is tried, even if it's damaged" {
  tab = open_drawing(comb())
  good = two_stroke_link[2..]
  tab.add_file("harmed.egg", "", "{good}\n".bytes)
  tab.add_file("good.egg", "", good.bytes)
  tab.add_file("other.egg", "", lollipop_parcel().text().bytes)
  tab.drop_files(css("#sheet"), ["harmed.egg", "good.egg"])
  wait(200ms)
  expect tab.is_visible(bad_file) and not tab.is_visible(leave) and shows_comb(tab)
  tab.drop_files(css("#sheet"), ["good.egg", "other.egg"])
  wait(200ms)
  expect note(tab) == ["Hi"]
}

// A well-formed egg of this many dots.
fn dots(count: u64) -> Text {
  var contents: List<u8> = [0, 0, 1, 1]
  leb128.put(edit contents, count)
  for _ in 0..count { contents.extend([0, 1, 1, 1]) }
  sealed(:first, contents)
}

test "an empty file, a plate, too many strokes or a huge file is refused, and what's showing stays" {
  set_time_limit(120s)
  tab = open_mine()
  tab.click(make_plate)
  tab.click("Save as PNG")
  wait(1s)
  tab.click("Close")
  (plate, good) = (tab.downloads()[0].body, lollipop_parcel().text().into_bytes())
  before = saved(tab)
  is_visiting = each(false, true)
  if is_visiting {
    choose(tab, dots(500))
    tab.type("Unfolding", "250")
  }

  for contents in [
    List<u8>(),
    plate,
    dots(501).into_bytes(),
    good[..good.size - 1],
    List.filled(3_000_000, u8('e')),
  ] {
    choose(tab, contents)
    expect tab.is_visible(bad_file) and saved(tab) == before
    expect if is_visiting { tab.value("Unfolding") == "250" } else { shows_a(tab) }
    tab.click("Dismiss")
    wait(1s)
  }
}

test "on a phone, a chosen egg comes into view, with the longest note and all of its buttons" {
  set_time_limit(120s)
  tab = open_mine()
  tab.resize(360, 640)
  if each(true, false) { tab.visit(link()) }
  tab.focus("Open an egg")
  choose(tab, Parcel { ..lollipop_parcel(), note: each("芽芽", "a\n").repeat(70) }.text())
  expect not tab.overflows_horizontally(css("html"))
  for target in [css(".note"), "Keep it", leave, css("#sheet"), "Hatch", "Unfolding"] {
    box = tab.bounding_box(target)
    expect box.y >= 0.0 and box.x + box.width <= 360.0 and box.y + box.height <= 640.0
  }
}

test "no run of clicks and keys breaks a visit" {
  set_time_limit(120s)
  tab = open_mine()
  tab.visit(link())
  if each(true, false) { tab.type("Unfolding", "100000") }
  tab.run_random_steps(20)
}

// Someone sends the comb with the switch on, and this friend, whose drawing is A, opens it.
fn open_comb_from_sender(is_file: Bool) -> BrowserTab {
  sender = open_drawing(comb())
  sender.click(in_order)
  sender.click(send)
  friend = open_blank_tab(browser: "friend")
  friend.set_reduced_motion(true)
  friend.visit("/")
  friend.store(:local, "drawing", json.encode(own('A')))
  if is_file {
    sender.click("Save as file")
    wait(100ms)
    choose(friend, sender.downloads()[0].body)
  } else {
    friend.visit("/#{copied_egg_text(sender)}")
  }

  friend
}

test "a friend sees the sender's order and can't flip it, and their own switch stays off" {
  set_time_limit(120s)
  tab = open_comb_from_sender(each(false, true))
  expect is_closed(tab) and tab.is_disabled(in_order)
  expect_order(tab, comb(), true)
  expect giveaways(tab) == [false; 5]
  tab.type("Unfolding", "100000")
  expect tab.is_disabled(in_order)
  tab.click(leave)
  expect shows_a(tab) and not tab.is_checked(in_order) and tab.is_enabled(in_order)
}

test "Keep it keeps the sender's order, and Undo brings back my drawing with its own" {
  set_time_limit(120s)
  tab = open_comb_from_sender(each(false, true))
  tab.click("Keep it")
  expect tab.is_enabled(in_order)
  expect_order(tab, comb(), true)
  tab.click("Undo")
  expect shows_a(tab) and not tab.is_checked(in_order)
}

test "a visitor that's sent on has its sender's order, and not mine" {
  opens_in_order = each(false, true)
  tab = open_drawing(Drawing { ..comb(), opens_in_order: not opens_in_order })
  parcel = Parcel { ..lollipop_parcel(), note: "", opens_in_order }
  tab.visit(link_to(parcel))
  tab.type("Unfolding", "100000")
  tab.click(send)
  expect copied_egg_text(tab) == parcel.text()
}

test "an egg from before the switch opens with it off, even if mine is on" {
  tab = open_drawing(comb())
  tab.click(in_order)
  tab.visit(two_stroke_link)
  expect paper(tab) == cyanotype and note(tab) == ["Hi"] and not tab.is_checked(in_order)
  tab.click("Hatch")
  wait(10s)
  expect census(tab) == ["2 strokes in 2 generations"]
  tab.click(leave)
  expect tab.is_checked(in_order)
}
