// How an egg arrives by a link or a file, or is refused.
import json
import leb128
import test_tabs { css, open_blank_tab, open_tab, wait }
import ./drawing { Drawing }
import ./hands { census, is_bead, is_inked, open_drawing, open_mine, stage, wait_out_double }
import ./labels { leave, make_plate, note_field, send }
import ./saves { saved }
import ./seal { sealed }
import ./sketches { comb, full_sheet, lollipop, lollipop_parcel, two_stroke_link }
import ./visitors {
  choose, foxfire, giveaways, herbarium, is_closed, link, link_to, note, other_link, paper, shows_a,
  shows_comb,
}

with test_tabs

const bad_file = "That file couldn't be opened. It's damaged, or it isn't an egg."
const bad_link = "That link couldn't be opened. It's damaged, or it isn't an egg."

test "a link shows a closed egg in the sender's ink with its note, and waits to be hatched" {
  set_time_limit(120s)
  tab = open_tab(link(), browser: "friend")
  tab.set_frame_rate(10)
  expect note(tab) == ["Für Zoë 🌱 <b>50% & #1</b>"] and tab.count(css("b")) == 0
  expect paper(tab) == foxfire and tab.attribute("Foxfire", "aria-pressed") == "true"
  wait(10s)
  expect is_closed(tab) and stage(tab) == "In the egg" and giveaways(tab) == [false; 5]
  tab.click("Hatch")
  wait(10s)
  expect stage(tab) == "As drawn"
  expect census(tab) == ["4 strokes in 2 generations, with 1 loop opened"]
  tab.click("Herbarium")
  expect is_bead(tab, (60, -60)) and not is_bead(tab, (0, -120))
  expect is_inked(tab, (60, 150)) and is_inked(tab, (200, 300))
}

test "a reload or the same link closes the egg again, and another link replaces it" {
  tab = open_mine()
  tab.visit(link())
  tab.type("Unfolding", "100000")
  tab.click("Cyanotype")
  if each(true, false) { tab.reload() } else { tab.visit(link()) }
  expect is_closed(tab) and paper(tab) == foxfire
  tab.click("Hatch")
  tab.visit(other_link(""))
  wait(1s)
  expect is_closed(tab) and paper(tab) == herbarium and note(tab) == []
}

test "a full sheet's link opens with every point where it was" {
  set_time_limit(120s)
  Drawing { strokes, egg: some(egg), .. } = full_sheet() else panic("it has an egg")
  tab = open_tab(link_to(Parcel { strokes, egg, ink: :herbarium }))
  expect is_closed(tab)
  tab.click("Keep it")
  expect saved(tab).text("drawing") == json.encode(full_sheet())
}

test "a damaged link is refused, and my own drawing stays, in this tab or a new one" {
  set_time_limit(120s)
  tab = open_mine()
  before = saved(tab)
  good = link()
  links = [
    good[..good.size - 1],
    good[..good.size / 2],
    "/#f{good[3..]}",
    "{good[..200]}%{good[201..]}",
    "{good[..200]} {good[201..]}",
    "{good[..200]}é{good[201..]}",
    "/#hello",
  ]

  is_new_tab = each(false, true)
  for damaged in links {
    shown = if is_new_tab { open_blank_tab() } else { tab }
    shown.set_reduced_motion(true)
    shown.visit(damaged)
    expect shown.is_visible(bad_link) and shows_a(shown) and saved(shown) == before
    if is_new_tab { shown.close() } else { shown.click("Dismiss") }
    wait_out_double()
  }
}

test "a damaged link leaves a visit as it was, and a reload still shows that egg" {
  tab = open_mine()
  tab.visit(link())
  tab.type("Unfolding", "50000")
  tab.visit(other_link("") + "0")
  expect tab.is_visible(bad_link) and tab.value("Unfolding") == "50000" and paper(tab) == foxfire
  tab.reload()
  expect is_closed(tab) and paper(tab) == foxfire
}

test "a saved file opens as its link does, whether it's chosen or dropped anywhere" {
  set_time_limit(120s)
  sender = open_drawing(lollipop())
  sender.click("Foxfire")
  sender.click(send)
  sender.paste(note_field, lollipop_parcel().note)
  sender.click("Save as file")
  wait(100ms)
  file = sender.downloads()[0]
  tab = open_tab("/", browser: "friend")
  tab.add_file(file.name, "", file.body)
  for target in [none, some(css("#sheet")), some(css("h1")), some("Unfolding")] {
    if target is some(spot) { tab.drop_files(spot, [file.name]) } else { choose(tab, file.body) }
    wait(1s)
    expect is_closed(tab) and paper(tab) == foxfire and note(tab) == [lollipop_parcel().note]
    expect giveaways(tab) == [false; 5]
    tab.type("Unfolding", "100000")
    expect census(tab) == ["4 strokes in 2 generations, with 1 loop opened"]
  }

  expect saved(tab).texts.is_empty()
}

test "a file replaces a link's egg, and a reload brings back neither" {
  tab = open_mine()
  tab.visit(other_link("First"))
  choose(tab, lollipop_parcel().text())
  expect note(tab) == [lollipop_parcel().note] and tab.address() == "/"
  tab.reload()
  expect shows_a(tab)
}

test "of several files that are dropped, only the first is tried, even if it's damaged" {
  tab = open_drawing(comb())
  good = two_stroke_link[2..]
  tab.add_file("harmed.egg", "", "{good}\n".bytes)
  tab.add_file("good.egg", "", good.bytes)
  tab.add_file("other.egg", "", lollipop_parcel().text().bytes)
  tab.drop_files(css("#sheet"), ["harmed.egg", "good.egg"])
  wait(200ms)
  expect tab.is_visible(bad_file) and not tab.is_visible(leave) and shows_comb(tab)
  tab.drop_files(css("#sheet"), ["good.egg", "other.egg"])
  wait(200ms)
  expect note(tab) == ["Hi"]
}

// A well-formed egg of this many dots.
fn dots(count: u64) -> Text {
  var contents: List<u8> = [0, 0, 1, 1]
  leb128.put(edit contents, count)
  for _ in 0..count { contents.extend([0, 1, 1, 1]) }
  sealed(:first, contents)
}

test "an empty file, a plate, too many strokes or a huge file is refused, and what's showing stays" {
  set_time_limit(120s)
  tab = open_mine()
  tab.click(make_plate)
  tab.click("Save as PNG")
  wait(1s)
  tab.click("Close")
  (plate, good) = (tab.downloads()[0].body, lollipop_parcel().text().into_bytes())
  before = saved(tab)
  is_visiting = each(false, true)
  if is_visiting {
    choose(tab, dots(500))
    tab.type("Unfolding", "250")
  }

  for contents in [
    List<u8>(),
    plate,
    dots(501).into_bytes(),
    good[..good.size - 1],
    List.filled(3_000_000, u8('e')),
  ] {
    choose(tab, contents)
    expect tab.is_visible(bad_file) and saved(tab) == before
    expect if is_visiting { tab.value("Unfolding") == "250" } else { shows_a(tab) }
    tab.click("Dismiss")
    wait_out_double()
  }
}

test "on a phone, a chosen egg comes into view, with the longest note and all of its buttons" {
  set_time_limit(120s)
  tab = open_mine()
  tab.resize(360, 640)
  if each(true, false) { tab.visit(link()) }
  tab.focus("Open an egg")
  choose(tab, Parcel { ..lollipop_parcel(), note: each("芽芽", "a\n").repeat(70) }.text())
  expect not tab.overflows_horizontally(css("html"))
  for target in [css(".note"), "Keep it", leave, css("#sheet"), "Hatch", "Unfolding"] {
    box = tab.bounding_box(target)
    expect box.y >= 0.0 and box.x + box.width <= 360.0 and box.y + box.height <= 640.0
  }
}
