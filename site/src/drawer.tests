import json
import random
import test_tabs { BrowserTab, open_tab, role, wait }
import ./gesture { Gesture, Tool }
import ./hands { census, draw, open_mine, open_new_sheet, open_sapling, wait_out_double }
import ./saves { Saved, drawer_of, saved }
import ./sketches { at, own, through, two_stroke_link }
import ./specimens { Specimen }

fn dot(x: Int) -> Drawing { Drawing { strokes: [through([(x, 0)])] } }

fn kept_after(drawings: [Drawing]) -> List<Drawing> {
  var drawer = Drawer {}
  for drawing in drawings { drawer.swap(drawing, Drawing {}) }
  drawer.drawings
}

test "the last four drawings are kept, each once, with the latest first" {
  expect kept_after([1, 2, 3, 4, 2, 5, 5].map(dot)) == [5, 2, 4, 3].map(dot)
}

test "a specimen or a sheet with no strokes takes no room" {
  specimens = Specimen.all.map(specimen => specimen.drawing(1))
  expect kept_after([dot(1), Drawing {}, Drawing { egg: at(0, 0) }] + specimens) == [dot(1)]
}

test "a list from before swaps, which holds the sheet's drawing too, loses only that copy" {
  for (wanted, left) in [(1, [5, 2, 3]), (5, [1, 2, 3])] {
    var drawer = Drawer { drawings: [1, 5, 2, 3].map(dot) }
    drawer.swap(dot(5), dot(wanted))
    expect drawer.drawings == left.map(dot)
  }
}

test "a specimen is someone's own once any tool has changed it, but not if the tool missed" {
  vine = Specimen.vine.drawing(1)
  leaf = vine.strokes.first_where(stroke => stroke.is_loop()) else panic("a vine has leaves")
  for tool in Tool.all {
    changed = Gesture(tool, leaf.points[9]).applied_to(vine) else panic("there was room")
    expect kept_after([changed]) == [changed]
  }

  for tool in [Tool.eraser, :knife] { expect Gesture(tool, at(900, 0)).applied_to(vine) == vine }
}

test "a drawing can be brought back after a look at a specimen and a reload" with test_tabs {
  tab = open_sapling()
  tab.click("Fern")
  tab.reload()
  tab.click("Bring back drawing 1")
  expect census(tab) == ["3 strokes in 3 generations"]
}

test "whichever buttons replace a drawing, and however Undo forgets it, it comes back as it was"
    with test_tabs {
  set_time_limit(120s)
  tab = open_sapling()
  drawn = saved(tab).text("drawing")

  // There are more presses than there's room to keep drawings.
  for label in [each("Draw your own", "Fungus"), "Fern", "Vine", "Draw your own", "Umbel", "Vine"] {
    tab.click(label)
  }

  if each(true, false) {
    tab.reload()
  } else {
    open_tab("/").click("Fern")
    wait(200ms)
  }

  expect tab.is_disabled("Undo") and saved(tab).text("drawing") != drawn
  tab.click("Bring back drawing 1")
  expect saved(tab).text("drawing") == drawn
}

test "bringing a drawing back keeps the one on the sheet, and Undo returns it to a full drawer"
    with test_tabs {
  set_time_limit(120s)
  tab = open_new_sheet()
  var drawn = List<Text>()
  for i in 0..5 {
    tab.click("Draw your own")
    draw(tab, [(50 * i, 0), (50 * i, 200)])
    drawn.push(saved(tab).text("drawing"))
  }

  tab.click("Bring back drawing 4")
  expect saved(tab).text("drawing") == drawn[0]
  tab.click("Undo")
  expect saved(tab).text("drawing") == drawn[4]
  tab.reload()
  tab.click("Bring back drawing 4")
  expect saved(tab).text("drawing") == drawn[0]
  tab.click("Bring back drawing 1")
  expect saved(tab).text("drawing") == drawn[4]
}

fn has_saved(tab: BrowserTab, mine: Char, kept: Str) -> Bool {
  saved(tab).sheet() == own(mine) and saved(tab).text("drawer") == drawer_of(kept)
}

test "bringing a drawing back is a swap, which Undo and Redo take back and repeat" with test_tabs {
  tab = open_mine()
  tab.click("Bring back drawing 4")
  expect has_saved(tab, 'E', "ABCD")
  tab.click("Undo")
  expect has_saved(tab, 'A', "BCDE")
  tab.click("Redo")
  expect has_saved(tab, 'E', "ABCD")
}

test "Undo returns the drawing that was pushed out of the list, for good" with test_tabs {
  set_time_limit(120s)
  tab = open_mine()
  button = each("Fern", "Draw your own", "Keep it")
  if button == "Keep it" { tab.visit(two_stroke_link) }
  tab.click(button)
  expect saved(tab).text("drawer") == drawer_of("ABCD")
  tab.click("Undo")
  expect has_saved(tab, 'A', "BCDE")
  tab.reload()
  tab.click("Bring back drawing 4")
  expect has_saved(tab, 'E', "ABCD")
}

fn keep_two_strokes(tab: BrowserTab) {
  tab.visit(two_stroke_link)
  tab.click("Keep it")
}

test "keeping the same egg again adds no step of Undo, and takes it off the list" with test_tabs {
  set_time_limit(120s)
  tab = open_mine(kept: "B")
  keep_two_strokes(tab)
  kept = saved(tab).sheet()
  expect kept.strokes.size == 2 and saved(tab).text("drawer") == drawer_of("AB")
  keep_two_strokes(tab)
  expect saved(tab).sheet() == kept and saved(tab).text("drawer") == drawer_of("AB")
  tab.click("Undo")
  expect has_saved(tab, 'A', "B")

  tab.click("Redo")
  tab.click("Bring back drawing 1")
  expect saved(tab).sheet() == own('A') and saved(tab).drawer() == [kept, own('B')]
  keep_two_strokes(tab)
  expect saved(tab).sheet() == kept and saved(tab).text("drawer") == drawer_of("AB")
}

test "a drawing that's added to between looks at the fern pushes no other out" with test_tabs {
  set_time_limit(120s)
  tab = open_mine(kept: "BCD")
  for y in [50, 100, 150] {
    draw(tab, [(-400, y), (-200, y)])
    tab.click("Fern")
    tab.click("Bring back drawing 1")
    wait_out_double()
  }

  expect saved(tab).sheet().strokes.size == 4
    and saved(tab).sheet().strokes[0] == own('A').strokes[0]
  expect saved(tab).text("drawer") == drawer_of("BCD")
}

test "Undo can't wipe out what another tab has put in the list" with test_tabs {
  tab = open_mine(kept: "B")
  draw(tab, [(0, 0), (0, 100)])
  expect tab.is_enabled("Undo")
  tab.store(:local, "drawer", drawer_of("CB"))
  expect tab.is_disabled("Undo")
}

test "Undo can't wipe out another tab's list that's only found as the drawing is replaced"
    with test_tabs {
  tab = open_mine(kept: "B")
  draw(tab, [(0, 0), (0, 100)])
  tab.store(:local, "drawer", drawer_of("CB"), is_heard: false)
  tab.click("Draw your own")
  for _ in 0..2 { tab.press("ctrl+z") }
  expect saved(tab).sheet().strokes.size == 2 and saved(tab).text("drawer") == drawer_of("CB")
}

// It's in no particular order, and has a drawing as often as it's saved.
fn own_drawings(work: Saved) -> List<Text> {
  own_ones =
    ([work.sheet()] + work.drawer()).filter(it => not it.is_specimen and not it.strokes.is_empty())
  own_ones.map(it => json.encode(it)).sorted()
}

test "in any run of steps, bringing back loses nothing, and Undo and Redo restore all"
    with test_tabs {
  set_time_limit(120s)
  var rng = random.new(each(1, 2, 3))
  tab = open_mine()
  var past = List<Saved>(), future = List<Saved>()
  for _ in 0..25 {
    before = saved(tab)
    wait_out_double()
    match rng.below(9) {
      0 | 1 if not past.is_empty() => {
        tab.click(role(:button, "Undo"))
        expect saved(tab) == past.pop()
        future.push(before)
        continue
      }
      2 | 3 if not future.is_empty() => {
        tab.click(role(:button, "Redo"))
        expect saved(tab) == future.pop()
        past.push(before)
        continue
      }
      4 => draw(tab, [(0, 0), (100, rng.below(300))])
      5 => tab.click(["Draw your own", "Vine"][rng.below(2)])
      6 => keep_two_strokes(tab)
      else => {
        at = rng.below(before.drawer().size)
        tab.click("Bring back drawing {at + 1}")
        expect saved(tab).sheet() == before.drawer()[at]
        expect own_drawings(saved(tab)) == own_drawings(before)
      }
    }

    if saved(tab) != before {
      past.push(before)
      future.clear()
    }
  }
}
