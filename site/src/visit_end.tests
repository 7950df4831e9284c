// The ways that a visit ends, and what each leaves on the sheet.
import json
import test_tabs { open_tab, wait }
import ./drawer { Drawer }
import ./drawing { Drawing }
import ./hands {
  copied_egg_text, draw, is_bead, is_inked, open_drawing, open_mine, open_still, stage,
}
import ./labels { leave, send }
import ./saves { drawer_of, saved }
import ./sketches { comb, lollipop, lollipop_parcel, two_stroke_link }
import ./visitors { herbarium, is_closed, link, note, paper, shows_a, shows_comb }

with test_tabs

test "however a visit ends, a reload doesn't bring it back, but its link does" {
  set_time_limit(120s)
  tab = open_mine()
  tab.visit(link())
  way = each(
    leave,
    "Keep it",
    "Draw your own",
    "Vine",
    "Bring back drawing 2",
    "the browser's Back",
  )
  if way == "the browser's Back" { tab.back() } else { tab.click(way) }
  expect not tab.is_visible(leave) and paper(tab) == herbarium and tab.address() == "/"
  tab.reload()
  expect not tab.is_visible(leave)
  tab.visit(link())
  expect tab.is_visible(leave) and is_closed(tab)
}

test "an address with nothing after its # ends a visit, with no message" {
  tab = open_drawing(comb())
  tab.visit(two_stroke_link)
  expect tab.is_visible(leave)
  tab.visit("/#")
  expect not tab.is_visible(leave) and shows_comb(tab) and not tab.is_visible("Dismiss")
}

test "a link can be left whatever else is in its address, which stays" {
  tab = open_mine()
  tab.visit("/?from=a\\b#{lollipop_parcel().text()}")
  tab.click(leave)
  expect shows_a(tab) and tab.address() == "/?from=a\\b"
}

test "a button that replaces the sheet acts on my drawing, and not on the visitor" {
  set_time_limit(120s)
  tab = open_mine()
  tab.visit(link())
  (button, last) =
    each(("Draw your own", "ABCD"), ("Vine", "ABCD"), ("Bring back drawing 2", "ABDE"))
  tab.click(button)
  expect saved(tab).text("drawer") == drawer_of(last) and not shows_a(tab)
  tab.click("Undo")
  expect shows_a(tab)
}

test "Keep it puts the egg on my sheet, open and in my ink, as one step of Undo" {
  set_time_limit(120s)
  tab = open_mine()
  tab.visit(link())
  tab.click("Keep it")
  expect stage(tab) == "As drawn" and paper(tab) == herbarium and is_bead(tab, (60, -60))
  expect saved(tab).text("drawer") == drawer_of("ABCD")
  tab.click("Undo")
  expect shows_a(tab) and tab.is_disabled("Undo")
  tab.click("Redo")
  expect is_bead(tab, (60, -60))
  tab.reload()
  expect not tab.is_visible(leave) and note(tab) == [] and is_bead(tab, (60, -60))
  expect saved(tab).text("drawing") == json.encode(lollipop())
  expect saved(tab).texts.keys().sorted() == ["drawer", "drawing"]
}

test "Keep it saves my sheet as it now stands, with another tab's stroke" {
  tab = open_mine()
  tab.visit(link())
  draw(open_still(), [(-400, 100), (-200, 100)])
  wait(500ms)
  tab.click("Keep it")
  tab.click("Bring back drawing 1")
  expect shows_a(tab) and is_inked(tab, (-250, 100))
}

test "a specimen that's sent and kept is the friend's own, and goes to their last drawings" {
  set_time_limit(120s)
  tab = open_still()
  tab.click("Fern")
  fern = saved(tab).sheet()
  tab.click(send)
  friend = open_tab("/#{copied_egg_text(tab)}", browser: "friend")
  friend.click("Keep it")
  friend.click("Vine")
  kept = Drawer { drawings: [Drawing { ..fern, is_specimen: false }] }
  expect fern.is_specimen and saved(friend).text("drawer") == json.encode(kept)
}
