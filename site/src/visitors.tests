// What the tests of visits send, and what they look at.
import test_tabs { BrowserTab, TestColor, css, wait }
import ./hands { census, color_of, is_inked, stage }
import ./labels { leave, make_plate, send }
import ./parcel { Note, Parcel }
import ./sketches { at, lollipop_parcel, through }

pub const herbarium = TestColor { r: 246, g: 239, b: 221, a: 255 }
pub const cyanotype = TestColor { r: 22, g: 62, b: 112, a: 255 }
pub const foxfire = TestColor { r: 16, g: 19, b: 26, a: 255 }

pub fn link_to(parcel: Parcel) -> Text { "/#{parcel.text()}" }
pub fn link() -> Text { link_to(lollipop_parcel()) }

pub fn other_link(note: Note) -> Text {
  link_to(Parcel {
    strokes: [through([(300, 0), (300, 100)])],
    egg: at(300, 0),
    ink: :herbarium,
    note,
  })
}

pub fn choose(tab: BrowserTab, contents: [u8]) {
  tab.add_file("chosen.egg", "", contents)
  tab.type(css("input[type=file]"), "chosen.egg")
  wait(200ms)
}

pub fn paper(tab: BrowserTab) -> TestColor { color_of(tab, (480, 480)) }
pub fn note(tab: BrowserTab) -> List<Text> { tab.texts(css(".note")) }

pub fn is_closed(tab: BrowserTab) -> Bool {
  tab.value("Unfolding") == "0" and tab.is_enabled("Hatch")
}

pub fn shows_a(tab: BrowserTab) -> Bool {
  not tab.is_visible(leave)
    and stage(tab) == "As drawn"
    and paper(tab) == herbarium
    and is_inked(tab, (-400, 150))
}

pub fn shows_comb(tab: BrowserTab) -> Bool {
  stage(tab) == "As drawn"
    and census(tab) == ["4 strokes in 2 generations"]
    and is_inked(tab, (100, -350))
}

// All that would give a visiting egg away.
pub fn giveaways(tab: BrowserTab) -> List<Bool> {
  [
    census(tab) != ["You'll see once it has hatched."],
    tab.count(css(".key li")) > 0,
    tab.count(css("#plate-preview")) > 0,
    tab.is_visible(make_plate),
    tab.is_visible(send),
  ]
}
