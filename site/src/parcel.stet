// An egg as it's sent, and the text that a link or a file holds. README.md gives the format, which
// later versions have to go on reading.
import cursor { Cursor }
import leb128
import unicode
import ./drawing { Drawing, fits_sheet }
import ./inks { Ink }
import ./notch { Notch, notch_at, place_of }
import ./point { Point }
import ./seal { sealed, unsealed }
import ./stroke { Line, SheetPoint, Stroke }

pub const most_note_characters = 140

// A character can have any number of accents, so without this an egg could be of any size.
const most_note_bytes = 100 * most_note_characters

// No egg's text is as long as this.
pub const most_text_bytes = 1_000_000

pub type Note = Text
  where it.size <= most_note_bytes and unicode.grapheme_count(it) <= most_note_characters

pub data Parcel { strokes: List<Stroke>, egg: SheetPoint, ink: Ink, note: Note = "" }
  where not strokes.is_empty() and fits_sheet(strokes)

// Each ink is sent as its place in this list, so a new one goes at the end.
const numbered_inks: List<Ink> = [:herbarium, :cyanotype, :foxfire]

data Malformed {}

pub fn Parcel.drawing(self) -> Drawing { Drawing { strokes: @strokes, egg: @egg } }

pub fn Parcel.text(self) -> Text { sealed(@contents()) }

// It's none unless the text is a whole, undamaged egg.
pub fn Parcel.read(text: [u8]) -> Parcel? {
  if text.size > most_text_bytes { return none }
  read_contents(try unsealed(text)) catch _ { return none }
}

fn Parcel.contents(self) -> List<u8> {
  var out = List<u8>()
  out.push(u8(numbered_inks.find(@ink) else panic("an ink has no number")))
  cursor.put_length_prefixed(edit out, @note.bytes)
  put_point(edit out, @egg, Point {})
  leb128.put(edit out, u64(@strokes.size))
  for stroke in @strokes { put_stroke(edit out, stroke) }
  out
}

fn read_contents(contents: [u8]) -> Parcel {
  var input = cursor.new(contents)
  ink = numbered_inks.get(input.u8()) else fail Malformed {}
  words = input.length_prefixed().utf8() else fail Malformed {}
  note = Note.of(words) else fail Malformed {}
  egg = read_point(edit input, Point {})
  var strokes = List<Stroke>()
  for _ in 0..input.varint_size() { strokes.push(read_stroke(edit input)) }
  if not input.is_at_end() or strokes.is_empty() or not fits_sheet(strokes) { fail Malformed {} }
  Parcel { strokes, egg, ink, note }
}

fn put_stroke(edit out: List<u8>, stroke: Stroke) {
  leb128.put(edit out, if stroke.cut is some(cut) { u64(cut) + 1 } else { 0 })
  leb128.put(edit out, u64(stroke.points.size))
  for i, point in stroke.points { put_point(edit out, point, point_before(stroke.points, i)) }
}

fn read_stroke(edit input: Cursor) -> Stroke {
  mark = input.varint()
  cut = if mark == 0 { none } else { some(Size.of(mark - 1) else fail Malformed {}) }
  var points = List<SheetPoint>()
  for i in 0..input.varint_size() { points.push(read_point(edit input, point_before(points, i))) }
  Stroke { points: Line.of(points) else fail Malformed {}, cut }
}

fn point_before(line: [SheetPoint], i: Int) -> Point {
  if i == 0 { Point {} } else { line[i - 1] }
}

fn put_point(edit out: List<u8>, point: Point, before: Point) {
  put_place(edit out, point.x, before.x)
  put_place(edit out, point.y, before.y)
}

fn read_point(edit input: Cursor, before: Point) -> SheetPoint {
  x = read_place(edit input, before.x)
  y = read_place(edit input, before.y)
  SheetPoint.of(Point { x, y }) else fail Malformed {}
}

// A move from one notch to another takes one byte along a line, and three at most to its start.
fn put_place(edit out: List<u8>, place: F64, before: F64) {
  if notch_at(place) is some(to) and notch_at(before) is some(from) {
    leb128.put(edit out, leb128.zigzag(to - from) + 1)
  } else {
    leb128.put(edit out, 0)
    leb128.put(edit out, place.bits())
  }
}

fn read_place(edit input: Cursor, before: F64) -> F64 {
  move = input.varint()
  if move == 0 { return F64.from_bits(input.varint()) }
  from = notch_at(before) else fail Malformed {}
  to = leb128.from_zigzag(move - 1).checked_add(from) else fail Malformed {}
  place_of(Notch.of(to) else fail Malformed {})
}
