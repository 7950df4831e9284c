// An egg as it's sent, and the text that a link or a file holds. README.md gives the format, which
// later versions have to go on reading.
import cursor { Cursor }
import leb128
import unicode
import ./drawing { Drawing, fits_sheet }
import ./inks { Ink }
import ./notch { Notch, notch_at, place_of }
import ./point { Point }
import ./seal { sealed, unsealed }
import ./stroke { Line, SheetPoint, Stroke }

pub const most_note_characters = 140

// A character can have any number of accents, so without this an egg could be of any size.
const most_note_bytes = 100 * most_note_characters

// No egg's text is as long as this.
pub const most_text_bytes = 1_000_000

pub type Note = Text
  where it.size <= most_note_bytes and unicode.grapheme_count(it) <= most_note_characters

pub data Parcel {
  strokes: List<Stroke>,
  egg: SheetPoint,
  ink: Ink,
  note: Note = "",
  opens_in_order: Bool = false,
} where not strokes.is_empty() and fits_sheet(strokes)

data Malformed {}

pub fn Parcel.drawing(self) -> Drawing {
  Drawing { strokes: @strokes, egg: @egg, opens_in_order: @opens_in_order }
}

// Only an egg that needs the second version gets it, since an older page refuses that.
pub fn Parcel.text(self) -> Text {
  sealed(if @opens_in_order { :second } else { :first }, @contents())
}

// It's none unless the text is a whole, undamaged egg.
pub fn Parcel.read(text: [u8]) -> Parcel? {
  (version, contents) = try unsealed(text)
  read_contents(contents, version == :second) catch _ { return none }
}

// Every point and cut arrives to the last bit, in order, with the egg, the ink, the note and the
// switch.
pub proof fn arrives_as_sent(sent: Parcel) {
  claim Parcel.read(sent.text()) is some(arrived) and identical(arrived, sent)
}

pub proof fn is_refused_if_cut(sent: Parcel, kept: Size) {
  claim if kept < sent.text().size { Parcel.read(sent.text().bytes[..kept]) is none }

  if kept < sent.text().size { seal.shows_a_cut(sent.text(), kept) }
}

pub proof fn is_refused_if_changed(sent: Parcel, at: Size, byte: u8) {
  spec text = sent.text().bytes
  claim if at < text.size and byte != text[at] { Parcel.read(text.with_item_at(at, byte)) is none }

  if at < text.size and byte != text[at] { seal.shows_a_change(text, at, byte) }
}

// Each part of the format has a spec function for its bytes. Its writer claims to add those, and
// its reader that if they come next, it returns the very same value and moves past them.
spec fn parcel_bytes(parcel: Parcel) -> List<u8> {
  [ink_number(parcel.ink)]
    + note_bytes(parcel.note)
    + point_bytes(parcel.egg, Point {})
    + strokes_bytes(parcel.strokes)
}

fn Parcel.contents(self) -> List<u8> {
  claim result == parcel_bytes(self)

  var out: List<u8> = [ink_number(@ink)]
  cursor.put_length_prefixed(edit out, @note.bytes)
  put_point(edit out, @egg, Point {})
  put_strokes(edit out, @strokes)
  out
}

fn read_contents(contents: [u8], opens_in_order: Bool) -> Parcel {
  claim every sent: Parcel {
    if contents == parcel_bytes(sent) and opens_in_order == sent.opens_in_order {
      succeeds and identical(result, sent)
    }
  }

  var input = cursor.new(contents)
  number = input.u8()
  ink = Ink.all.first_where(ink => ink_number(ink) == number) else fail Malformed {}
  note = read_note(edit input)
  egg = read_point(edit input, Point {})
  strokes = read_strokes(edit input)
  if not input.is_at_end() or strokes.is_empty() or not fits_sheet(strokes) { fail Malformed {} }
  Parcel { strokes, egg, ink, note, opens_in_order }
}

table ink_number(ink: Ink) -> u8 {
  :herbarium => 0
  :cyanotype => 1
  :foxfire   => 2
}

spec fn note_bytes(note: Str) -> List<u8> { leb128.encoding(note.size) + note.bytes }

fn read_note(edit input: Cursor) -> Note {
  claim every note: Note {
    if (old input.rest).starts_with(note_bytes(note)) {
      succeeds and result == note and old input.rest == note_bytes(note) + input.rest
    }
  }

  Note.of(input.length_prefixed().utf8() else fail Malformed {}) else fail Malformed {}
}

spec fn strokes_bytes(strokes: [Stroke]) -> List<u8> {
  leb128.encoding(strokes.size) + strokes.flat_map(stroke_bytes)
}

fn put_strokes(edit out: List<u8>, strokes: [Stroke]) {
  claim out == old out + strokes_bytes(strokes)

  leb128.put(edit out, u64(strokes.size))
  for i, stroke in strokes {
    invariant out == old out + leb128.encoding(strokes.size) + strokes[..i].flat_map(stroke_bytes)

    leb128.put(edit out, cut_number(stroke.cut))
    put_line(edit out, stroke.points)
  }
}

fn read_strokes(edit input: Cursor) -> List<Stroke> {
  claim every sent: List<Stroke> {
    if (old input.rest).starts_with(strokes_bytes(sent)) {
      succeeds and identical(result, sent) and old input.rest == strokes_bytes(sent) + input.rest
    }
  }

  count = input.varint_size()
  var strokes = List<Stroke>()
  for i in 0..count {
    invariant every sent: List<Stroke> {
      if (old input.rest).starts_with(strokes_bytes(sent)) {
        count == sent.size
          and identical(strokes[..], sent[..i])
          and old input.rest
            == leb128.encoding(count) + sent[..i].flat_map(stroke_bytes) + input.rest
      }
    }

    strokes.push(read_stroke(edit input))
  }

  strokes
}

fn cut_number(cut: Size?) -> u64 {
  if cut is some(point) { u64(point) + 1 } else { 0 }
}

spec fn stroke_bytes(stroke: Stroke) -> List<u8> {
  leb128.encoding(Int(cut_number(stroke.cut))) + line_bytes(stroke.points)
}

fn read_stroke(edit input: Cursor) -> Stroke {
  claim every sent: Stroke {
    if (old input.rest).starts_with(stroke_bytes(sent)) {
      succeeds and identical(result, sent) and old input.rest == stroke_bytes(sent) + input.rest
    }
  }

  number = input.varint()
  cut = if number == 0 { none } else { some(Size.of(number - 1) else fail Malformed {}) }
  Stroke { points: Line.of(read_line(edit input)) else fail Malformed {}, cut }
}

spec fn line_bytes(line: [SheetPoint]) -> List<u8> {
  leb128.encoding(line.size) + points_bytes(line, line.size)
}

// The bytes of the line's first `count` points.
spec fn points_bytes(line: [SheetPoint], count: Int) -> List<u8> {
  if count <= 0 or count > line.size { return [] }
  points_bytes(line, count - 1) + point_bytes(line[count - 1], point_before(line, count - 1))
}

proof fn points_come_in_order(line: [SheetPoint], count: Int, later: Int) {
  require 0 <= count <= later <= line.size
  claim points_bytes(line, later).starts_with(points_bytes(line, count))

  if count < later { points_come_in_order(line, count, later - 1) }
}

fn point_before(line: [SheetPoint], i: Int) -> Point {
  require 0 <= i <= line.size

  if i == 0 { Point {} } else { line[i - 1] }
}

fn put_line(edit out: List<u8>, line: [SheetPoint]) {
  claim out == old out + line_bytes(line)

  leb128.put(edit out, u64(line.size))
  for i, point in line { put_point(edit out, point, point_before(line, i)) }
}

fn read_line(edit input: Cursor) -> List<SheetPoint> {
  claim every sent: List<SheetPoint> {
    if (old input.rest).starts_with(line_bytes(sent)) {
      succeeds and identical(result, sent) and old input.rest == line_bytes(sent) + input.rest
    }
  }

  count = input.varint_size()
  var line = List<SheetPoint>()
  for i in 0..count {
    invariant every sent: List<SheetPoint> {
      if (old input.rest).starts_with(line_bytes(sent)) {
        count == sent.size
          and identical(line[..], sent[..i])
          and old input.rest == leb128.encoding(count) + points_bytes(sent, i) + input.rest
      }
    }

    prove every sent: List<SheetPoint> {
      if (old input.rest).starts_with(line_bytes(sent)) {
        input.rest.starts_with(point_bytes(sent[i], point_before(line, i)))
      }
    } by {
      points_come_in_order(sent, i + 1, count)
    }

    line.push(read_point(edit input, point_before(line, i)))
  }

  line
}

spec fn point_bytes(point: Point, before: Point) -> List<u8> {
  place_bytes(point.x, before.x) + place_bytes(point.y, before.y)
}

fn put_point(edit out: List<u8>, point: Point, before: Point) {
  claim out == old out + point_bytes(point, before)

  put_place(edit out, point.x, before.x)
  put_place(edit out, point.y, before.y)
}

fn read_point(edit input: Cursor, before: Point) -> SheetPoint {
  claim every sent: SheetPoint {
    if (old input.rest).starts_with(point_bytes(sent, before)) {
      succeeds
        and identical(result, sent)
        and old input.rest == point_bytes(sent, before) + input.rest
    }
  }

  x = read_place(edit input, before.x)
  y = read_place(edit input, before.y)
  SheetPoint.of(Point { x, y }) else fail Malformed {}
}

// A move takes one byte along a line, and at most three to its start. It's 0 if there's no notch at
// one end, and the place then follows in full.
fn move_number(place: F64, before: F64) -> u64 {
  from = notch_at(before) else return 0
  to = notch_at(place) else return 0
  leb128.zigzag(to - from) + 1
}

spec fn place_bytes(place: F64, before: F64) -> List<u8> {
  move = move_number(place, before)
  leb128.encoding(move) + (if move == 0 { leb128.encoding(place.bits()) } else { [] })
}

fn put_place(edit out: List<u8>, place: F64, before: F64) {
  claim out == old out + place_bytes(place, before)

  move = move_number(place, before)
  leb128.put(edit out, move)
  if move == 0 { leb128.put(edit out, place.bits()) }
}

fn read_place(edit input: Cursor, before: F64) -> F64 {
  claim every sent: F64 {
    if (old input.rest).starts_with(place_bytes(sent, before)) {
      succeeds
        and identical(result, sent)
        and old input.rest == place_bytes(sent, before) + input.rest
    }
  }

  move = input.varint()
  if move == 0 { return F64.from_bits(input.varint()) }
  from = notch_at(before) else fail Malformed {}
  to = leb128.from_zigzag(move - 1).checked_add(from) else fail Malformed {}
  place_of(Notch.of(to) else fail Malformed {})
}
