import json
import ./drawing { most_points }
import ./plant { Plant }
import ./sketches { Cell, Scribble, at, full_sheet, lollipop_parcel, on_grid, through }
import ./specimens { Specimen }

// JSON tells the two zeros apart, as `==` doesn't.
fn expect_to_arrive(sent: Parcel) {
  arrived = Parcel.read(sent.text()) else panic("it was refused")
  expect arrived == sent and json.encode(arrived.drawing()) == json.encode(sent.drawing())
}

fn plain(strokes: [Stroke], egg: SheetPoint? = none) -> Parcel {
  Parcel { strokes, egg: egg else Point {}, ink: :herbarium }
}

// The link has a `#` too.
fn expect_to_be_short(parcel: Parcel) {
  expect 1 + parcel.text().size <= 100 + parcel.strokes.sum(stroke => 12 + 3 * stroke.points.size)
}

// A separate program wrote these texts from README.md. Every later version has to open them.
test "each format's egg opens" {
  text = "egg1.AgRab8OrAcE-AgADAcE-AlAyPAEBoR8AgICAgICAgOg_.82799868"
  strokes = [
    Stroke { points: [at(0, 400), Point { x: -0.0, y: 396.0 }, Point { x: -2.5, y: 393.0 }] },
    Stroke { points: [Point { x: 200.0, y: 0.25 }], cut: 0 },
  ]
  parcel = Parcel { strokes, egg: at(0, 400), ink: :foxfire, note: "Zoë" }
  expect Parcel.read(text) == parcel and parcel.text() == text

  second = "egg2.AgRab8OrAcE-AgADAcE-AlAyPAEBoR8AgICAgICAgOg_.022334dd"
  in_order = Parcel { ..parcel, opens_in_order: true }
  expect Parcel.read(second) == in_order and in_order.text() == second
}

test "changing an egg's label doesn't flip its switch, but damages it" {
  for (opens_in_order, label) in [(false, "egg2"), (true, "egg1")] {
    expect Parcel.read(label + Parcel { ..lollipop_parcel(), opens_in_order }.text()[4..]) is none
  }
}

expect [Ink.herbarium, Ink.cyanotype, Ink.foxfire].map(ink_number) == [0, 1, 2]

test "any drawing arrives as it was sent, in a short text" (
  first: Scribble,
  others: List<Scribble>,
  egg: (Cell, Cell),
  ink: Ink,
  opens_in_order: Bool,
) {
  set_time_limit(120s)

  // As on the page, a full sheet takes no more strokes.
  var drawing = Drawing { strokes: [first.stroke()] }
  for other in others { drawing = drawing.with_stroke(other.stroke()) else drawing }
  parcel = Parcel { strokes: drawing.strokes, egg: on_grid(egg), ink, opens_in_order }
  expect_to_arrive(parcel)
  expect_to_be_short(parcel)
}

test "each specimen arrives as it was sent, in a short text" {
  for specimen in Specimen.all {
    parcel = plain(specimen.drawing(7).strokes)
    expect_to_arrive(parcel)
    expect_to_be_short(parcel)
  }
}

test "a full sheet, the most dots in a far corner and the longest line arrive, in short texts" {
  set_time_limit(120s)
  dot = Stroke { points: [at(-4000, -4000)], cut: 0 }
  zigzag: Line = List.filled_by(most_points, i => at(2 - 5 * (i % 2), 5 * (i % 2) - 2))
  for strokes in [
    full_sheet().strokes,
    List.filled(500, dot),
    [Stroke { points: zigzag, cut: 11_999 }],
  ] {
    expect_to_arrive(plain(strokes, at(-4000, 4000)))
    expect_to_be_short(plain(strokes, at(-4000, 4000)))
  }
}

fn out_and_back(y: F64) -> Parcel {
  plain([Stroke { points: [at(0, 0), at(4, 0), at(8, 0), Point { x: 4.0, y }] }])
}

fn coiled(parcel: Parcel) -> List<Point> { Plant(parcel.strokes, parcel.egg).frame(0).places }

test "a zero keeps its sign, which can decide the way that a stroke coils" {
  (above, below) = (out_and_back(-0.0), out_and_back(0.0))
  expect above == below and coiled(above) != coiled(below)
  expect Parcel.read(above.text()).map(coiled) == coiled(above)
}

test "the longest text of all is read, with no point on a notch and the heaviest note" {
  set_time_limit(120s)
  points: Line = List.filled_by(24, i => Point { x: -F64(i) - 0.01, y: -0.01 })
  note = ("é" + "\u{301}".repeat(49)).repeat(140)
  strokes = List.filled(500, Stroke { points, cut: Size.largest() })
  heaviest = Parcel { ..plain(strokes), note }
  expect_to_arrive(heaviest)
  expect heaviest.text().size < most_text_bytes
}

test "a note has up to 140 characters, as a reader counts them" {
  character = each("a", "芽", "🌱", "e\u{301}", "कि", "🇳🇿", "👨‍👩‍👧‍👦", "\n")
  expect_to_arrive(Parcel { ..lollipop_parcel(), note: character.repeat(140) })
  expect Note.of(character.repeat(141)) is none
}

test "an egg is refused if it's cut anywhere, or any character is changed" {
  text = Parcel { ..lollipop_parcel(), opens_in_order: each(false, true) }.text().into_bytes()
  for i, byte in text {
    var changed = copy text
    changed[i] = if byte == 'a' { 'b' } else { 'a' }
    expect Parcel.read(text[..i]) is none and Parcel.read(changed) is none
  }
}

// An egg at the origin, with a right seal on whatever numbers it's given for its strokes.
fn forged(numbers: [u64], ink: u8 = 0, note: [u8] = []) -> Parcel? {
  var contents: List<u8> = [ink]
  cursor.put_length_prefixed(edit contents, note)
  contents.extend([1, 1])
  for number in numbers { leb128.put(edit contents, number) }
  Parcel.read(sealed(:first, contents))
}

// The numbers for strokes of this many points, all at the origin.
fn still(sizes: [Int]) -> List<u64> {
  [u64(sizes.size)] + sizes.flat_map(size => [0, u64(size)] + List.filled(2 * size, u64(1)))
}

test "a well-formed egg is refused if it holds more than a sheet allows, or nothing" {
  expect forged(still(List.filled(500, 1))) is not none
  expect forged(still(List.filled(501, 1))) is none
  expect forged(still([11_999, 1])) is not none
  expect forged(still([12_000, 1])) is none
  expect forged(still([])) is none and forged(still([1, 0])) is none
}

test "an egg is refused if it has a point off the sheet, or too far from the last" {
  expect forged([1, 0, 1, 80_001, 1]) is not none and forged([1, 0, 1, 80_003, 1]) is none
  expect forged([1, 0, 2, 1, 1, 101, 1]) is not none and forged([1, 0, 2, 1, 1, 103, 1]) is none
  for place in [4000.5, F64.nan(), F64.infinity()] {
    expect forged([1, 0, 1, 0, place.bits(), 1]) is none
  }
}

test "an egg is refused for an unknown ink, a bad note, or numbers that are missing or left over" {
  expect forged(still([2]), ink: 2, note: "a".repeat(140)) is not none
  expect forged(still([2]), ink: 3) is none
  expect forged(still([2]), note: "a".repeat(141)) is none
    and forged(still([2]), note: [0xff]) is none
  expect forged(still([2]) + [1]) is none and forged(still([2])[..6]) is none
  expect forged([1 << 50]) is none and forged([1, 0, 1 << 50, 1, 1]) is none
}

test "any numbers are read or refused, with no panic" (numbers: List<u64>, size: u8) {
  if forged([1, 0, u64(size % 3)] + numbers) is some(parcel) { expect_to_arrive(parcel) }
  _ = forged(numbers)
}

// Anyone can write an egg, so its points may be closer together than any pen would leave them.
test "an egg hatches even if its points are all but on top of each other" {
  gap = each(5e-324, 1e-300, 1e-160, 1e-9)
  points: Line = List.filled_by(30, i => Point { x: gap * F64(i % 7), y: gap * F64(i % 3) })
  sent = plain([Stroke { points }, Stroke { points: points[3..] }, through([(0, 0), (0, 90)])])
  arrived = Parcel.read(sent.text()) else panic("it was refused")
  plant = Plant(arrived.strokes, arrived.egg)
  for progress in 0..=100_000 by 10_000 {
    expect plant.frame(progress).places.all(place => place.length() < 200.0)
  }
}
