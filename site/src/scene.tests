// The claims are about the frames that are computed. These tests read back that it's those very
// frames that are painted, part of the way through hatching.
import test_tabs { BrowserTab, TestColor, css }
import ./drawing { Drawing }
import ./hands { color_in_view, open_drawing, scrub }
import ./labels { in_order, make_plate }
import ./plant { Frame, Plant, grown }
import ./plate { Plate, plate_width }
import ./point { Bounds, Point }
import ./sketches { at, comb, plant_of, through }
import ./stroke { Stroke }

with test_tabs

// A stem with a bough, a loop on its tip, and a dash that hangs from it by a long thread.
fn sample() -> Drawing {
  strokes = [
    through([(0, 400), (0, -200)]),
    through([(0, 0), (300, -100)]),
    through([(0, -200), (100, -300), (0, -400), (-100, -300), (0, -200)]),
    through([(-200, -100), (-400, -100)]),
  ]
  Drawing { strokes, egg: at(0, 400) }
}

fn open_sample() -> BrowserTab { open_drawing(sample()) }

// There's ink along each stroke's places, and none where it was drawn if that's now empty and in
// view.
fn expect_painted(plant: Plant, frame: Frame, color_at: fn(Point) -> TestColor) {
  in_view = Bounds.enclosing(frame.places)
  for limb in plant.skeleton.limbs {
    line = frame.line(limb)
    for i in 5..line.size by 20 {
      expect color_at(line[i]).r < 225
      drawn = limb.branch.line[i]
      is_empty = frame.places.all(place => place.distance_to(drawn) > 25.0)
      if is_empty and in_view.distance_to(drawn) == 0.0 { expect color_at(drawn).r >= 240 }
    }
  }
}

test "the sheet paints the frame's strokes, beads and thread where the frame has them" {
  set_time_limit(120s)
  progress = each(40_000, 65_000, 80_000)
  (tab, plant) = (open_sample(), plant_of(sample()))
  frame = plant.frame(progress)
  camera = scrub(tab, plant, progress)
  expect_painted(plant, frame, spot => color_in_view(tab, camera, spot))

  [bead] = plant.beads else panic("the sample has one loop")
  for joint in [bead.joint, bead.other] {
    color = color_in_view(tab, camera, frame.places[joint])
    expect color.r > 150 and color.g < 100
  }

  // Every other joint of a thread has a dot, which is darker than the paper and the halo.
  hung = plant.skeleton.limbs[3]
  for joint in hung.thread..hung.first - 1 by 6 {
    expect [joint, joint + 1].any(it => color_in_view(tab, camera, frame.places[it]).r < 232)
  }
}

// Whether the line goes round the spot, once its ends are joined.
fn encloses(line: [Point], spot: Point) -> Bool {
  crossings = List
    .filled_by(line.size, i => (line[i], line[(i + 1) % line.size]))
    .count(((a, b)) => {
      (a.y > spot.y) != (b.y > spot.y) and a.blend(b, (spot.y - a.y) / (b.y - a.y)).x > spot.x
    })

  crossings % 2 == 1
}

// A small leaf on a long stem has filled while the stem is still swinging past its place.
test "a loop's fill goes with its line" {
  set_time_limit(120s)
  leaf = through([(0, -300), (35, -335), (0, -370), (-35, -335), (0, -300)])
  drawing = Drawing { strokes: [through([(0, 400), (0, -300)]), leaf], egg: at(0, 400) }
  (tab, plant) = (open_drawing(drawing), plant_of(drawing))
  limb = plant.skeleton.limbs[1]
  progress = List
      .filled_by(100, i => 1000 * i)
      .first_where(it => { plant.frame(it).curls[limb.joint_at(0)] < 0.5 })
    else panic("the leaf never filled")

  (camera, line) = (scrub(tab, plant, progress), plant.frame(progress).line(limb))
  drawn = plant.frame(grown).line(limb)
  spots = List.filled_by(3600, i => at(2 * (i % 60) - 60, 2 * (i / 60) - 400)).filter(spot => {
    encloses(line, spot) != encloses(drawn, spot) and line.all(it => it.distance_to(spot) > 6.0)
  })

  expect spots.size >= 5
  for spot in spots {
    expect (color_in_view(tab, camera, spot).r < 228) == encloses(line, spot)
  }
}

// These rings open under the egg, on a root's pin, on the thickest stem and inside another's fill.
fn crowded() -> Drawing {
  strokes = [
    Stroke { ..through([(0, 400), (200, 300), (200, 450), (0, 400)]), cut: 2 },
    through([(0, 400), (0, -400)]),
    Stroke { ..through([(0, 0), (-300, -150), (-300, 150), (0, 0)]), cut: 0 },
    through([(-300, 0), (-200, -30), (-200, 30), (-300, 0)]),
    through([(0, 300), (-100, 250), (0, 200)]),
  ]
  Drawing { strokes, egg: at(0, 400) }
}

test "nothing hides either side of any bead, once the shell has gone" {
  set_time_limit(120s)
  (tab, plant) = (open_drawing(crowded()), plant_of(crowded()))
  tab.click("Color by generation")
  expect plant.beads.size == 4
  for progress in [30_000, 50_000, 75_000, grown] {
    (camera, frame) = (scrub(tab, plant, progress), plant.frame(progress))
    for joint in plant.beads.flat_map(bead => [bead.joint, bead.other]) {
      color = color_in_view(tab, camera, frame.places[joint])
      expect color.r > 150 and color.g < 100
    }
  }
}

test "a root's pin goes with its stroke" {
  set_time_limit(120s)
  (tab, plant) = (open_sample(), plant_of(sample()))
  tab.click("Color by generation")

  // A pin is the color of the paper, and the stem that it's on is dark.
  camera = scrub(tab, plant, 40_000)
  root = plant.frame(40_000).places[plant.skeleton.limbs[1].first]
  expect color_in_view(tab, camera, root).r > 200
}

test "each figure of a plate, once the shell has gone, is the frame for its stage" {
  set_time_limit(120s)
  expect_plate_of(open_sample(), plant_of(sample()))
}

test "with the strokes in the order drawn, each figure of a plate is the frame for its stage" {
  set_time_limit(120s)
  tab = open_drawing(comb())
  tab.click(in_order)
  expect_plate_of(tab, plant_of(comb()).in_drawn_order())
}

fn expect_plate_of(tab: BrowserTab, plant: Plant) {
  tab.click(make_plate)
  zoom = tab.bounding_box(css("#plate")).width / plate_width
  for figure in Plate(plant, 6).figures[2..] {
    expect_painted(plant, plant.frame(figure.progress), spot => {
      pixel = (figure.camera.origin + spot * figure.camera.scale) * zoom
      tab.color_at(css("#plate"), pixel.x, pixel.y)
    })
  }
}
