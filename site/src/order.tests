import ./drawing { Drawing }
import ./plant { Plant, grown, hatched }
import ./playback { Playback }
import ./sketches {
  Cell, Scribble, at, bristly_stem, comb, on_grid, plant_of, through, trimmed_comb,
}
import ./specimens { Specimen }

const slider_step = 250

fn ordered_plant(drawing: Drawing) -> Plant { plant_of(drawing).in_drawn_order() }

// The strokes that begin at each step of the slider, leaving out the steps at which none does.
fn beginnings(plant: Plant) -> List<List<Size>> {
  var seen = Set<Size>(), steps = List<List<Size>>()
  for progress in 0..=grown by slider_step {
    frame = plant.frame(progress)
    begun = plant.skeleton.limbs.filter(limb => frame.curls[limb.first] < 1.0)
    fresh = begun.map(limb => limb.branch.stroke).filter(stroke => not seen.has(stroke))
    for stroke in fresh { seen.add(stroke) }
    if not fresh.is_empty() { steps.push(fresh.sorted()) }
    expect plant.stirring_count(frame) == seen.size
  }

  steps
}

// Each stroke has to have a step of the slider to itself.
fn order_of(plant: Plant) -> List<Size> {
  steps = beginnings(plant)
  expect steps.all(step => step.size == 1)
  steps.map(step => step[0])
}

test "the comb's twigs begin from the bottom up, or else in the order drawn" {
  expect order_of(plant_of(comb())) == [0, 3, 2, 1]
  expect order_of(ordered_plant(comb())) == [0, 1, 2, 3]
}

test "while only two of the comb's strokes have begun, the other twigs keep all of their curl" {
  plant = ordered_plant(comb())
  frames =
    List.filled_by(101, i => plant.frame(i * 1000)).filter(it => plant.stirring_count(it) == 2)
  expect not frames.is_empty()
  for limb in plant.skeleton.limbs.filter(it => it.branch.stroke >= 2) {
    expect frames.all(frame => frame.curls[limb.thread..limb.end()].all(curl => curl == 1.0))
  }
}

test "a loop and a loose dash take their turns, and the egg and the last frame stay the same" {
  (usual, ordered) = (plant_of(trimmed_comb()), ordered_plant(trimmed_comb()))
  expect order_of(usual) == [0, 3, 5, 2, 4, 1] and order_of(ordered) == [0, 1, 2, 3, 4, 5]
  expect [0, hatched, grown].all(progress => ordered.frame(progress) == usual.frame(progress))
}

// How many strokes have begun when the thread of the trimmed comb's dash first stirs.
fn count_before_thread(plant: Plant) -> Int {
  dash = plant.skeleton.limbs.first_where(it => it.branch.stroke == 5) else panic("no dash")
  for progress in 0..=grown by slider_step {
    frame = plant.frame(progress)
    if frame.curls[dash.thread] < 1.0 { return plant.stirring_count(frame) }
  }

  panic("the thread never opened")
}

test "a loose dash's thread waits with it, while the stem's three twigs begin" {
  expect count_before_thread(plant_of(trimmed_comb())) == 1
  expect count_before_thread(ordered_plant(trimmed_comb())) == 4
}

// These numbers came from the page as it was before it had the switch.
test "a plant that isn't put in order unfolds as it always has" {
  plant = plant_of(trimmed_comb())
  expect plant.schedule.duration == 9214 and plant.schedule.starts.sum() == 1_959_442
  for (progress, sum) in [
    (20_000, 166_587.940921), (40_000, 37_707.579360), (60_000, -7193.668438),
  ] {
    expect plant.frame(progress).places.sum(place => place.x + place.y).is_near(sum, 1e-6)
  }
}

test "twigs that are older than their stem wait for it, and then go before any younger stroke" {
  [stem, top, middle, low] = comb().strokes else panic("the comb has four strokes")
  expect order_of(ordered_plant(Drawing { ..comb(), strokes: [top, low, stem, middle] }))
    == [2, 0, 1, 3]
}

test "a stem that was drawn last isn't brought forward by an older twig" {
  [stem, top, ..] = comb().strokes else panic("the comb has four strokes")
  root = through([(0, 400), (-300, 450)])
  expect order_of(ordered_plant(Drawing { ..comb(), strokes: [top, root, stem] })) == [1, 2, 0]
}

test "a smile that's drawn last begins last, though it's nearest the egg" {
  face = through([(0, 300), (-300, 0), (0, -300), (300, 0), (0, 300)])
  eyes = [through([(-110, -100)]), through([(110, -100)])]
  smile = through([(-100, 130), (0, 200), (100, 130)])
  drawing = Drawing { strokes: [face] + eyes + [smile], egg: at(0, 300) }
  expect order_of(plant_of(drawing))[1] == 3 and order_of(ordered_plant(drawing)) == [0, 1, 2, 3]
}

// The rule in README.md, by the strokes' numbers alone.
fn model_order(plant: Plant) -> List<Size> {
  limbs = plant.skeleton.limbs
  var waiting = limbs.map(limb => limb.branch).sorted_by(branch => branch.stroke)
  var order = List<Size>()
  while not waiting.is_empty() {
    next = waiting.find_where(branch => match branch.parent {
      :egg => true
      :branch(it) => order.has(limbs[it.branch].branch.stroke)
    })

    order.push(waiting.remove(next else panic("no stroke can begin")).stroke)
  }

  order
}

// Plays the plant from its closed egg. It gives the time at which each stroke begins, earliest
// first, and the time at which it all ends, in milliseconds.
fn played(plant: Plant) -> (List<Int>, Int) {
  var playback = Playback { progress: 0, motion: :unfolding }
  var times = List<Int>(), now = 0
  while playback.is_moving() {
    playback.advance(50.0, plant.schedule.duration)
    now += 50
    times.grow_by(plant.stirring_count(plant.frame(playback.progress)) - times.size, now)
  }

  (times, now)
}

fn expect_clear_turns(plant: Plant) {
  expect order_of(plant) == model_order(plant)
  (times, end) = played(plant)
  expect end <= 14_500 and every i in 1..times.size { times[i] - times[i - 1] >= 250 }
}

test "in any drawing of up to a dozen, the turns go by the rule and are easy to see" (
  scribbles: List<Scribble>,
  egg: (Cell, Cell),
) {
  set_time_limit(120s)
  strokes = scribbles[..min(scribbles.size, 12)].map(scribble => scribble.stroke())
  expect_clear_turns(Plant(strokes, on_grid(egg)).in_drawn_order())
}

test "the turns are easy to see for a dozen dots, a dozen long strokes, and after a very long one" {
  set_time_limit(120s)
  dots = List.filled(12, through([(0, 0)]))
  chain =
    List.filled_by(12, i => through([(40 * i, 900 * (i % 2)), (40 * i + 40, 900 - 900 * (i % 2))]))
  zigzag = through(List.filled_by(12, i => (40 * i, 900 * (i % 2))))
  for strokes in [dots, chain, chain.reversed(), [zigzag, through([(440, 900)])] + dots[2..]] {
    expect_clear_turns(Plant(strokes, at(0, 0)).in_drawn_order())
  }
}

test "in a full sheet no twig begins before an older one, and it's over in time" {
  set_time_limit(120s)
  plant = ordered_plant(bristly_stem())
  expect beginnings(plant).flat_map(step => step) == List.filled_by(500, i => i)

  // It has 15 seconds, but a sheet this full is slow to paint, and a late frame holds it up.
  expect played(plant).1 <= 13_000
}

test "each specimen's strokes begin by the rule" {
  set_time_limit(120s)
  plant = ordered_plant(
    each(Specimen.fern, Specimen.toadstools, Specimen.vine, Specimen.umbel).drawing(1)
  )
  in_time = plant.skeleton.limbs.sorted_by(limb => plant.schedule.starts[limb.first])
  expect in_time.map(limb => limb.branch.stroke) == model_order(plant)
}
