// Works out which strokes grow from which. The family starts as just the egg, and takes in one
// stroke at a time, always the one that joins it most convincingly.
import ./point { Bounds, Point }
import ./stroke { SheetPoint, Stroke }

// Strokes that come this close were meant to touch. The egg is a bigger target than a line.
pub const touching_gap = 8.0
const egg_touching_gap = 24.0

// A join's cost is its gap, plus these. Any join that touches beats any that doesn't. People mostly
// begin a stroke at its parent, and seldom cross it. Two twigs that start from one spot on a stem
// touch each other too, so among joins that touch, an older parent is preferred.
const cost_of_open_air = 1e6
const cost_of_last_point = 4.0
const cost_of_middle_point = 12.0
const cost_of_generation = 9.0

// A point of a branch, by their positions in the family and in that branch's line.
pub data Attachment { branch: Size, point: Size }

pub type Parent = egg | branch(Attachment)

// A stroke in its place in the family. Its `line` is its points, opened if it's a loop, and `root`
// is the one that joins its parent. Those that grow from the egg are generation 1.
pub data Branch {
  stroke: Size,
  line: List<SheetPoint>,
  root: Size,
  parent: Parent,
  generation: Int,
} where root < line.size

// The best join that has been found so far for a stroke that isn't in the family yet.
data Join { stroke: Size, root: Size, parent: Parent, cost: F64 }

// Whether each branch's parent comes before it, so that every line of parents ends at the egg.
pub fn is_in_growing_order(family: [Branch]) -> Bool {
  every i in 0..family.size { is_within(family[i].parent, family[..i]) }
}

fn is_within(parent: Parent, family: [Branch]) -> Bool {
  match parent {
    :egg => true
    :branch(at) => at.branch < family.size and at.point < family[at.branch].line.size
  }
}

// If the knife has chosen a point of a loop, the loop's line begins there.
pub spec fn is_cut_as_asked(stroke: Stroke, line: [SheetPoint]) -> Bool {
  cut = stroke.cut else return true
  not stroke.is_loop() or cut >= stroke.points.size or line.first() == stroke.points[cut]
}

pub fn find_family(strokes: [Stroke], egg: Point) -> List<Branch> {
  // Every stroke is in the family once, and so has exactly one parent.
  claim result.size == strokes.size
  claim every number in 0..strokes.size { result.count(branch => branch.stroke == number) == 1 }
  claim is_in_growing_order(result)
  claim every branch in result {
    branch.stroke < strokes.size and strokes[branch.stroke].is_traced_by(branch.line)
  }

  claim every branch in result { is_cut_as_asked(strokes[branch.stroke], branch.line) }

  bounds = strokes.map(stroke => Bounds.enclosing(stroke.points))
  var waiting = joins_to_egg(strokes, egg)
  var family = List<Branch>()
  while not waiting.is_empty() {
    invariant every number in 0..strokes.size {
      family.count(it => it.stroke == number) + waiting.count(it => it.stroke == number) == 1
    }

    invariant is_in_growing_order(family) and every it in waiting { is_within(it.parent, family) }

    join = waiting.remove(cheapest(waiting))
    family.push(branch_for(strokes[join.stroke], join, family))
    waiting = waiting.map(it => reconsidered(it, strokes[it.stroke], bounds[it.stroke], family))
  }

  family
}

fn cheapest(joins: [Join]) -> Size {
  require not joins.is_empty()

  var best: Size = 0
  for i, join in joins {
    if join.cost < joins[best].cost { best = i }
  }

  best
}

fn joins_to_egg(strokes: [Stroke], egg: Point) -> List<Join> {
  claim result.size == strokes.size
  claim every join in result { join.stroke < strokes.size and join.parent is :egg }
  claim every number in 0..strokes.size { result.count(it => it.stroke == number) == 1 }

  var joins = List<Join>()
  for i, stroke in strokes { joins.push(join_to_egg(stroke, i, egg)) }

  joins
}

fn join_to_egg(stroke: Stroke, number: Size, egg: Point) -> Join {
  claim result.stroke == number and result.parent is :egg

  var best = Join { stroke: number, root: 0, parent: :egg, cost: F64.infinity() }
  for root, point in stroke.points {
    cost = gap_cost(point.distance_to(egg), egg_touching_gap, 0) + root_cost(stroke, root)
    if cost < best.cost { best = Join { ..best, root, cost } }
  }

  best
}

// The cheaper of a stroke's join and its best join to the family's newest branch.
fn reconsidered(join: Join, stroke: Stroke, bounds: Bounds, family: [Branch]) -> Join {
  require not family.is_empty()

  claim result.stroke == join.stroke
  claim result.parent == join.parent or is_within(result.parent, family)

  newest = family[family.size - 1]
  var best = join
  for at, spot in newest.line {
    if gap_cost(bounds.distance_to(spot), touching_gap, newest.generation) >= best.cost { continue }
    for root, point in stroke.points {
      gap = point.distance_to(spot)
      cost = gap_cost(gap, touching_gap, newest.generation) + root_cost(stroke, root)
      if cost < best.cost {
        parent = Parent.branch(Attachment { branch: family.size - 1, point: at })
        best = Join { ..best, root, parent, cost }
      }
    }
  }

  best
}

// The parent is touched by anything within its `reach`.
fn gap_cost(gap: F64, reach: F64, parent_generation: Int) -> F64 {
  if gap > reach { return cost_of_open_air + gap }
  gap * touching_gap / reach + cost_of_generation * F64(parent_generation)
}

// A loop has no ends, so any of its points will do.
fn root_cost(stroke: Stroke, root: Int) -> F64 {
  if root == 0 or stroke.is_loop() { return 0.0 }
  if root == stroke.points.size - 1 { cost_of_last_point } else { cost_of_middle_point }
}

// Unless someone has chosen the place, a loop is opened opposite its root, so that its two halves
// coil alike and meet again at the far side.
fn branch_for(stroke: Stroke, join: Join, family: [Branch]) -> Branch {
  // Opening a loop renumbers its points, but it's still rooted at the one that joins its parent.
  claim if join.root < stroke.points.size { result.line[result.root] == stroke.points[join.root] }
  claim is_cut_as_asked(stroke, result.line)

  Join { stroke: number, root, parent, .. } = join
  generation = if parent is :branch(at) { family[at.branch].generation + 1 } else { 1 }
  if not stroke.is_loop() {
    return Branch { stroke: number, line: stroke.points, root, parent, generation }
  }

  around = stroke.points.size - 1
  cut = (stroke.cut else (root + around / 2)) % around
  line = stroke.opened_at(cut)
  Branch { stroke: number, line, root: (root - cut).floor_mod(around), parent, generation }
}
