// Ink can be piled so that a search of it would take minutes. So a search is given a number of
// steps, and goes on by a simpler rule once it has spent them. They're counted and not timed, so
// that an egg has the same beads on every device.

// A step is about the work of comparing two points, and this many take about a second. The thickest
// scribbles that were tried need under half of them.
pub const most_steps = 250_000_000

pub data Allowance { steps: Int }

pub fn Allowance.spend(edit self, steps: Int) { @steps -= steps }
pub fn Allowance.is_spent(self) -> Bool { @steps <= 0 }
