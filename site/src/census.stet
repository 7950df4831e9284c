// What the page has found in a drawing, in numbers and in words.
import ./plant { Plant }

pub data Census { strokes: Int, generations: Int, loops: Int }

pub fn Census.of(plant: Plant) -> Census {
  limbs = plant.skeleton.limbs
  generations = limbs.map(limb => limb.branch.generation).max() else 0
  Census { strokes: limbs.size, generations, loops: plant.openings.size }
}

pub fn Census.summary(self) -> Text {
  strokes = @strokes.with_noun("stroke", "strokes")
  generations = @generations.with_noun("generation", "generations")
  loops = if @loops == 0 { "" } else { ", with {@loops.with_noun("loop", "loops")} opened" }
  "{strokes} in {generations}{loops}"
}
