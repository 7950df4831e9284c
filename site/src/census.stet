// What the page has found in a drawing, in numbers and in words.
import ./plant { Plant }

pub data Census { strokes: Int, generations: Int, loops: Int }

pub fn Census.of(plant: Plant) -> Census {
  limbs = plant.skeleton.limbs
  generations = limbs.map(limb => limb.branch.generation).max() else 0
  Census { strokes: limbs.size, generations, loops: plant.beads.size }
}

pub fn Census.summary(self) -> Text {
  strokes = @strokes.with_noun("stroke", "strokes")
  generations = @generations.with_noun("generation", "generations")
  loops = if @loops == 0 { "" } else { ", with {@loops.with_noun("loop", "loops")} opened" }
  "{strokes} in {generations}{loops}"
}

// A name for the plate, as a botanist might have given it.
pub fn Census.latin_name(self) -> Text { "{genus(@loops, @strokes)} {species(@generations)}" }

table genus(loops: Int, strokes: Int) -> Str {
  0    | ..=3  => "Virgula"
  0    | ..=40 => "Arbuscula"
  0    | _     => "Filicula"
  ..=5 | _     => "Annularia"
  _    | _     => "Foliaria"
}

table species(generations: Int) -> Str {
  ..=1 => "simplex"
  2    => "furcata"
  3    => "ramosa"
  4    => "decomposita"
  else => "ramosissima"
}

expect Census { strokes: 290, generations: 3, loops: 0 }.latin_name() == "Filicula ramosa"
expect Census { strokes: 2, generations: 2, loops: 1 }.latin_name() == "Annularia furcata"
