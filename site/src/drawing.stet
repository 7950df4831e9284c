// What someone has drawn: the strokes, the egg once it has been placed, and how it's to open.
import json { Json }
import ./point { Bounds, Point }
import ./stroke { SheetPoint, Stroke }

// These keep the page quick on a phone.
pub const most_strokes = 500
pub const most_points = 12_000

// A specimen is only that until someone changes it.
pub data Drawing {
  strokes: List<Stroke> = [],
  egg: SheetPoint? = none,
  is_specimen: Bool = false,
  opens_in_order: Bool = false,
} where strokes.size <= most_strokes and point_count(strokes) <= most_points

pub Drawing is Json

pub fn fits_sheet(strokes: [Stroke]) -> Bool {
  strokes.size <= most_strokes and point_count(strokes) <= most_points
}

fn point_count(strokes: [Stroke]) -> Int { strokes.sum(stroke => Int(stroke.points.size)) }

pub fn Drawing.bounds(self) -> Bounds {
  var bounds = Bounds.around(@egg else Point {}, 0.0)
  for stroke in @strokes { bounds = bounds.joined(Bounds.enclosing(stroke.points)) }
  bounds
}

// It's none if the sheet has no room for the stroke.
pub fn Drawing.with_stroke(self, stroke: Stroke) -> Drawing? {
  if @strokes.size == most_strokes or point_count(@strokes) + stroke.points.size > most_points {
    return none
  }

  Drawing { ..self, strokes: @strokes + [stroke] }
}

pub fn Drawing.without(self, is_erased: [Bool]) -> Drawing {
  var strokes = List<Stroke>()
  for i, stroke in @strokes {
    if not is_erased[i] { strokes.push(stroke) }
  }

  Drawing { ..self, strokes }
}

pub fn Drawing.with_cut(self, stroke: Size, point: Size) -> Drawing {
  var strokes = @strokes
  strokes[stroke].cut = point
  Drawing { ..self, strokes }
}

pub fn Drawing.has_loop(self) -> Bool { @strokes.any(stroke => stroke.is_loop()) }
