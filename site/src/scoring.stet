// The ways to choose among the free rectangles that can take a sprite.
import json { Json }
import ./atlas { Spot }

pub table Rule | label: Str   | meaning: Str {
  short_side   | "Short side" | "the narrower of the two gaps that the sprite leaves"
  long_side    | "Long side"  | "the wider of the two gaps that the sprite leaves"
  area         | "Best area"  | "the area that the sprite leaves over"
  top_left     | "Top left"   | "how far down the sheet the sprite reaches"
}

pub Rule is Json

// The lowest score wins, and the second number breaks a tie.
pub fn Rule.score(self, spot: Spot) -> (Int, Int) {
  gap_across = spot.space.width() - spot.box.width()
  gap_down = spot.space.height() - spot.box.height()
  (narrow, wide) = (min(gap_across, gap_down), max(gap_across, gap_down))
  match self {
    :short_side => (narrow, wide)
    :long_side => (wide, narrow)
    :area => (spot.space.area() - spot.box.area(), narrow)
    :top_left => (spot.box.bottom, spot.box.left)
  }
}

// An earlier sheet beats any score, so that the last sheet holds only what really spilled.
pub fn Rule.rank(self, spot: Spot) -> (Int, (Int, Int)) { (spot.sheet, @score(spot)) }
