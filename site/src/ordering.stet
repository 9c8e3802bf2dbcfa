// The orders in which sprites can be placed.
import json { Json }
import ./sprite { Sprite }

pub table Order | label: Str {
  area          | "Largest area"
  long_side     | "Longest side"
  height        | "Tallest"
  width         | "Widest"
  listed        | "As listed"
  by_hand       | "By hand"
}

pub Order is Json

// A tie that the second key doesn't settle stays as it was listed. `hand_order` names the sprites
// for `by_hand`, and any that were added since then go last.
pub fn Order.arrange(self, sprites: [Sprite], hand_order: [Text]) -> List<Sprite> {
  claim is_permutation(result, sprites)

  var positions = Map<Text, Int>()
  for position, name in hand_order { positions[name] = position }

  sprites.sorted_by(sprite => {
    (width, height) = (sprite.box_width(), sprite.box_height())
    match self {
      :area => (-sprite.box_area(), 0)
      :long_side => (-max(width, height), -min(width, height))
      :height => (-height, -width)
      :width => (-width, -height)
      :listed => (0, 0)
      :by_hand => (positions.get(sprite.name) else hand_order.size, 0)
    }
  })
}
