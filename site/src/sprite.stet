// A sprite's *box* is the sprite with its padding on all four sides. Boxes are what get packed.
import json { Json }
import ./rect { Rect, Side, max_side }

// A list is packed again at every key press, which would drag with many more than this.
pub const max_sprites = 1000

pub type Padding = Int where 0 <= it <= max_side, "Use a whole number from 0 to 16,384."

pub data Sprite {
  key name: Text,
  width: Side,
  height: Side,
  padding: Padding = 0,
  may_rotate: Bool = false,
}

// What a sprite gets if its own line doesn't say.
pub data Defaults { padding: Padding = 0, may_rotate: Bool = false }
pub Defaults is Json

pub fn Sprite.area(self) -> Int { @width * @height }

pub fn Sprite.box_width(self) -> Int { @width + 2 * @padding }

pub fn Sprite.box_height(self) -> Int { @height + 2 * @padding }

pub fn Sprite.box_area(self) -> Int { @box_width() * @box_height() }

// How far the box reaches across a sheet and down it, as it lies.
pub fn Sprite.box_across(self, is_rotated: Bool) -> Int {
  if is_rotated { @box_height() } else { @box_width() }
}

pub fn Sprite.box_down(self, is_rotated: Bool) -> Int { @box_across(not is_rotated) }

// Whether the box is exactly the sprite and its padding, lying in a way that the sprite permits.
pub spec fn is_box_for(sprite: Sprite, box: Rect, is_rotated: Bool) -> Bool {
  across = (box.right - sprite.padding) - (box.left + sprite.padding)
  down = (box.bottom - sprite.padding) - (box.top + sprite.padding)
  if is_rotated {
    sprite.may_rotate and across == sprite.height and down == sprite.width
  } else {
    across == sprite.width and down == sprite.height
  }
}

pub spec fn can_fill(sprite: Sprite, box: Rect) -> Bool {
  is_box_for(sprite, box, false) or is_box_for(sprite, box, true)
}

// The sprite's box in the top left corner of a space, if it can lie that way there. A square is
// never rotated, since that gains nothing.
pub fn Sprite.box_in(self, space: Rect, is_rotated: Bool) -> Rect? {
  claim if result is some(box) { space.contains(box) and is_box_for(self, box, is_rotated) }

  if is_rotated and (not @may_rotate or @width == @height) { return none }
  right = space.left + @box_across(is_rotated)
  bottom = space.top + @box_down(is_rotated)
  if right > space.right or bottom > space.bottom { return none }
  Rect { ..space, right, bottom }
}

pub fn Sprite.fits(self, space: Rect) -> Bool {
  claim result == any box: Rect { space.contains(box) and can_fill(self, box) }

  @box_in(space, false) is not none or @box_in(space, true) is not none
}

pub fn Sprite.fits_any(self, spaces: [Rect]) -> Bool { spaces.any(space => @fits(space)) }
