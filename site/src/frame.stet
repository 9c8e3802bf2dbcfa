// A placed sprite, as it's exported and drawn.
import json { Json }
import ./atlas { Placement }
import ./sprite { is_box_for }

// Where a sprite's own pixels lie, inside its padding. Sheets count from 1, as they do on the page,
// and a rotated sprite has its width and height swapped.
pub data Frame {
  name: Text,
  sheet: Int,
  x: Int,
  y: Int,
  width: Int,
  height: Int,
  rotated: Bool,
  padding: Int,
}

pub Frame is Json

pub fn frame_of(placed: Placement) -> Frame {
  claim result.name == placed.sprite.name and result.padding == placed.sprite.padding
  claim result.sheet == placed.spot.sheet + 1 and result.rotated == placed.spot.is_rotated

  // With its padding put back on each side, a frame is exactly the box that was packed.
  spec box = placed.spot.box
  claim result.x - result.padding == box.left and result.y - result.padding == box.top
  claim if is_box_for(placed.sprite, box, placed.spot.is_rotated) {
    result.x + result.width + result.padding == box.right
      and result.y + result.height + result.padding == box.bottom
  }

  Placement { sprite, spot } = placed
  Frame {
    name: sprite.name,
    sheet: spot.sheet + 1,
    x: spot.box.left + sprite.padding,
    y: spot.box.top + sprite.padding,
    width: if spot.is_rotated { sprite.height } else { sprite.width },
    height: if spot.is_rotated { sprite.width } else { sprite.height },
    rotated: spot.is_rotated,
    padding: sprite.padding,
  }
}
