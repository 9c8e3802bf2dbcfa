// Explains a spill, which is a step that had to open a sheet after the first.
import ./atlas { Atlas, Placement }
import ./coverage { is_packing, sheets_hold_their_boxes }
import ./free_space { carve }
import ./rect { Rect }
import ./sprite { Sprite }

// A free rectangle, and how many pixels too narrow and too short it is for a sprite's box.
pub data NearMiss { sheet: Size, space: Rect, is_rotated: Bool, too_narrow: Int, too_short: Int }

// `culprit` is the step that used up the last room for the sprite, and `empty_area` is what the
// open sheets still had in all. There's no `nearest` if they were completely full.
pub data Spill { step: Size, sprite: Sprite, culprit: Size, empty_area: Int, nearest: NearMiss? }

pub fn spill_steps(atlas: Atlas) -> List<Size> {
  var steps = List<Size>()
  for step, placed in atlas.placements {
    if placed.spot.sheet > steps.size { steps.push(step) }
  }

  steps
}

// `before` is the atlas in which the sprite found no room.
pub fn explain(before: Atlas, sprite: Sprite) -> Spill {
  used_area = before.placements.sum(placed => placed.spot.box.area())
  Spill {
    step: before.placements.size,
    sprite,
    culprit: last_step_with_room(before, sprite) else panic("the first sheet began empty"),
    empty_area: before.sheet_count() * before.bounds.area() - used_area,
    nearest: nearest_miss(before, sprite),
  }
}

// Replays the steps, to find the last one whose sheet could still have taken the sprite.
fn last_step_with_room(before: Atlas, sprite: Sprite) -> Size? {
  var free = List<List<Rect>>.filled(before.sheet_count(), [before.bounds])
  var last: Size? = none
  for step, placed in before.placements {
    sheet = placed.spot.sheet
    if sprite.fits_any(free[sheet]) {
      last = step
      free[sheet] = carve(free[sheet], placed.spot.box).free()
    }
  }

  last
}

fn nearest_miss(before: Atlas, sprite: Sprite) -> NearMiss? {
  var misses = List<NearMiss>()
  for sheet, spaces in before.free {
    for space in spaces {
      misses.push(miss(sprite, sheet, space, false))
      if sprite.may_rotate { misses.push(miss(sprite, sheet, space, true)) }
    }
  }

  misses.min_by(one => one.too_narrow + one.too_short)
}

fn miss(sprite: Sprite, sheet: Size, space: Rect, is_rotated: Bool) -> NearMiss {
  across = if is_rotated { sprite.box_height() } else { sprite.box_width() }
  down = if is_rotated { sprite.box_width() } else { sprite.box_height() }
  NearMiss {
    sheet,
    space,
    is_rotated,
    too_narrow: max(across - space.width(), 0),
    too_short: max(down - space.height(), 0),
  }
}

fn sheets_by_area(atlas: Atlas) -> Int {
  spec area = atlas.placements.sum(placed => placed.spot.box.area())
  claim (result - 1) * atlas.bounds.area() < area <= result * atlas.bounds.area()

  atlas.placements.sum(placed => placed.spot.box.area()).ceil_div(atlas.bounds.area())
}

// Whether the padded sprites' area is too much for one sheet fewer.
pub fn needs_every_sheet(atlas: Atlas) -> Bool {
  spec area = atlas.placements.map(placed => placed.sprite).sum(sprite => sprite.box_area())
  claim result == (area > (atlas.free.size - 1) * atlas.bounds.area())

  proof sheets_hold_their_boxes(atlas.placements, atlas.bounds, atlas.free.size)
  sheets_by_area(atlas) == atlas.sheet_count()
}

// When the page says so, no packing of these sprites by any method has fewer sheets.
pub proof fn no_packing_can_use_fewer(atlas: Atlas, other: [Placement], sheets: Size) {
  require is_packing(other, atlas.bounds, sheets)
  require is_permutation(
    other.map(placed => placed.sprite),
    atlas.placements.map(placed => placed.sprite),
  )
  claim if needs_every_sheet(atlas) returns true { sheets >= atlas.sheet_count() }

  sheets_hold_their_boxes(other, atlas.bounds, sheets)
  permutation_sum(
    other.map(placed => placed.sprite),
    atlas.placements.map(placed => placed.sprite),
    sprite => sprite.box_area(),
  )
}
