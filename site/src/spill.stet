// Explains a spill, which is a step that had to open a sheet after the first.
import ./atlas { Atlas, Placement, has_no_room, is_clear, is_free_space, is_unused }
import ./coverage { blank_pixels_on, is_packing, sheets_hold_their_boxes }
import ./free_space { carve }
import ./rect { Rect }
import ./sprite { Sprite, can_fill }

// A free rectangle, and how many pixels too narrow and too short it is for a sprite's box.
pub data NearMiss { sheet: Size, space: Rect, is_rotated: Bool, too_narrow: Int, too_short: Int }

// `culprit` is the step that used up the last room for the sprite, and `empty_area` is what the
// open sheets still had in all. There's no `nearest` if they were completely full.
pub data Spill { step: Size, sprite: Sprite, culprit: Size, empty_area: Int, nearest: NearMiss? }

spec fn opens(placements: [Placement], step: Size, sheet: Int) -> Bool {
  step < placements.size
    and placements[step].spot.sheet == sheet
    and is_unused(placements[..step], sheet)
}

pub fn spill_steps(atlas: Atlas) -> List<Size> {
  // There's one for each sheet after the first, and it's the first step to use that sheet.
  claim result.size == max(atlas.free.size - 1, 0)
  claim every at, step in result { opens(atlas.placements, step, at + 1) }

  var steps = List<Size>()
  for step, placed in atlas.placements {
    invariant every earlier in atlas.placements[..step] { earlier.spot.sheet <= steps.size }

    // No sheet is passed over, since the sprite would have had room on it.
    prove is_clear(atlas.placements[..step], steps.size + 1, placed.spot.box)
    if placed.spot.sheet > steps.size { steps.push(step) }
  }

  steps
}

// The sprite had room at some position just before this step, and at none just after it.
spec fn takes_last_room(atlas: Atlas, sprite: Sprite, step: Size) -> Bool {
  step < atlas.placements.size
    and not has_no_room(atlas.placements[..step], atlas.bounds, atlas.free.size, sprite)
    and has_no_room(atlas.placements[..step + 1], atlas.bounds, atlas.free.size, sprite)
}

// `before` is the atlas in which the sprite found no room.
pub fn explain(before: Atlas, sprite: Sprite) -> Spill {
  claim result.step == before.placements.size and result.sprite == sprite
  claim if not before.has_room(sprite) { takes_last_room(before, sprite, result.culprit) }
  claim result.empty_area == blank_pixels_on(before.placements, before.free.size, before.bounds)

  proof sheets_hold_their_boxes(before.placements, before.bounds, before.free.size)
  used_area = before.placements.sum(placed => placed.spot.box.area())
  Spill {
    step: before.placements.size,
    sprite,
    culprit: last_step_with_room(before, sprite) else panic("the first sheet began empty"),
    empty_area: before.sheet_count() * before.bounds.area() - used_area,
    nearest: nearest_miss(before, sprite),
  }
}

spec fn has_no_gap(placements: [Placement], bounds: Rect, sheet: Int, sprite: Sprite) -> Bool {
  every box: Rect {
    if bounds.contains(box) and can_fill(sprite, box) { not is_clear(placements, sheet, box) }
  }
}

// Replays the steps, to find the last one whose sheet could still have taken the sprite.
fn last_step_with_room(before: Atlas, sprite: Sprite) -> Size? {
  claim if result is some(step) and not before.has_room(sprite) {
    takes_last_room(before, sprite, step)
  }

  var free = List<List<Rect>>.filled(before.sheet_count(), [before.bounds])
  var last: Size? = none
  for step, placed in before.placements {
    spec settled = if last is some(found) { found + 1 } else { 0 }

    invariant settled <= step and free.size == before.free.size
    invariant if last is some(found) {
      not has_no_room(before.placements[..found], before.bounds, free.size, sprite)
    }

    invariant every at, spaces in free {
      if sprite.fits_any(spaces) {
        is_free_space(spaces, before.placements[..step], before.bounds, at)
      } else {
        has_no_gap(before.placements[..settled], before.bounds, at, sprite)
      }
    }

    sheet = placed.spot.sheet
    if sprite.fits_any(free[sheet]) {
      last = step
      free[sheet] = carve(free[sheet], placed.spot.box).free()
    }
  }

  last
}

fn nearest_miss(before: Atlas, sprite: Sprite) -> NearMiss? {
  var misses = List<NearMiss>()
  for sheet, spaces in before.free {
    for space in spaces {
      misses.push(miss(sprite, sheet, space, false))
      if sprite.may_rotate { misses.push(miss(sprite, sheet, space, true)) }
    }
  }

  misses.min_by(one => one.too_narrow + one.too_short)
}

fn miss(sprite: Sprite, sheet: Size, space: Rect, is_rotated: Bool) -> NearMiss {
  NearMiss {
    sheet,
    space,
    is_rotated,
    too_narrow: max(sprite.box_across(is_rotated) - space.width(), 0),
    too_short: max(sprite.box_down(is_rotated) - space.height(), 0),
  }
}

fn sheets_by_area(atlas: Atlas) -> Int {
  spec area = atlas.placements.sum(placed => placed.spot.box.area())
  claim (result - 1) * atlas.bounds.area() < area <= result * atlas.bounds.area()

  atlas.placements.sum(placed => placed.spot.box.area()).ceil_div(atlas.bounds.area())
}

// Whether the padded sprites' area is too much for one sheet fewer.
pub fn needs_every_sheet(atlas: Atlas) -> Bool {
  spec area = atlas.placements.map(placed => placed.sprite).sum(sprite => sprite.box_area())
  claim result == (area > (atlas.free.size - 1) * atlas.bounds.area())

  proof sheets_hold_their_boxes(atlas.placements, atlas.bounds, atlas.free.size)
  sheets_by_area(atlas) == atlas.sheet_count()
}

// When the page says so, no packing of these sprites by any method has fewer sheets.
pub proof fn no_packing_can_use_fewer(atlas: Atlas, other: [Placement], sheets: Size) {
  require is_packing(other, atlas.bounds, sheets)
  require is_permutation(
    other.map(placed => placed.sprite),
    atlas.placements.map(placed => placed.sprite),
  )
  claim if needs_every_sheet(atlas) returns true { sheets >= atlas.sheet_count() }

  sheets_hold_their_boxes(other, atlas.bounds, sheets)
  permutation_sum(
    other.map(placed => placed.sprite),
    atlas.placements.map(placed => placed.sprite),
    sprite => sprite.box_area(),
  )
}
