// An atlas is a set of sheets, with the sprites that have been placed so far. The brief's rules are
// claims on its type, so they hold after every step, whoever chose the spots.
import ./free_space { carve, covers, has_no_redundancy }
import ./rect { Rect }
import ./sprite { Sprite, can_fill, is_box_for }

// Somewhere that a sprite could go: a box in the corner of one of a sheet's free rectangles. A kept
// sprite's box may lie anywhere.
pub data Spot { sheet: Size, space: Rect, box: Rect, is_rotated: Bool }

pub data Placement { sprite: Sprite, spot: Spot }

// `placements` are in the order that they were made, and `free` has a list for each sheet.
pub type Atlas {
  pub readonly bounds: Rect,
  pub readonly placements: List<Placement> = [],
  pub readonly free: List<List<Rect>> = [],
}
  // Each sprite has all its padding, is inside a sheet, and is rotated only if it may be.
  claim every placed in @placements {
    placed.spot.sheet < @free.size
      and @bounds.contains(placed.spot.box)
      and is_box_for(placed.sprite, placed.spot.box, placed.spot.is_rotated)
  }
  // No two boxes overlap.
  claim every step, placed in @placements {
    is_clear(@placements[..step], placed.spot.sheet, placed.spot.box)
  }
  // A sheet was opened only when its first sprite had no room anywhere on the sheets before it.
  claim every step, placed in @placements {
    if is_unused(@placements[..step], placed.spot.sheet) {
      has_no_room(@placements[..step], @bounds, placed.spot.sheet, placed.sprite)
    }
  }
  // No sheet is empty.
  claim every sheet in 0..@free.size { not is_unused(@placements, sheet) }
  // The free rectangles are exactly the empty ones that can't grow in any direction.
  claim every sheet, spaces in @free { is_free_space(spaces, @placements, @bounds, sheet) }
  claim every spaces in @free { has_no_redundancy(spaces) }

pub spec fn is_clear(placements: [Placement], sheet: Int, rect: Rect) -> Bool {
  every placed in placements {
    placed.spot.sheet != sheet or not placed.spot.box.overlaps(rect)
  }
}

pub spec fn is_unused(placements: [Placement], sheet: Int) -> Bool {
  every placed in placements { placed.spot.sheet != sheet }
}

// This is about every position on the sheets, so it doesn't rely on the free rectangles.
pub spec fn has_no_room(
  placements: [Placement],
  bounds: Rect,
  sheets: Int,
  sprite: Sprite,
) -> Bool {
  every sheet in 0..sheets {
    every box: Rect {
      if bounds.contains(box) and can_fill(sprite, box) { not is_clear(placements, sheet, box) }
    }
  }
}

pub spec fn is_free_space(
  spaces: [Rect],
  placements: [Placement],
  bounds: Rect,
  sheet: Int,
) -> Bool {
  (every space in spaces {
    bounds.contains(space) and is_clear(placements, sheet, space)
  })
    and every rect: Rect {
      if bounds.contains(rect) and is_clear(placements, sheet, rect) { covers(spaces, rect) }
    }
}

pub spec fn is_on_offer(atlas: Atlas, sprite: Sprite, spot: Spot) -> Bool {
  is_box_for(sprite, spot.box, spot.is_rotated)
    and if spot.sheet < atlas.free.size {
      covers(atlas.free[spot.sheet], spot.box)
    } else {
      spot.sheet == atlas.free.size
        and atlas.bounds.contains(spot.box)
        and not atlas.has_room(sprite)
    }
}

// The spots that a step has to score: each way that the sprite can lie in the top left corner of
// each free rectangle, or of a new sheet if there's none. A square isn't rotated.
pub spec fn is_candidate(atlas: Atlas, sprite: Sprite, spot: Spot) -> Bool {
  is_in_corner(sprite, spot)
    and if spot.sheet < atlas.free.size {
      atlas.free[spot.sheet].has(spot.space)
    } else {
      spot.sheet == atlas.free.size and spot.space == atlas.bounds and not atlas.has_room(sprite)
    }
}

spec fn is_in_corner(sprite: Sprite, spot: Spot) -> Bool {
  is_box_for(sprite, spot.box, spot.is_rotated)
    and not (spot.is_rotated and sprite.width == sprite.height)
    and spot.space.contains(spot.box)
    and (spot.box.left, spot.box.top) == (spot.space.left, spot.space.top)
}

pub fn Atlas.new(bounds: Rect) -> Atlas { Atlas { bounds } }

pub fn Atlas.sheet_count(self) -> Size { @free.size }

pub fn Atlas.on_sheet(self, sheet: Int) -> List<Placement> {
  @placements.filter(placed => placed.spot.sheet == sheet)
}

// Whether a free rectangle on an open sheet can take the sprite.
pub fn Atlas.has_room(self, sprite: Sprite) -> Bool {
  claim result == not has_no_room(@placements, @bounds, @free.size, sprite)

  @free.any(spaces => sprite.fits_any(spaces))
}

// Everywhere that the sprite may go next. A new sheet is on offer only as a last resort.
pub fn Atlas.spots(self, sprite: Sprite) -> List<Spot> {
  claim every spot in result { is_on_offer(self, sprite, spot) }
  claim if sprite.fits(@bounds) { not result.is_empty() }
  claim every spot: Spot { result.has(spot) == is_candidate(self, sprite, spot) }

  if not @has_room(sprite) { return spots_in(@free.size, @bounds, sprite) }
  var spots = List<Spot>()
  for sheet, spaces in @free {
    invariant every spot: Spot {
      spots.has(spot) == (spot.sheet < sheet and is_candidate(self, sprite, spot))
    }

    invariant if spots.is_empty() {
      every done in @free[..sheet] { not sprite.fits_any(done) }
    }

    spec earlier = spots
    for at, space in spaces {
      invariant every spot: Spot {
        spots.has(spot)
          == (earlier.has(spot)
            or (spot.sheet == sheet
              and spaces[..at].has(spot.space)
              and is_in_corner(sprite, spot)))
      }

      invariant if spots.is_empty() { not sprite.fits_any(spaces[..at]) }

      if sprite.fits(space) { spots.append(spots_in(sheet, space, sprite)) }
    }
  }

  spots
}

fn spots_in(sheet: Size, space: Rect, sprite: Sprite) -> List<Spot> {
  claim every spot: Spot {
    result.has(spot) == (spot.sheet == sheet and spot.space == space and is_in_corner(sprite, spot))
  }

  [false, true].filter_map(is_rotated => {
    Spot { sheet, space, box: try sprite.box_in(space, is_rotated), is_rotated }
  })
}

pub fn Atlas.place(edit self, sprite: Sprite, spot: Spot) {
  proved require is_on_offer(self, sprite, spot)
  claim @placements == old @placements + [Placement { sprite, spot }]
  claim @bounds == old @bounds
  claim @free.size == max(old @free.size, spot.sheet + 1)

  if spot.sheet == @free.size { @free.push([@bounds]) }
  @free[spot.sheet] = carve(@free[spot.sheet], spot.box).free()
  @placements.push(Placement { sprite, spot })
}

// The atlas as it was when this step began.
pub fn Atlas.before(self, step: Size) -> Atlas {
  claim step <= @placements.size and result.placements == @placements[..step]
  claim result.bounds == @bounds and result.free.size <= @free.size

  var atlas = Atlas(@bounds)
  for placed in @placements[..step] { atlas.place(placed.sprite, placed.spot) }
  atlas
}
