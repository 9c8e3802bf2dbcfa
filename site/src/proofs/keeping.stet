part of keeping

// What holds as the last build's sheets are gone through, one at a time.

// These four say what's so when the sheets before `old_sheet` are done.
spec fn is_numbered(keeping: Keeping, old_sheet: Int) -> Bool {
  keeping.atlas.free.size == closed_up(old_sheet, keeping.given_up)
    and every sheet in keeping.given_up { sheet < old_sheet }
}

spec fn has_only_stays(keeping: Keeping, stays: [Stay], old_sheet: Int) -> Bool {
  every placed in keeping.atlas.placements {
    any stay in stays {
      stay.frame.sheet < old_sheet and is_home(placed, stay, keeping.given_up)
    }
  }
}

spec fn has_each_stay(keeping: Keeping, stays: [Stay], old_sheet: Int) -> Bool {
  every stay in stays {
    if stay.frame.sheet < old_sheet and not keeping.given_up.has(stay.frame.sheet) {
      any placed in keeping.atlas.placements { is_home(placed, stay, keeping.given_up) }
    }
  }
}

spec fn gave_up_rightly(keeping: Keeping, stays: [Stay]) -> Bool {
  every stay in stays {
    if keeping.given_up.has(stay.frame.sheet) {
      has_room_before(keeping.atlas, closed_up(stay.frame.sheet, keeping.given_up), stay.sprite)
    }
  }
}

spec fn is_home(placed: Placement, stay: Stay, given_up: [Int]) -> Bool {
  placed.sprite == stay.sprite and is_in_old_place(placed, stay.frame, given_up)
}

proof fn a_new_sheet_takes_no_room(before: Atlas, after: Atlas, sheet: Int, sprite: Sprite) {
  require after.bounds == before.bounds and after.free.size >= before.free.size
  require every placed in after.placements {
    before.placements.has(placed) or placed.spot.sheet == before.free.size
  }

  claim if has_room_before(before, sheet, sprite) { has_room_before(after, sheet, sprite) }
}

spec fn is_boxed(stay: Stay, bounds: Rect) -> Bool {
  bounds.contains(stay.box)
    and is_box_for(stay.sprite, stay.box, stay.frame.rotated)
    and stay.box.left + stay.sprite.padding == stay.frame.x
    and stay.box.top + stay.sprite.padding == stay.frame.y
}

spec fn are_apart(stays: [Stay]) -> Bool {
  every at, stay in stays {
    every earlier in stays[..at] {
      earlier.frame.sheet != stay.frame.sheet or not earlier.box.overlaps(stay.box)
    }
  }
}
