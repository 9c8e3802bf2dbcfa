// Puts the sprites that can stay back where the last build had them, before any other is packed.
import ./atlas { Atlas, Placement, Spot, has_no_room, is_clear, is_on_offer }
import ./build { Build, OldFrame, SheetNumber }
import ./rect { Rect, Side }
import ./sprite { Sprite, is_box_for }

part proofs/keeping

// `atlas` has the sprites that are kept, and `others` the rest, as they were listed. `given_up` has
// the last build's numbers for the sheets that were given up.
pub data Keeping { atlas: Atlas, others: List<Sprite>, given_up: List<Int> = [] }

// A sprite that can stay, with its old frame and the box that goes round that.
data Stay { sprite: Sprite, frame: OldFrame, box: Rect }

// The sprite is as it was, may lie as it did, and is inside today's sheet with its padding.
pub spec fn can_stay(sprite: Sprite, frame: OldFrame, released: [Text], bounds: Rect) -> Bool {
  sprite.name == frame.name
    and not released.has(sprite.name)
    and sprite.padding == frame.padding
    and (if frame.rotated {
      sprite.may_rotate and sprite.width == frame.height and sprite.height == frame.width
    } else {
      sprite.width == frame.width and sprite.height == frame.height
    })
    and bounds.left + frame.padding <= frame.x <= bounds.right - frame.padding - frame.width
    and bounds.top + frame.padding <= frame.y <= bounds.bottom - frame.padding - frame.height
}

// An old sheet's place among today's, counting from 0.
pub spec fn closed_up(old_sheet: Int, given_up: [Int]) -> Int {
  old_sheet - 1 - given_up.count(sheet => sheet < old_sheet)
}

pub spec fn is_in_old_place(placed: Placement, frame: OldFrame, given_up: [Int]) -> Bool {
  placed.spot.box.left + placed.sprite.padding == frame.x
    and placed.spot.box.top + placed.sprite.padding == frame.y
    and placed.spot.is_rotated == frame.rotated
    and placed.spot.sheet == closed_up(frame.sheet, given_up)
}

pub spec fn sprites_in(keeping: Keeping) -> [Sprite] {
  keeping.atlas.placements.map(placed => placed.sprite) + keeping.others
}

spec fn has_room_before(atlas: Atlas, sheet: Int, sprite: Sprite) -> Bool {
  sheet <= atlas.free.size and not has_no_room(atlas.placements, atlas.bounds, sheet, sprite)
}

pub fn keep(
  build: Build,
  released: [Text],
  sheet_width: Side,
  sheet_height: Side,
  sprites: [Sprite],
) -> Keeping {
  spec bounds = Rect.sized(sheet_width, sheet_height)
  claim result.atlas.bounds == bounds and is_permutation(sprites_in(result), sprites)

  // Only a sprite that can stay is kept, and it's where it was.
  claim every placed in result.atlas.placements {
    any frame in build.frames {
      can_stay(placed.sprite, frame, released, bounds)
        and is_in_old_place(placed, frame, result.given_up)
    }
  }

  // A sprite that can stay is kept, unless its sheet is given up. Then it had room on an earlier
  // one.
  claim if sprites.all_distinct(sprite => sprite.name) {
    every frame in build.frames {
      every sprite in sprites {
        if can_stay(sprite, frame, released, bounds) {
          if result.given_up.has(frame.sheet) {
            has_room_before(result.atlas, closed_up(frame.sheet, result.given_up), sprite)
          } else {
            any placed in result.atlas.placements {
              placed.sprite == sprite and is_in_old_place(placed, frame, result.given_up)
            }
          }
        }
      }
    }
  }

  stays = stays_in(build, released, sheet_width, sheet_height, sprites)
  var keeping = Keeping { atlas: Atlas(Rect.sized(sheet_width, sheet_height)), others: sprites }
  for old_sheet in 1..=build.sheet_count() { keeping.keep_or_give_up(old_sheet, stays) }
  keeping
}

fn Keeping.keep_or_give_up(edit self, old_sheet: SheetNumber, stays: [Stay]) {
  proved require are_apart(stays) and every stay in stays { is_boxed(stay, @atlas.bounds) }
  proved require is_numbered(self, old_sheet) and gave_up_rightly(self, stays)
  proved require has_only_stays(self, stays, old_sheet) and has_each_stay(self, stays, old_sheet)
  claim @atlas.bounds == old @atlas.bounds
    and is_permutation(sprites_in(self), sprites_in(old self))
  claim is_numbered(self, old_sheet + 1)
  claim gave_up_rightly(self, stays)
  claim has_only_stays(self, stays, old_sheet + 1)
  claim has_each_stay(self, stays, old_sheet + 1)

  on_sheet = stays.filter(stay => stay.frame.sheet == old_sheet)
  opener = on_sheet.find_where(stay => not @atlas.has_room(stay.sprite)) else {
    @given_up.push(old_sheet)
    return
  }

  spec before = @atlas
  @add_sheet(on_sheet, opener)
  prove every stay in on_sheet {
    stays.has(stay)
      and stay.frame.sheet == old_sheet
      and @atlas.placements.has(stay.on(before.free.size))
      and is_home(stay.on(before.free.size), stay, @given_up)
  }

  prove every placed in @atlas.placements {
    before.placements.has(placed) or any stay in on_sheet { is_home(placed, stay, @given_up) }
  }

  prove every stay in stays {
    if @given_up.has(stay.frame.sheet) {
      has_room_before(@atlas, closed_up(stay.frame.sheet, @given_up), stay.sprite)
    }
  } by {
    a_new_sheet_takes_no_room(before, @atlas, closed_up(stay.frame.sheet, @given_up), stay.sprite)
  }
}

// These are in the last build's order.
fn stays_in(
  build: Build,
  released: [Text],
  sheet_width: Side,
  sheet_height: Side,
  sprites: [Sprite],
) -> List<Stay> {
  spec bounds = Rect.sized(sheet_width, sheet_height)
  claim are_apart(result)
  claim every stay in result {
    build.frames.has(stay.frame)
      and can_stay(stay.sprite, stay.frame, released, bounds)
      and is_boxed(stay, bounds)
  }

  claim if sprites.all_distinct(sprite => sprite.name) {
    every frame in build.frames {
      every sprite in sprites {
        if can_stay(sprite, frame, released, bounds) {
          any stay in result { stay.sprite == sprite and stay.frame == frame }
        }
      }
    }
  }

  build.frames.filter_map(frame => {
    sprite = try sprites.first_where(sprite => sprite.name == frame.name)
    if released.has(sprite.name) or not frame.has_size_of(sprite) { return none }
    if frame.rotated and not sprite.may_rotate { return none }
    Stay { sprite, frame, box: try frame.box_within(sheet_width, sheet_height) }
  })
}

// No free rectangle is chosen, so the spot's space is just its box.
fn Stay.on(self, sheet: Size) -> Placement {
  Placement {
    sprite: @sprite,
    spot: Spot { sheet, space: @box, box: @box, is_rotated: @frame.rotated },
  }
}

fn Keeping.add_sheet(edit self, stays: [Stay], opener: Size) {
  proved require opener < stays.size and not @atlas.has_room(stays[opener].sprite)
  proved require are_apart(stays) and every stay in stays {
    is_boxed(stay, @atlas.bounds) and stay.frame.sheet == stays[opener].frame.sheet
  }

  spec new_sheet = old @atlas.free.size
  claim @atlas.free.size == new_sheet + 1
    and @atlas.bounds == old @atlas.bounds
    and @given_up == old @given_up
  claim is_permutation(sprites_in(self), sprites_in(old self))
  claim every placed: Placement {
    @atlas.placements.has(placed)
      == ((old @atlas.placements).has(placed) or any stay in stays { placed == stay.on(new_sheet) })
  }

  sheet = @atlas.sheet_count()
  @place(stays[opener].on(sheet))
  for at, stay in stays {
    invariant every placed: Placement {
      @atlas.placements.has(placed)
        == ((old @atlas.placements).has(placed)
          or placed == stays[opener].on(sheet)
          or any done in stays[..at] { placed == done.on(sheet) })
    }

    invariant every later in at..stays.size {
      later == opener or is_clear(@atlas.placements, sheet, stays[later].box)
    }

    if at != opener { @place(stay.on(sheet)) }
  }
}

fn Keeping.place(edit self, placed: Placement) {
  proved require is_on_offer(@atlas, placed.sprite, placed.spot)
  claim @atlas.placements == old @atlas.placements + [placed]
  claim @atlas.free.size == max(old @atlas.free.size, placed.spot.sheet + 1)
  claim @atlas.bounds == old @atlas.bounds and @given_up == old @given_up
  claim is_permutation(sprites_in(self), sprites_in(old self))

  _ = @others.remove(@others.find(placed.sprite) else panic("a sprite has only one old frame"))
  @atlas.place(placed.sprite, placed.spot)
}
