// Puts the sprites that can stay back where the last build had them, before any other is packed.
import ./atlas { Atlas, Spot }
import ./build { Build, OldFrame }
import ./rect { Rect, Side }
import ./sprite { Sprite }

// `atlas` has the sprites that are kept, and `others` the rest, as they were listed. `given_up` has
// the last build's numbers for the sheets that were given up.
pub data Keeping { atlas: Atlas, others: List<Sprite>, given_up: List<Int> = [] }

// A sprite that can stay, with its old frame and the box that goes round that.
data Stay { sprite: Sprite, frame: OldFrame, box: Rect }

pub fn keep(
  build: Build,
  released: [Text],
  sheet_width: Side,
  sheet_height: Side,
  sprites: [Sprite],
) -> Keeping {
  stays = build.frames.filter_map(frame => {
    sprite = try sprites.first_where(sprite => sprite.name == frame.name)
    if released.has(sprite.name) or not frame.has_size_of(sprite) { return none }
    if frame.rotated and not sprite.may_rotate { return none }
    Stay { sprite, frame, box: try frame.box_within(sheet_width, sheet_height) }
  })

  var keeping = Keeping { atlas: Atlas(Rect.sized(sheet_width, sheet_height)), others: sprites }
  for old_sheet in 1..=build.sheet_count() {
    on_sheet = stays.filter(stay => stay.frame.sheet == old_sheet)
    match on_sheet.find_where(stay => not keeping.atlas.has_room(stay.sprite)) {
      some(opener) => keeping.add_sheet(on_sheet, opener)
      none => keeping.given_up.push(old_sheet)
    }
  }

  keeping
}

fn Keeping.add_sheet(edit self, stays: [Stay], opener: Size) {
  sheet = @atlas.sheet_count()
  @place(stays[opener], sheet)
  for at, stay in stays {
    if at != opener { @place(stay, sheet) }
  }
}

fn Keeping.place(edit self, stay: Stay, sheet: Size) {
  Stay { sprite, frame, box } = stay
  _ = @others.remove(@others.find(sprite) else panic("a sprite has only one old frame"))
  @atlas.place(sprite, Spot { sheet, space: box, box, is_rotated: frame.rotated })
}
