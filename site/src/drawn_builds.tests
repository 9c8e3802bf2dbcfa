// Generated last builds, whose frames lie anywhere, and the lists that have changed since.
import ./atlas { Atlas }
import ./build { Build, OldFrame }
import ./drawn_plans { Thin, sheet_height, sheet_width }
import ./keeping { keep }
import ./sprite { Sprite }

pub type Short = Int where 1 <= it <= 5
pub type Offset = Int where 0 <= it <= 4
pub type FewSheets = Int where 1 <= it <= 3

// What has become of a frame's sprite. Several cases leave it be, so that most sprites can stay.
pub type Fate =
  | same
  | still
  | also_same
  | may_rotate
  | fixed
  | swapped
  | padded
  | deleted
  | released

pub data Entry {
  sheet: FewSheets,
  left: Offset,
  top: Offset,
  width: Short,
  height: Short,
  padding: Thin,
  rotated: Bool,
  fate: Fate,
}

pub data History { build: Build, sprites: List<Sprite>, released: List<Text> }

// The old sheets are a pixel larger than today's. A frame that doesn't fit the build is left out of
// it, so its sprite is new. The list is in the reverse of the build's order.
pub fn drawn_history(entries: [Entry]) -> History {
  var history = History { build: Build(sheet_width, sheet_height, []), sprites: [], released: [] }
  for at, entry in entries {
    Entry { sheet, left, top, width, height, padding, rotated, fate } = entry
    name = "old{at}"
    frame = OldFrame {
      name,
      sheet,
      x: left + padding,
      y: top + padding,
      width,
      height,
      rotated,
      padding,
    }

    history.build = Build(
      sheet_width + 1,
      sheet_height + 1,
      history.build.frames + [frame],
    ) catch _ {
      copy history.build
    }

    (across, down) = if rotated != (fate == :swapped) { (height, width) } else { (width, height) }
    if fate == :released { history.released.push(name) }
    if fate == :deleted { continue }
    history.sprites.insert(0, Sprite {
      name,
      width: across,
      height: down,
      padding: if fate == :padded { 1 - padding } else { padding },
      may_rotate: fate == :may_rotate or (rotated and fate != :fixed),
    })
  }

  history
}

pub fn drawn_kept(entries: [Entry]) -> Atlas {
  History { build, sprites, released } = drawn_history(entries)
  keep(build, released, sheet_width, sheet_height, sprites).atlas
}
