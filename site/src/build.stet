// An earlier build's sheets, as its JSON export gives them. The file could have come from anywhere,
// so a Build is only made from frames that have been checked.
import json { Json }
import ./atlas { Atlas, Placement }
import ./frame { Frame, frame_of }
import ./rect { Coordinate, Rect, Side }
import ./sprite { Padding, Sprite, max_sprites }

pub type SheetNumber = Int where 1 <= it, "Sheets count from 1."

// This is an export's Frame, held to the page's limits.
pub data OldFrame {
  name: Text,
  sheet: SheetNumber,
  x: Coordinate,
  y: Coordinate,
  width: Side,
  height: Side,
  rotated: Bool,
  padding: Padding,
}

pub OldFrame is Json

// `frames` are in the file's order. A saved Build that breaks a claim can't be read.
pub type Build {
  pub readonly sheet_width: Side,
  pub readonly sheet_height: Side,
  pub readonly frames: List<OldFrame>,
}
  claim is_sound(@sheet_width, @sheet_height, @frames)

pub Build is Json

pub data Refusal { reason: Text }

// The rest of the file isn't read.
data Export { sheet_width: Side, sheet_height: Side, frames: List<OldFrame> }
Export is Json

// The frame with its padding, if that crosses no edge of a sheet of this size.
pub fn OldFrame.box_within(self, sheet_width: Side, sheet_height: Side) -> Rect? {
  (left, right) = (@x - @padding, @x + @width + @padding)
  (top, bottom) = (@y - @padding, @y + @height + @padding)
  if left < 0 or top < 0 or right > sheet_width or bottom > sheet_height { return none }
  Rect { left, top, right, bottom }
}

// Whether the sprite's unrotated size and its padding are as they were.
pub fn OldFrame.has_size_of(self, sprite: Sprite) -> Bool {
  (width, height) = if @rotated { (@height, @width) } else { (@width, @height) }
  width == sprite.width and height == sprite.height and @padding == sprite.padding
}

fn OldFrame.overlaps(self, other: OldFrame) -> Bool {
  gap = @padding + other.padding
  @sheet == other.sheet
    and @x < other.x + other.width + gap
    and other.x < @x + @width + gap
    and @y < other.y + other.height + gap
    and other.y < @y + @height + gap
}

// The checks on a file go by the same boxes, edges and overlaps as a packing does.
pub proof fn checks_agree_with_boxes(
  a: OldFrame,
  b: OldFrame,
  width: Side,
  height: Side,
  box: Rect,
) {
  claim (a.box_within(width, height) == box)
    == (Rect.sized(width, height).contains(box)
      and box.left == a.x - a.padding
      and box.width() == a.width + 2 * a.padding
      and box.top == a.y - a.padding
      and box.height() == a.height + 2 * a.padding)
  claim if a.box_within(width, height) is some(first)
      and b.box_within(width, height) is some(second) {
    a.overlaps(b) == (a.sheet == b.sheet and first.overlaps(second))
  }
}

fn follows_a_sheet(frame: OldFrame, frames: [OldFrame]) -> Bool {
  frame.sheet == 1 or frames.any(other => other.sheet == frame.sheet - 1)
}

fn is_sound(sheet_width: Side, sheet_height: Side, frames: [OldFrame]) -> Bool {
  frames.size <= 1000 and every at, frame in frames {
    frame.box_within(sheet_width, sheet_height) is not none
      and follows_a_sheet(frame, frames)
      and frames[..at].all(earlier => earlier.name != frame.name and not earlier.overlaps(frame))
  }
}

pub fn Build.new(sheet_width: Side, sheet_height: Side, frames: [OldFrame]) -> Build {
  claim succeeds == is_sound(sheet_width, sheet_height, frames)
  claim if succeeds {
    (result.sheet_width, result.sheet_height) == (sheet_width, sheet_height)
      and result.frames == frames
  }

  if frames.size > max_sprites {
    limit = max_sprites.with_commas()
    fail Refusal { reason: "It has {frames.size.with_commas()} frames, and the limit is {limit}." }
  }

  for at, frame in frames {
    invariant every done in 0..at {
      frames[done].box_within(sheet_width, sheet_height) is not none
        and follows_a_sheet(frames[done], frames)
        and every earlier in frames[..done] {
          earlier.name != frames[done].name and not earlier.overlaps(frames[done])
        }
    }

    if frame.box_within(sheet_width, sheet_height) is none {
      fail Refusal { reason: "With its padding, {frame.name} crosses an edge of the sheet." }
    }

    if not follows_a_sheet(frame, frames) {
      fail Refusal { reason: "It skips sheet {frame.sheet - 1}." }
    }

    if frames[..at].any(earlier => earlier.name == frame.name) {
      fail Refusal { reason: "It repeats the name {frame.name}." }
    }

    if frames[..at].first_where(earlier => earlier.overlaps(frame)) is some(earlier) {
      fail Refusal { reason: "With their padding, {earlier.name} and {frame.name} overlap." }
    }
  }

  Build { sheet_width, sheet_height, frames }
}

pub fn read_build(text: Str) -> Build {
  export = json.decode<Export>(text) catch error {
    fail Refusal { reason: "It isn't a JSON export within this page's limits ({error})." }
  }

  Build(export.sheet_width, export.sheet_height, export.frames)
}

pub fn Build.of(atlas: Atlas) -> Build {
  Build(atlas.bounds.width(), atlas.bounds.height(), atlas.placements.map(old_frame_of)) catch _ {
    panic("a list's packing is a sound build")
  }
}

fn old_frame_of(placed: Placement) -> OldFrame {
  Frame { name, sheet, x, y, width, height, rotated, padding } = frame_of(placed)
  OldFrame { name, sheet, x, y, width, height, rotated, padding }
}

pub fn Build.sheet_count(self) -> Int {
  claim every frame in @frames { frame.sheet <= result }

  @frames.map(frame => frame.sheet).max() else 0
}
