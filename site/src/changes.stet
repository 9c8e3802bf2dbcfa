// How a packing differs from the last build. Sprites are matched by name.
import ./atlas { Atlas, Placement }
import ./build { Build, OldFrame }

pub table Change | label: Str {
  new            | "New"
  removed        | "Removed"
  resized        | "Resized"
  moved          | "Moved"
  unchanged      | "Unchanged"
}

pub data Difference { key name: Text, change: Change }

// These are the changes that need room of their own, and so may be why a packing spills.
pub fn Change.is_new_or_resized(self) -> Bool { self is :new | :resized }

// There's one for each step, at that step's index. The removed names follow, in the build's order.
pub fn compare(build: Build, atlas: Atlas) -> List<Difference> {
  packed = atlas.placements.map(placed => Difference {
    name: placed.sprite.name,
    change: change_of(placed, build.frames.first_where(frame => frame.name == placed.sprite.name)),
  })

  removed = build.frames.filter(frame => {
    not atlas.placements.any(placed => placed.sprite.name == frame.name)
  })

  packed + removed.map(frame => Difference { name: frame.name, change: :removed })
}

fn change_of(placed: Placement, old_frame: OldFrame?) -> Change {
  frame = old_frame else return :new
  Placement { sprite, spot } = placed
  if not frame.has_size_of(sprite) { return :resized }
  is_in_place = frame.sheet - 1 == spot.sheet
    and frame.x == spot.box.left + sprite.padding
    and frame.y == spot.box.top + sprite.padding
    and frame.rotated == spot.is_rotated
  if is_in_place { :unchanged } else { :moved }
}

pub fn names_with(differences: [Difference], change: Change) -> List<Text> {
  differences.filter(one => one.change == change).map(one => one.name)
}
