// How a packing differs from the last build. Sprites are matched by name.
import ./atlas { Atlas, Placement }
import ./build { Build, OldFrame }
import ./frame { Frame, frame_of }

pub table Change | label: Str {
  new            | "New"
  removed        | "Removed"
  resized        | "Resized"
  moved          | "Moved"
  unchanged      | "Unchanged"
}

pub data Difference { key name: Text, change: Change }

// These are the changes that need room of their own, and so may be why a packing spills.
pub fn Change.is_new_or_resized(self) -> Bool { self is :new | :resized }

spec fn was_built(build: Build, name: Str) -> Bool { build.frames.any(frame => frame.name == name) }

spec fn is_packed(atlas: Atlas, name: Str) -> Bool {
  atlas.placements.any(placed => placed.sprite.name == name)
}

// This goes by just the two exports.
spec fn change_between(then: OldFrame, now: Frame) -> Change {
  (across, down) = if then.rotated == now.rotated {
    (now.width, now.height)
  } else {
    (now.height, now.width)
  }

  if then.width != across or then.height != down or then.padding != now.padding {
    :resized
  } else if then.sheet != now.sheet
      or then.x != now.x
      or then.y != now.y
      or then.rotated != now.rotated {
    :moved
  } else {
    :unchanged
  }
}

// There's one for each step, at that step's index. The removed names follow, in the build's order.
pub fn compare(build: Build, atlas: Atlas) -> List<Difference> {
  // Each name is counted once, and no other is counted.
  claim if atlas.placements.all_distinct(placed => placed.sprite.name) {
    every name: Text {
      result.count(one => one.name == name)
        == if was_built(build, name) or is_packed(atlas, name) { 1 } else { 0 }
    }
  }

  claim result.size >= atlas.placements.size
  claim every step, placed in atlas.placements {
    result[step].name == placed.sprite.name
      and (result[step].change == :new) == not was_built(build, placed.sprite.name)
      and every frame in build.frames {
        if frame.name == placed.sprite.name {
          result[step].change == change_between(frame, frame_of(placed))
        }
      }
  }

  claim result[atlas.placements.size..]
    == build.frames
      .filter(frame => not is_packed(atlas, frame.name))
      .map(frame => Difference { name: frame.name, change: :removed })

  packed = atlas.placements.map(placed => Difference {
    name: placed.sprite.name,
    change: change_of(placed, build.frames.first_where(frame => frame.name == placed.sprite.name)),
  })

  removed = build.frames.filter(frame => {
    not atlas.placements.any(placed => placed.sprite.name == frame.name)
  })

  packed + removed.map(frame => Difference { name: frame.name, change: :removed })
}

fn change_of(placed: Placement, old_frame: OldFrame?) -> Change {
  frame = old_frame else return :new
  Placement { sprite, spot } = placed
  if not frame.has_size_of(sprite) { return :resized }
  is_in_place = frame.sheet - 1 == spot.sheet
    and frame.x == spot.box.left + sprite.padding
    and frame.y == spot.box.top + sprite.padding
    and frame.rotated == spot.is_rotated
  if is_in_place { :unchanged } else { :moved }
}

pub fn names_with(differences: [Difference], change: Change) -> List<Text> {
  claim every name: Text {
    result.count_of(name) == differences.count(one => one.name == name and one.change == change)
  }

  differences.filter(one => one.change == change).map(one => one.name)
}
