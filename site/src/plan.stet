// Packs a whole list. An earlier step is seen by packing only the sprites before it, so rewinding
// needs no history.
import json { Json }
import ./atlas { Atlas, Placement, Spot, is_candidate }
import ./rect { Coordinate }
import ./scoring { Rule }
import ./sprite { Sprite }

part proofs/plan

// A spot that someone chose by hand. It's followed only if it's on offer when its sprite's turn
// comes.
pub data Pin { sheet: Size, left: Coordinate, top: Coordinate, is_rotated: Bool }
pub Pin is Json

// The packing goes on from `kept`, which has the steps that are kept from the last build, if any.
// The other `sprites` are in the order to place them, and `pins` are keyed by their names.
pub data Plan { kept: Atlas, sprites: List<Sprite>, rule: Rule, pins: Map<Text, Pin> = Map() }

pub fn Pin.at(spot: Spot) -> Pin {
  Pin { sheet: spot.sheet, left: spot.box.left, top: spot.box.top, is_rotated: spot.is_rotated }
}

pub fn Plan.kept_steps(self) -> Size { @kept.placements.size }

pub fn Plan.pack(self) -> Atlas {
  // Every sprite that fits a sheet is placed exactly once, in order, and nothing else is.
  claim result.placements.map(placed => placed.sprite)
    == @kept.placements.map(placed => placed.sprite)
      + @sprites.filter(sprite => sprite.fits(@kept.bounds))
  claim result.placements[..@kept.placements.size] == @kept.placements
  claim result.bounds == @kept.bounds
  claim packed(self, @placeable()) == some(result)

  var atlas = copy @kept
  sprites = @placeable()
  for step in @kept_steps()..sprites.size {
    invariant packed(self, sprites[..step]) == some(atlas)

    sprite = sprites[step]
    atlas.place(sprite, choose(atlas.spots(sprite), @rule, @pins.get(sprite.name)))
  }

  atlas
}

fn choose(spots: [Spot], rule: Rule, pin: Pin?) -> Spot {
  proved require not spots.is_empty()
  claim spots.has(result)
  claim if spots.any(spot => Pin.at(spot) == pin) {
    Pin.at(result) == pin
  } else {
    every spot in spots { rule.rank(result) <= rule.rank(spot) }
  }

  if spots.first_where(spot => Pin.at(spot) == pin) is some(pinned) { return pinned }
  spots.min_by(spot => rule.rank(spot)) else panic("there is at least one spot")
}

// The sprites that get a step each.
pub fn Plan.placeable(self) -> List<Sprite> {
  @kept.placements.map(placed => placed.sprite)
    + @sprites.filter(sprite => sprite.fits(@kept.bounds))
}

// Every sprite in the plan, whether it's kept, packed or too large.
pub spec fn all_sprites(plan: Plan) -> [Sprite] {
  plan.kept.placements.map(placed => placed.sprite) + plan.sprites
}

pub fn Plan.too_large(self) -> List<Sprite> {
  // No sprite goes missing without being named.
  claim is_permutation(@placeable() + result, all_sprites(self))

  @sprites.filter(sprite => not sprite.fits(@kept.bounds))
}

// The atlas as it was when this step began. Steps count from 0.
pub fn Plan.pack_before(self, step: Size) -> Atlas {
  claim step <= @placeable().size
    and if step < @kept_steps() {
      result == @kept.before(step)
    } else {
      packed(self, @placeable()[..step]) == some(result)
    }

  sprites = @placeable()[..step]
  if step < @kept_steps() { return @kept.before(step) }
  earlier = Plan { ..self, sprites: sprites[@kept_steps()..] }

  // The shorter plan leaves none of these out.
  proof filter_all(earlier.sprites, sprite => sprite.fits(@kept.bounds))

  // It has the same rule and pins for them.
  proof packs_alike(self, earlier, sprites)
  earlier.pack()
}

// Rewinds to a step, and takes another spot there. Later pins are dropped, since they were chosen
// on sheets that will now look different.
pub fn Plan.with_pin(self, step: Size, spot: Spot) -> Plan {
  claim step < @placeable().size and identical(result, Plan { ..self, pins: result.pins })
  claim every name: Text {
    result.pins.get(name)
      == if name == @placeable()[step].name {
        some(Pin.at(spot))
      } else if @placeable()[..step].any(sprite => sprite.name == name) {
        @pins.get(name)
      } else {
        none
      }
  }

  var pins = @pins_before(step)
  pins[@placeable()[step].name] = Pin.at(spot)
  Plan { ..self, pins }
}

pub fn Plan.pins_before(self, step: Size) -> Map<Text, Pin> {
  claim every name: Text {
    result.get(name)
      == if @placeable()[..step].any(sprite => sprite.name == name) {
        @pins.get(name)
      } else {
        none
      }
  }

  var pins = Map<Text, Pin>()
  for sprite in @placeable()[..step] {
    if @pins.get(sprite.name) is some(pin) { pins[sprite.name] = pin }
  }

  pins
}

// A sprite that was pinned can come to be kept, as when its size is changed back.
pub fn Plan.is_pinned(self, placed: Placement) -> Bool {
  @pins.get(placed.sprite.name) == Pin.at(placed.spot) and not @kept.placements.has(placed)
}

pub fn Plan.pinned_steps(self, atlas: Atlas) -> List<Size> {
  var steps = List<Size>()
  for step, placed in atlas.placements {
    if @is_pinned(placed) { steps.push(step) }
  }

  steps
}

// Of all the spots that there are, a step takes the pinned one, or else one of the best.
pub spec fn is_choice(before: Atlas, sprite: Sprite, rule: Rule, pin: Pin?, chosen: Spot) -> Bool {
  is_candidate(before, sprite, chosen)
    and (Pin.at(chosen) == pin or every other: Spot {
      if is_candidate(before, sprite, other) {
        Pin.at(other) != pin and rule.rank(chosen) <= rule.rank(other)
      }
    })
}

// What a rewind shows is just the start of what's exported, and the step that follows it is a kept
// one, or takes the pinned spot or the best one.
pub proof fn rewinds_to_a_prefix(plan: Plan, step: Size) {
  claim if plan.pack() returns whole
      and step <= whole.placements.size
      and plan.pack_before(step) returns before {
    before.placements == whole.placements[..step]
      and before.bounds == whole.bounds
      and if whole.placements.get(step) is some(next) and step >= plan.kept.placements.size {
        is_choice(before, next.sprite, plan.rule, plan.pins.get(next.sprite.name), next.spot)
      }
  }

  if plan.placeable() returns sprites and plan.kept_steps() <= step < sprites.size {
    later_steps_only_add(plan, sprites, step + 1)
  }
}

// Using a spot leaves the earlier steps and their sheets as they were, and puts the sprite there.
pub proof fn a_move_is_followed(plan: Plan, step: Size, spot: Spot) {
  require all_sprites(plan).all_distinct(sprite => sprite.name)
  require step >= plan.kept.placements.size
  claim if plan.pack_before(step) returns before
      and plan.with_pin(step, spot) returns moved
      and moved.pack() returns whole {
    step < whole.placements.size
      and before.placements == whole.placements[..step]
      and before.sheet_count() <= whole.sheet_count()
      and if is_candidate(before, whole.placements[step].sprite, spot) {
        Spot { ..whole.placements[step].spot, space: spot.space } == spot
      }
  }

  if plan.placeable() returns sprites and plan.with_pin(step, spot) returns moved {
    prove sprites.all_distinct(sprite => sprite.name)
    packs_alike(plan, moved, sprites[..step])
    later_steps_only_add(moved, sprites, step)
    later_steps_only_add(moved, sprites, step + 1)
  }
}
