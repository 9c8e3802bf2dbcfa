// Packs a whole list. An earlier step is seen by packing only the sprites before it, so rewinding
// needs no history.
import json { Json }
import ./atlas { Atlas, Placement, Spot }
import ./rect { Coordinate, Rect }
import ./scoring { Rule }
import ./sprite { Sprite }

// A spot that someone chose by hand. It's followed only if it's on offer when its sprite's turn
// comes.
pub data Pin { sheet: Size, left: Coordinate, top: Coordinate, is_rotated: Bool }
pub Pin is Json

// `sprites` are in the order to place them, and `pins` are keyed by their names.
pub data Plan { bounds: Rect, sprites: List<Sprite>, rule: Rule, pins: Map<Text, Pin> = Map() }

pub fn Pin.at(spot: Spot) -> Pin {
  Pin { sheet: spot.sheet, left: spot.box.left, top: spot.box.top, is_rotated: spot.is_rotated }
}

pub fn Plan.pack(self) -> Atlas {
  // Every sprite that fits a sheet is placed exactly once, in order, and nothing else is.
  claim result.placements.map(placed => placed.sprite)
    == @sprites.filter(sprite => sprite.fits(@bounds))
  claim result.bounds == @bounds

  var atlas = Atlas(@bounds)
  for sprite in @sprites {
    if not sprite.fits(@bounds) { continue }
    atlas.place(sprite, choose(atlas.spots(sprite), @rule, @pins.get(sprite.name)))
  }

  atlas
}

fn choose(spots: [Spot], rule: Rule, pin: Pin?) -> Spot {
  proved require not spots.is_empty()
  claim spots.has(result)
  claim if spots.any(spot => Pin.at(spot) == pin) {
    Pin.at(result) == pin
  } else {
    every spot in spots { rule.rank(result) <= rule.rank(spot) }
  }

  if spots.first_where(spot => Pin.at(spot) == pin) is some(pinned) { return pinned }
  spots.min_by(spot => rule.rank(spot)) else panic("there is at least one spot")
}

// The sprites that get a step each.
pub fn Plan.placeable(self) -> List<Sprite> { @sprites.filter(sprite => sprite.fits(@bounds)) }

pub fn Plan.too_large(self) -> List<Sprite> { @sprites.filter(sprite => not sprite.fits(@bounds)) }

// The atlas as it was when this step began. Steps count from 0.
pub fn Plan.pack_before(self, step: Size) -> Atlas {
  Plan { ..self, sprites: @placeable()[..step] }.pack()
}

// Rewinds to a step, and takes another spot there. Later pins are dropped, since they were chosen
// on sheets that will now look different.
pub fn Plan.with_pin(self, step: Size, spot: Spot) -> Plan {
  var pins = @pins_before(step)
  pins[@placeable()[step].name] = Pin.at(spot)
  Plan { ..self, pins }
}

pub fn Plan.pins_before(self, step: Size) -> Map<Text, Pin> {
  var pins = Map<Text, Pin>()
  for sprite in @placeable()[..step] {
    if @pins.get(sprite.name) is some(pin) { pins[sprite.name] = pin }
  }

  pins
}

pub fn Plan.is_pinned(self, placed: Placement) -> Bool {
  @pins.get(placed.sprite.name) == Pin.at(placed.spot)
}

pub fn Plan.pinned_steps(self, atlas: Atlas) -> List<Size> {
  var steps = List<Size>()
  for step, placed in atlas.placements {
    if @is_pinned(placed) { steps.push(step) }
  }

  steps
}
