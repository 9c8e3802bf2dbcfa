import ./helpers { rect_at }

type Small = Int where 1 <= it <= 7
type Thin = Int where 0 <= it <= 1
data Shape { width: Small, height: Small, padding: Thin, may_rotate: Bool }

// A slow model that knows nothing of free rectangles. It has a (sheet, x, y) for each pixel in use.
type Pixels = Set<(Int, Int, Int)>

const sheet_width = 8
const sheet_height = 6

fn is_blank(pixels: Pixels, sheet: Int, left: Int, top: Int, width: Int, height: Int) -> Bool {
  for x in left..left + width {
    for y in top..top + height {
      if x >= sheet_width or y >= sheet_height or pixels.has((sheet, x, y)) { return false }
    }
  }

  true
}

fn has_gap(pixels: Pixels, sheet: Int, sprite: Sprite) -> Bool {
  (width, height) = (sprite.width + 2 * sprite.padding, sprite.height + 2 * sprite.padding)
  for x in 0..sheet_width {
    for y in 0..sheet_height {
      if is_blank(pixels, sheet, x, y, width, height) { return true }
      if sprite.may_rotate and is_blank(pixels, sheet, x, y, height, width) { return true }
    }
  }

  false
}

test "each sprite goes on the first sheet where the pixels have a gap" (
  shapes: [Shape; 12],
  rule: Rule,
) {
  var sprites = List<Sprite>()
  for at, shape in shapes {
    Shape { width, height, padding, may_rotate } = shape
    sprites.push(Sprite { name: "s{at}", width, height, padding, may_rotate })
  }

  atlas = Plan { bounds: Rect.sized(sheet_width, sheet_height), sprites, rule }.pack()
  var pixels: Pixels = Set()
  expect atlas.placements.map(placed => placed.sprite)
    == sprites.filter(sprite => has_gap(pixels, 0, sprite))
  for placed in atlas.placements {
    Spot { sheet, box, .. } = placed.spot
    for earlier in 0..sheet { expect not has_gap(pixels, earlier, placed.sprite) }
    expect is_blank(pixels, sheet, box.left, box.top, box.width(), box.height())
    for x in box.left..box.right {
      for y in box.top..box.bottom { pixels.add((sheet, x, y)) }
    }
  }
}

const three = Plan {
  bounds: Rect.sized(10, 8),
  rule: :short_side,
  sprites: [
    Sprite { name: "a", width: 6, height: 3 },
    Sprite { name: "huge", width: 11, height: 1, may_rotate: true },
    Sprite { name: "b", width: 4, height: 2 },
    Sprite { name: "c", width: 2, height: 2 },
  ],
}

test "a sprite that's too large is left out, and has no step" {
  expect three.too_large().map(sprite => sprite.name) == ["huge"]
  expect three.pack_before(2).placements == three.pack().placements[..2]
}

test "a pin overrides the score, and drops the pins after it" {
  expect three.pack().placements[1].spot.box == rect_at(6, 0, 4, 2)
  late = three.with_pin(2, three.pack().placements[2].spot)
  early = late.with_pin(1, three.pack_before(1).spots(three.sprites[2])[1])
  expect early.pins.keys() == ["b"]
  expect early.pack().placements[1].spot.box == rect_at(0, 3, 4, 2)
  expect early.with_pin(2, early.pack().placements[2].spot).pins.keys() == ["b", "c"]
}

test "a pin on top of another sprite, or on a sheet that isn't needed, is ignored" {
  var pins = Map<Text, Pin>()
  pins["b"] = Pin { sheet: each(0, 1), left: 0, top: 0, is_rotated: false }
  expect Plan { ..three, pins }.pack() == three.pack()
}
