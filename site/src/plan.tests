import ./drawn_plans { Shape, drawn_plan }
import ./helpers { rect_at }
import ./pixel_model { model_rank, painted }
import ./rect { Rect }

test "each sprite that isn't pinned goes on the first sheet where the pixels have a gap" (
  shapes: [Shape; 12],
  rule: Rule,
) {
  pinned = drawn_plan(shapes, rule)
  plan = if each(false, true) { pinned } else { Plan { ..pinned, pins: Map() } }
  atlas = plan.pack()
  expect atlas.placements.map(placed => placed.sprite)
    == plan.sprites.filter(sprite => painted([]).has_gap(0, sprite))
  for step, placed in atlas.placements {
    Spot { sheet, box, .. } = placed.spot
    pixels = painted(atlas.placements[..step])
    expect pixels.is_blank(sheet, box.left, box.top, box.width(), box.height())

    // A pin may pass over a gap, but not to open a sheet.
    if plan.is_pinned(placed) and sheet < pixels.sheets { continue }
    for earlier in 0..sheet { expect not pixels.has_gap(earlier, placed.sprite) }
  }
}

test "of the spots that the pixels offer, each step takes the pinned one or else the best" (
  shapes: [Shape; 12],
  rule: Rule,
) {
  plan = drawn_plan(shapes, rule)
  atlas = plan.pack()
  var followed = List<Size>()
  for step, placed in atlas.placements {
    spots = painted(atlas.placements[..step]).spots(placed.sprite)
    pinned = spots.filter(spot => {
      Spot { sheet, box, is_rotated, .. } = spot
      plan.pins.get(placed.sprite.name) == Pin { sheet, left: box.left, top: box.top, is_rotated }
    })

    if pinned.is_empty() {
      expect spots.has(placed.spot)
      expect spots.all(other => model_rank(rule, placed.spot) <= model_rank(rule, other))
    } else {
      expect pinned.has(placed.spot)
      followed.push(step)
    }
  }

  expect plan.pinned_steps(atlas) == followed
}

const three = Plan {
  kept: Atlas(Rect.sized(10, 8)),
  rule: :short_side,
  sprites: [
    Sprite { name: "a", width: 6, height: 3 },
    Sprite { name: "huge", width: 11, height: 1, may_rotate: true },
    Sprite { name: "b", width: 4, height: 2 },
    Sprite { name: "c", width: 2, height: 2 },
  ],
}

test "a sprite that's too large is left out, and has no step" {
  expect three.too_large().map(sprite => sprite.name) == ["huge"]
  expect three.pack_before(2).placements == three.pack().placements[..2]
}

test "a pin overrides the score, and drops the pins after it" {
  expect three.pack().placements[1].spot.box == rect_at(6, 0, 4, 2)
  late = three.with_pin(2, three.pack().placements[2].spot)
  early = late.with_pin(1, three.pack_before(1).spots(three.sprites[2])[1])
  expect early.pins.keys() == ["b"]
  expect early.pack().placements[1].spot.box == rect_at(0, 3, 4, 2)
  expect early.with_pin(2, early.pack().placements[2].spot).pins.keys() == ["b", "c"]
}

test "a pin on top of another sprite, or on a sheet that isn't needed, is ignored" {
  var pins = Map<Text, Pin>()
  pins["b"] = Pin { sheet: each(0, 1), left: 0, top: 0, is_rotated: false }
  expect Plan { ..three, pins }.pack() == three.pack()
}
