import ./drawn_plans { Shape, drawn_plan, sheet_height, sheet_width }
import ./helpers { plan_of, rect_at, yard }
import ./pixel_model { Pixels, painted, ways_to_lie }
import ./project { Project }
import ./scoring { Rule }
import ./step { Step }

fn last_spill(list: Str) -> Spill {
  plan = plan_of(Project { ..yard, list })
  step = spill_steps(plan.pack()).last() else panic("the list should spill")
  explain(plan.pack_before(step), plan.placeable()[step])
}

test "a spill has its culprit, its empty area and its nearest miss" {
  spill = last_spill(yard.list)
  expect (spill.step, spill.sprite.name, spill.culprit) == (2, "bridge", 1)
  expect spill.empty_area == 100 * 80 - 60 * 30 - 38 * 40
  expect spill.nearest == NearMiss {
    sheet: 0,
    space: rect_at(0, 40, 100, 40),
    is_rotated: false,
    too_narrow: 0,
    too_short: 4,
  }
}

test "the culprit needn't be the step just before the spill" {
  expect last_spill("a 10x10\nb 90x50\nc 5x5\nd 5x5\ne 60x60").culprit == 1
}

test "the nearest miss may be a rotated one, if that's permitted" {
  expect last_spill("a 70x80\nb 78x33 rotate").nearest
    is some(NearMiss { is_rotated: true, too_narrow: 3, too_short: 0, .. })
  expect last_spill("a 70x80\nb 78x33").nearest
    is some(NearMiss { is_rotated: false, too_narrow: 48, .. })
}

test "full sheets have no nearest miss" {
  expect last_spill("a 100x80 x3")
    is Spill { step: 2, culprit: 1, empty_area: 0, nearest: none, .. }
}

test "going back to an earlier sheet and forward again is no spill" {
  atlas = plan_of(Project { ..yard, list: "a 90x80\nb 60x80\nc 5x5\nd 30x80\ne 15x80" }).pack()
  expect spill_steps(atlas) == [1, 4]
  expect sheets_by_area(atlas) == 2
}

fn misses_among(pixels: Pixels, sprite: Sprite) -> List<NearMiss> {
  var misses = List<NearMiss>()
  for sheet in 0..pixels.sheets {
    for space in pixels.free(sheet) {
      for (width, height, is_rotated) in ways_to_lie(sprite) {
        too_narrow = max(space.left + width, space.right) - space.right
        too_short = max(space.top + height, space.bottom) - space.bottom
        misses.push(NearMiss { sheet, space, is_rotated, too_narrow, too_short })
      }
    }
  }

  misses
}

test "just the steps that open another sheet are explained, and as the pixels have it" (
  shapes: [Shape; 12],
  rule: Rule,
) {
  plan = drawn_plan(shapes, rule)
  atlas = plan.pack()
  for index, placed in atlas.placements {
    pixels = painted(atlas.placements[..index])
    step = Step(plan, index, placed)
    expect (step.spill is not none) == (index > 0 and placed.spot.sheet == pixels.sheets)
    spill = step.spill else continue
    expect spill.empty_area == pixels.sheets * sheet_width * sheet_height - pixels.used.size

    culprit_sheet = atlas.placements[spill.culprit].spot.sheet
    expect painted(atlas.placements[..spill.culprit]).has_gap(culprit_sheet, placed.sprite)
    after = painted(atlas.placements[..spill.culprit + 1])
    for sheet in 0..pixels.sheets { expect not after.has_gap(sheet, placed.sprite) }

    misses = misses_among(pixels, placed.sprite)
    expect (spill.nearest is none) == misses.is_empty()
    nearest = spill.nearest else continue
    expect misses.has(nearest)
    expect misses.all(
      other => nearest.too_narrow + nearest.too_short <= other.too_narrow + other.too_short
    )
  }
}
