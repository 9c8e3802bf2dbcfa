import ./helpers { plan_of, rect_at, yard }
import ./project { Project }

fn last_spill(list: Str) -> Spill {
  plan = plan_of(Project { ..yard, list })
  step = spill_steps(plan.pack()).last() else panic("the list should spill")
  explain(plan.pack_before(step), plan.placeable()[step])
}

test "a spill has its culprit, its empty area and its nearest miss" {
  spill = last_spill(yard.list)
  expect (spill.step, spill.sprite.name, spill.culprit) == (2, "bridge", 1)
  expect spill.empty_area == 100 * 80 - 60 * 30 - 38 * 40
  expect spill.nearest == NearMiss {
    sheet: 0,
    space: rect_at(0, 40, 100, 40),
    is_rotated: false,
    too_narrow: 0,
    too_short: 4,
  }
}

test "the culprit needn't be the step just before the spill" {
  expect last_spill("a 10x10\nb 90x50\nc 5x5\nd 5x5\ne 60x60").culprit == 1
}

test "the nearest miss may be a rotated one, if that's permitted" {
  expect last_spill("a 70x80\nb 78x33 rotate").nearest
    is some(NearMiss { is_rotated: true, too_narrow: 3, too_short: 0, .. })
  expect last_spill("a 70x80\nb 78x33").nearest
    is some(NearMiss { is_rotated: false, too_narrow: 48, .. })
}

test "full sheets have no nearest miss" {
  expect last_spill("a 100x80 x3")
    is Spill { step: 2, culprit: 1, empty_area: 0, nearest: none, .. }
}

test "going back to an earlier sheet and forward again is no spill" {
  atlas = plan_of(Project { ..yard, list: "a 90x80\nb 60x80\nc 5x5\nd 30x80\ne 15x80" }).pack()
  expect spill_steps(atlas) == [1, 4]
  expect sheets_by_area(atlas) == 2
}
