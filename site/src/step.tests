import ./drawn_plans { Shape, drawn_plan }
import ./helpers { plan_of }
import ./pixel_model { model_rank, painted }
import ./samples { Sample }
import ./scoring { Rule }

test "each step ends with just the free rectangles that the next one begins with" {
  plan = plan_of(each(Sample.all).project())
  for index, placed in plan.pack().placements {
    step = Step(plan, index, placed)
    expect step.chosen == step.spots[0]
    for sheet, free in plan.pack_before(index + 1).free {
      remaining = step.spaces(:discard, sheet).filter(group => group.role != :discarded)
      expect remaining.flat_map(group => group.rects) == free
    }
  }
}

fn shown_as_free(step: Step, phase: Phase, sheet: Size) -> Set<Rect> {
  groups = step.spaces(phase, sheet).filter(group => group.role != :discarded)
  Set.of(groups.flat_map(group => group.rects))
}

test "a rewind shows the spots and the free rectangles that the pixels have" (
  shapes: [Shape; 12],
  rule: Rule,
) {
  plan = drawn_plan(shapes, rule)
  atlas = plan.pack()
  for index, placed in atlas.placements {
    step = Step(plan, index, placed)
    (before, after) = (painted(atlas.placements[..index]), painted(atlas.placements[..index + 1]))
    spots = before.spots(placed.sprite)
    expect Set.of(step.spots) == Set.of(spots)
    expect step.spots.map(spot => model_rank(rule, spot))
      == spots.map(spot => model_rank(rule, spot)).sorted()
    for sheet in 0..after.sheets {
      free = Set.of(before.free(sheet))
      expect shown_as_free(step, :score, sheet) == free
      expect shown_as_free(step, :place, sheet) == free
      expect shown_as_free(step, :discard, sheet) == Set.of(after.free(sheet))
    }
  }
}
