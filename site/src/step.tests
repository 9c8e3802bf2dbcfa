import ./helpers { plan_of }
import ./samples { Sample }

test "each step ends with just the free rectangles that the next one begins with" {
  plan = plan_of(each(Sample.all).project())
  for index, placed in plan.pack().placements {
    step = Step(plan, index, placed)
    expect step.chosen == step.spots[0]
    for sheet, free in plan.pack_before(index + 1).free {
      remaining = step.spaces(:discard, sheet).filter(group => group.role != :discarded)
      expect remaining.flat_map(group => group.rects) == free
    }
  }
}
