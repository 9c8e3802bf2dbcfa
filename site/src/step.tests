import ./drawn_builds { Entry, drawn_kept }
import ./drawn_plans { Shape, drawn_plan, drawn_plan_after }
import ./helpers { plan_of }
import ./pixel_model { model_rank, painted }
import ./samples { Sample }
import ./scoring { Rule }

test "each step ends with just the free rectangles that the next one begins with" {
  plan = plan_of(each(Sample.all).project())
  for index, placed in plan.pack().placements {
    step = Step(plan, index, placed)
    expect step.chosen == step.spots[0]
    for sheet, free in plan.pack_before(index + 1).free {
      remaining = step.spaces(:discard, sheet).filter(group => group.role != :discarded)
      expect remaining.flat_map(group => group.rects) == free
    }
  }
}

fn shown_as_free(step: Step, phase: Phase, sheet: Size) -> Set<Rect> {
  groups = step.spaces(phase, sheet).filter(group => group.role != :discarded)
  Set.of(groups.flat_map(group => group.rects))
}

test "a rewind shows the spots and the free rectangles that the pixels have" (
  shapes: [Shape; 12],
  rule: Rule,
) {
  plan = drawn_plan(shapes, rule)
  atlas = plan.pack()
  for index, placed in atlas.placements {
    step = Step(plan, index, placed)
    (before, after) = (painted(atlas.placements[..index]), painted(atlas.placements[..index + 1]))
    spots = before.spots(placed.sprite)
    expect Set.of(step.spots) == Set.of(spots)
    expect step.spots.map(spot => model_rank(rule, spot))
      == spots.map(spot => model_rank(rule, spot)).sorted()
    for sheet in 0..after.sheets {
      free = Set.of(before.free(sheet))
      expect shown_as_free(step, :score, sheet) == free
      expect shown_as_free(step, :place, sheet) == free
      expect shown_as_free(step, :discard, sheet) == Set.of(after.free(sheet))
    }
  }
}

test "a kept step rewinds like any other, but has no spots and follows no pin" (
  entries: [Entry; 16],
  shapes: [Shape; 5],
  rule: Rule,
) {
  kept = drawn_kept(entries)
  var plan = drawn_plan_after(kept, shapes, rule)
  for at, placed in kept.placements {
    pin = Pin.at(placed.spot)
    plan.pins[placed.sprite.name] = if at % 2 == 0 { pin } else { Pin { ..pin, left: 0, top: 0 } }
  }

  atlas = plan.pack()
  expect atlas.placements[..kept.placements.size] == kept.placements
  for index, placed in atlas.placements {
    step = Step(plan, index, placed)
    (before, after) = (painted(atlas.placements[..index]), painted(atlas.placements[..index + 1]))
    expect step.before.placements == atlas.placements[..index]
    expect step.is_kept == (index < kept.placements.size) and not (step.is_kept and step.is_pinned)
    expect Set.of(step.spots) == Set.of(if step.is_kept { [] } else { before.spots(placed.sprite) })
    expect (step.spill is not none) == (index > 0 and after.sheets > before.sheets)
    for sheet in 0..after.sheets {
      expect shown_as_free(step, :score, sheet) == Set.of(before.free(sheet))
      expect shown_as_free(step, :discard, sheet) == Set.of(after.free(sheet))
      if step.spill is not none and sheet < before.sheets {
        expect not before.has_gap(sheet, placed.sprite)
      }
    }
  }
}
