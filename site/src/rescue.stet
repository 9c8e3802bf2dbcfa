// Looks for one placement that would save a sheet, working back from the last spill.
import widgets/toasts
import ./atlas { Spot }
import ./edits
import ./playhead
import ./step { Step }
import ./workbench

// This is the step that's being tried.
pub var progress = 0
pub var found_nothing = false

pub action search(spill_step: Size) {
  skip if running

  for index in reverse 0..spill_step {
    @progress = index
    await workbench.rest()
    step = Step(workbench.plan, index, workbench.atlas.placements[index])
    for spot in step.spots.filter(spot => not step.is_taken(spot)) {
      if step.sheets_with(workbench.plan, spot) < workbench.atlas.sheet_count() {
        return make_move(step, spot)
      }

      await workbench.rest()
    }
  }

  @found_nothing = true
}

fn make_move(step: Step, spot: Spot) {
  playhead.go_to(step.index)
  edits.take_spot(spot)
  playhead.go_to_end()
  toasts.show("Moving {step.sprite.name} at step {step.index + 1} did it.", kind: :success)
}

// A search, and its answer, are about just one plan.
task forget_search {
  restart on workbench.plan

  search.stop()
  @found_nothing = false
}
