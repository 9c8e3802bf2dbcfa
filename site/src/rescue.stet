// Runs the search for a move that saves a sheet, and gives the page a turn after each try.
import widgets/toasts
import ./atlas { Spot }
import ./edits
import ./move_search { Search }
import ./playhead
import ./workbench

// This is the step that's being tried.
pub var progress = 0
pub var found_nothing = false

pub action search() {
  skip if running

  var moves = Search(workbench.plan)
  loop {
    match moves.advance() {
      :found(spot) => return make_move(moves.index, spot)
      :nothing => break
      :unfinished => @progress = moves.index
    }

    await workbench.rest()
  }

  @found_nothing = true
}

fn make_move(index: Size, spot: Spot) {
  playhead.go_to(index)
  edits.take_spot(spot)
  playhead.go_to_end()
  name = workbench.atlas.placements[index].sprite.name
  toasts.show("Moving {name} at step {index + 1} did it.", kind: :success)
}

// A search, and its answer, are about just one plan.
task forget_search {
  restart on workbench.plan

  search.stop()
  @found_nothing = false
}
