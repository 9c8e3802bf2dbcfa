// The changes that a person can make to the project, and where each leaves the playhead.
import ./atlas { Spot }
import ./ordering { Order }
import ./plan { Pin }
import ./playhead
import ./project { Project }
import ./workbench

// After a change to what's packed, the step on screen is no longer the same step, so this shows the
// finished result.
pub fn repack(next: Project, is_typing: Bool = false) {
  if next == workbench.project { return }
  workbench.save(next, is_typing: is_typing)
  playhead.go_to_end()
}

pub fn type_list(list: Str) {
  repack(Project { ..workbench.project, list }, is_typing: true)
}

// Trimming changes no step, so the playhead stays where it is.
pub fn set_trimming(trims_last_sheet: Bool) {
  workbench.save(Project { ..workbench.project, trims_last_sheet })
}

pub fn take_spot(spot: Spot) {
  step = playhead.current else return
  set_pins(step.plan_with(workbench.plan, spot).pins)
  playhead.go_to(step.index, phase: :place)
}

pub fn unpin_from(index: Size) {
  set_pins(workbench.plan.pins_before(index))
  playhead.go_to(index)
}

pub fn forget_lapsed_pins() {
  followed = workbench.atlas.placements.filter(placed => workbench.plan.is_pinned(placed))
  set_pins(Map.of(followed, placed => (placed.sprite.name, Pin.at(placed.spot))))
}

fn set_pins(pins: Map<Text, Pin>) { workbench.save(Project { ..workbench.project, pins }) }

// The sheet's size and the other settings stay.
pub fn clear_list() {
  project = workbench.project
  order = if project.order == :by_hand { Order.listed } else { project.order }
  repack(Project { ..project, list: "", order, hand_order: [], pins: Map() })
}
