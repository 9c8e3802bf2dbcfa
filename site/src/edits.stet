// Every change that a person can make to the project, and where each leaves the playhead. Undo and
// Redo are in workbench.stet, with the history.
import extra/sortable { Move }
import ./atlas { Spot }
import ./build { Build }
import ./ordering { Order }
import ./plan { Pin }
import ./playhead
import ./project { LastBuild, Project }
import ./rect { Side }
import ./samples { Sample }
import ./scoring { Rule }
import ./sprite { Defaults, Padding }
import ./workbench

// After a change to what's packed, the step on screen is no longer the same step, so this shows the
// finished result.
fn repack(next: Project, is_typing: Bool = false) {
  if next == workbench.project { return }
  workbench.save(next, is_typing: is_typing)
  playhead.go_to_end()
}

pub fn open_sample(sample: Sample) { repack(sample.project()) }

pub fn type_list(list: Str) {
  repack(Project { ..workbench.project, list }, is_typing: true)
}

pub fn append_lines(lines: Str) {
  list = workbench.project.list
  separator = if list.is_empty() or list.ends_with("\n") { "" } else { "\n" }
  repack(Project { ..workbench.project, list: "{list}{separator}{lines}" })
}

// The sheet's size and the other settings stay.
pub fn clear_list() {
  project = workbench.project
  order = if project.order == :by_hand { Order.listed } else { project.order }
  repack(Project { ..project, list: "", order, hand_order: [], pins: Map() })
}

pub fn set_sheet_width(sheet_width: Side) { repack(Project { ..workbench.project, sheet_width }) }

pub fn set_sheet_height(sheet_height: Side) {
  repack(Project { ..workbench.project, sheet_height })
}

pub fn set_padding(padding: Padding) {
  set_defaults(Defaults { ..workbench.project.defaults, padding })
}

pub fn set_rotation(may_rotate: Bool) {
  set_defaults(Defaults { ..workbench.project.defaults, may_rotate })
}

fn set_defaults(defaults: Defaults) { repack(Project { ..workbench.project, defaults }) }

// Trimming changes no step, so the playhead stays where it is.
pub fn set_trimming(trims_last_sheet: Bool) {
  workbench.save(Project { ..workbench.project, trims_last_sheet })
}

pub fn set_strategy(order: Order, rule: Rule) {
  repack(workbench.project.with_strategy(order, rule))
}

// Kept sprites have a place in the order too, for when they're no longer kept.
pub fn move_sprite(move: Move<Text>) {
  project = workbench.project
  sprites = project.order.arrange(workbench.reading.sprites, project.hand_order)
  var hand_order = sprites.map(sprite => sprite.name)
  move.apply(edit hand_order, name => name)

  // The steps before the move are just as they were, so their pins stay.
  first_changed = workbench.plan.kept_steps() + min(move.from.index, move.to.index)
  pins = workbench.plan.pins_before(first_changed)
  repack(Project { ..project, order: :by_hand, hand_order, pins })
}

pub fn take_spot(spot: Spot) {
  step = playhead.current else return
  set_pins(step.plan_with(workbench.plan, spot).pins)
  playhead.go_to(step.index, phase: :place)
}

pub fn unpin_from(index: Size) {
  set_pins(workbench.plan.pins_before(index))
  playhead.go_to(index)
}

pub fn forget_lapsed_pins() {
  followed = workbench.atlas.placements.filter(placed => workbench.plan.is_pinned(placed))
  set_pins(Map.of(followed, placed => (placed.sprite.name, Pin.at(placed.spot))))
}

fn set_pins(pins: Map<Text, Pin>) { workbench.save(Project { ..workbench.project, pins }) }

pub fn set_last_build(build: Build) { repack(workbench.project.starting_from(build)) }

pub fn forget_last_build() { repack(workbench.project.with_last_build(none)) }

pub fn set_keeping(keeps_coordinates: Bool) {
  last = workbench.project.last_build else return
  repack(workbench.project.with_last_build(LastBuild { ..last, keeps_coordinates }))
}

pub fn release(name: Text) { repack(workbench.project.releasing(name)) }
