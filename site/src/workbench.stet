// The project that's open, its history, and the packing that follows from it.
import storage
import extra/undo { History }
import ./changes { Difference, compare }
import ./project { Project }
import ./samples { Sample }

var history = History<Project>.new(max_steps: 200)
var was_typing = false
var is_damage_dismissed = false

// Undo would erase what another tab has saved, so that clears the history.
live saved = storage.slot("project", Sample.new_icon.project(), on.outside_change: forget_history())

pub live project = @saved.value
pub live reading = @project.reading()
pub live plan = @project.plan(@reading.sprites)
pub live atlas = @plan.pack()
pub live too_large = @plan.too_large()
pub live trims = @project.trims_last_sheet

pub live differences: List<Difference>? =
  @project.last_build.map(last => compare(last.build, @atlas))

pub live can_undo = @history.can_undo()
pub live can_redo = @history.can_redo()
pub live warns_of_damage = @saved.is_unreadable and not @is_damage_dismissed

// Only edits.stet calls this. An unbroken run of typing is undone in one go.
pub fn save(next: Project, is_typing: Bool = false) {
  if next == @project { return }
  if not (is_typing and @was_typing) { @history.record(@project) }
  @was_typing = is_typing

  // The damaged text is still there if this save fails.
  dismiss_damage()
  @saved.set(next)
}

pub fn break_typing() { @was_typing = false }

pub fn dismiss_damage() { @is_damage_dismissed = true }

// A save that's damaged later gets a notice of its own.
task renew_warning {
  restart on @saved.is_unreadable

  @is_damage_dismissed = false
}

pub fn undo() {
  var restored = copy @project
  @history.undo(edit restored)
  @was_typing = false
  @saved.set(restored)
}

pub fn redo() {
  var restored = copy @project
  @history.redo(edit restored)
  @was_typing = false
  @saved.set(restored)
}

// Work that packs the list over and over waits for this in between, so that the page still
// answers. A longer list takes longer to pack, and so gets a longer rest.
pub fn rest() { await sleep(1ms * (1 + @reading.sprites.size / 10)) }

fn forget_history() {
  @history.clear()
  @was_typing = false
}
