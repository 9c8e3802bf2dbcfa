// The changes that a person can make to the project, and where each leaves the playhead.
import ./playhead
import ./project { Project }
import ./workbench

// After a change to what's packed, the step on screen is no longer the same step, so this shows the
// finished result.
pub fn repack(next: Project, is_typing: Bool = false) {
  if next == workbench.project { return }
  workbench.save(next, is_typing: is_typing)
  playhead.go_to_end()
}

pub fn type_list(list: Str) {
  repack(Project { ..workbench.project, list }, is_typing: true)
}
