// Keeps the browser's own undo from garbling a field. Chromium holds on to a field's edits after
// the page has replaced its text, and would undo them in the new text, even from another field.
import browser
import ./workbench

// `text` is what the person's latest edit left in the field.
data Edited { field: HTMLElement, text: Text }

var edited = List<Edited>()

pub fn note_edit(edit_made: TextEvent) {
  if not edit_made.in_text_field { return }
  field = browser.event_of(edit_made.handle)?.target?.as<HTMLElement>() else return
  text = text_in(field) else return
  @edited.retain(other => other.field.is_connected and not other.field.is_same_node(field))
  @edited.push(Edited { field, text })
}

// The page replaces a field's text when the project changes, and when it turns down an entry.
pub action drop_stale_edits() {
  overlap if running

  await next_draw()
  stale = @edited.filter(it => text_in(it.field) != it.text)
  @edited.retain(it => text_in(it.field) == it.text)
  for it in stale { drop_edits(it.field) }
}

task follow_project {
  restart on workbench.project

  drop_stale_edits()
}

fn text_in(field: HTMLElement) -> Text? {
  if field.as<HTMLTextAreaElement>() is some(area) { return area.value }
  field.as<HTMLInputElement>()?.value
}

// A field loses its edits when it leaves the document. Putting the same one back, in place of
// drawing a new one, keeps its caret and how far it's scrolled.
fn drop_edits(field: HTMLElement) {
  parent = field.parent_node else return
  had_focus = field.is_same_node(document.active_element)
  _ = parent.insert_before(field, field.next_sibling)
  if had_focus { field.focus(prevent_scroll: true) }
}
