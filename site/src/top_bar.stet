import icons { Icon }
import widgets/menus
import widgets/toasts
import ./edits
import ./export_dialog { ExportDialog }
import ./icon_button { IconButton }
import ./samples { Sample }
import ./workbench

fn open_sample(sample: Sample) {
  if workbench.project == sample.project() { return }
  edits.repack(sample.project())
  toasts.show("Opened the example. Undo brings back what you had.")
}

pub view TopBar() {
  var is_exporting = false

  <header id="top-bar" class="top-bar">
    <Icon name={icons.layout_dashboard} class="logo"/>
    <h1>"Spill"</h1>
    <p class="muted wide-only">"Pack a texture sheet, one sprite at a time"</p>
    <div class="tools">
      <IconButton
        label="Undo"
        icon={icons.undo_2}
        disabled={not workbench.can_undo}
        on.click={workbench.undo()}
      />
      <IconButton
        label="Redo"
        icon={icons.redo_2}
        disabled={not workbench.can_redo}
        on.click={workbench.redo()}
      />
      <menus.Menu class="ghost">
        view label() { "Examples" <Icon name={icons.chevron_down}/> }
        for sample in Sample.all {
          <menus.MenuItem on.click={open_sample(sample)}>{sample.label}</menus.MenuItem>
        }
      </menus.Menu>
      <button disabled={workbench.atlas.placements.is_empty()} on.click={@is_exporting = true}>
        <Icon name={icons.download}/>"Export"
      </button>
    </div>
  </header>
  if @is_exporting { <ExportDialog on.close={@is_exporting = false}/> }
}
