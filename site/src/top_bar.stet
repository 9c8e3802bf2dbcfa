import icons { Icon }
import widgets/dialog
import widgets/menus
import widgets/toasts
import ./edits
import ./export_dialog { ExportDialog }
import ./icon_button { IconButton }
import ./samples { Sample, is_own_work }
import ./workbench

action offer_sample(sample: Sample) {
  skip if running

  if workbench.project == sample.project() { return }
  if is_own_work(workbench.project) {
    lost = if workbench.project.last_build is none {
      "list and settings"
    } else {
      "list, settings and last build"
    }

    is_agreed = await dialog.confirm(
      "Replace your project with this example?",
      detail: "Undo brings your {lost} back, but only until you reload or close the page.",
      accept: "Replace it",
      decline: "Keep my project",
      is_destructive: true,
    )
    if not is_agreed { return }
  }

  edits.open_sample(sample)
  toasts.show("Opened the example. Undo brings back what you had.")
}

// The question is about just one project, and another tab may change that.
task withdraw_question {
  restart on workbench.project

  offer_sample.stop()
}

pub view TopBar() {
  var is_exporting = false

  <header id="top-bar" class="top-bar">
    <Icon name={icons.layout_dashboard} class="logo"/>
    <h1>"Spill"</h1>
    <p class="muted wide-only">"Pack a texture sheet, one sprite at a time"</p>
    <div class="tools">
      <IconButton
        label="Undo"
        icon={icons.undo_2}
        disabled={not workbench.can_undo}
        on.click={workbench.undo()}
      />
      <IconButton
        label="Redo"
        icon={icons.redo_2}
        disabled={not workbench.can_redo}
        on.click={workbench.redo()}
      />
      <menus.Menu class="ghost">
        view label() { "Examples" <Icon name={icons.chevron_down}/> }
        for sample in Sample.all {
          <menus.MenuItem on.click={offer_sample(sample)}>{sample.label}</menus.MenuItem>
        }
      </menus.Menu>
      <button disabled={workbench.atlas.placements.is_empty()} on.click={@is_exporting = true}>
        <Icon name={icons.download}/>"Export"
      </button>
    </div>
  </header>
  if @is_exporting { <ExportDialog on.close={@is_exporting = false}/> }
}
