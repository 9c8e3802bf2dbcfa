import widgets/dialog
import widgets/toasts
import widgets/tooltips
import ./build_bar { BuildBar }
import ./comparison { Comparison }
import ./edits
import ./field_undo
import ./inputs { Inputs }
import ./inspector { Inspector }
import ./keys { KeyHelp }
import ./playhead
import ./samples
import ./stage { Stage }
import ./timeline { Timeline }
import ./top_bar { TopBar }
import ./verdict { Verdict }
import ./waste_report { WasteReport }
import ./workbench

// An example never replaces someone's own work without their agreeing.
claim before edits.open_sample(_) {
  dialog.confirm returned true or samples.is_own_work returned false
}

view Page() {
  <div
    class="app dark"
    on.keydown={keys.press(event)}
    on.input={field_undo.note_edit(event)}
    on.change={field_undo.drop_stale_edits()}
    on.focusout={field_undo.drop_stale_edits()}
  >
    <TopBar/>
    <main>
      if workbench.warns_of_damage {
        <div class="alert warning damage" role="alert">
          <p>"Your saved project couldn't be read. Your next change will be saved in its place."</p>
          <button class="small" on.click={workbench.dismiss_damage()}>"Dismiss"</button>
        </div>
      }
      <div class="desk">
        <Verdict/>
        <BuildBar/>
        <Inputs/>
        <div class="middle"><Stage/><Timeline/></div>
        <Inspector/>
      </div>
      if playhead.step_count > 0 {
        <div class="reports">
          <Comparison/>
          <div class="stack"><WasteReport/><KeyHelp/></div>
        </div>
      }
    </main>
    <dialog.ConfirmDialog/>
    <toasts.ToastList/>
    <tooltips.Tooltips/>
  </div>
}
