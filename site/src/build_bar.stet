// Sets, switches and forgets the last build.
import icons { Icon }
import uploads
import ./adding_files
import ./build { Build }
import ./change_list { ChangeCounts }
import ./edits
import ./workbench

pub view BuildBar() {
  <section class="build-bar" aria-labelledby="build-title">
    <h2 id="build-title">"Last build"</h2>
    <uploads.FileButton
      class="small"
      accept=".json"
      multiple={false}
      on.files={adding_files.load_exports(value)}
    >
      <Icon name={icons.upload}/>"Load an export"
    </uploads.FileButton>
    <button
      class="small"
      disabled={workbench.atlas.placements.is_empty()}
      on.click={edits.set_last_build(Build.of(workbench.atlas))}
    >
      "Use this packing"
    </button>
    match workbench.project.last_build {
      some(last) => {
        <button
          class="small ghost"
          aria-label="Forget the last build"
          on.click={edits.forget_last_build()}
        >
          "Forget"
        </button>
        <label>
          <input
            type="checkbox"
            role="switch"
            checked={last.keeps_coordinates}
            on.change={edits.set_keeping(checked)}
          />
          "Keep coordinates"
        </label>
        <ChangeCounts/>
      }
      none => <p class="muted">"Set one to keep its coordinates and see what changed."</p>
    }
  </section>
}
