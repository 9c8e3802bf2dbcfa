import browser
import icons { Icon }
import extra/code_view { Code }
import widgets/dialog
import widgets/tabs
import ./exporting { frames_csv, to_json, waste_csv }
import ./wording { left_out, sheets, sprites }
import ./workbench

table Format | label: Str            | file_name: Str {
  json       | "Everything, as JSON" | "atlas.json"
  frames     | "Coordinates"         | "coordinates.csv"
  waste      | "Waste"               | "waste.csv"
}

pub view ExportDialog(on.close) {
  var format = Format.json

  live text = match @format {
    :json => to_json(
      workbench.atlas, workbench.too_large, workbench.reading.problems, workbench.differences,
      workbench.trims,
    )
    :frames => frames_csv(workbench.atlas)
    :waste => waste_csv(workbench.atlas, workbench.trims)
  }

  <dialog.Dialog class="export" aria-labelledby="export-title" on.close={on.close()}>
    <h2 id="export-title">
      "Export {sprites(workbench.atlas.placements.size)} on {sheets(workbench.atlas.sheet_count())}"
    </h2>
    <p class="muted">
      "Each frame is a sprite's own pixels, inside its padding, measured from the sheet's top left. "
      "A rotated sprite is turned 90° clockwise, and has its width and height swapped."
    </p>
    if left_out(workbench.too_large.size, workbench.reading.problems.size) is some(warning) {
      <p class="alert warning">"This export is incomplete: {warning}."</p>
    }
    <tabs.Tabs
      id="formats"
      aria-label="Format"
      items={Format.all}
      selected={@format}
      on.select={@format = value}
    >
      view label(choice) { {choice.label} }
    </tabs.Tabs>
    <tabs.Panel id="formats">
      <Code text={@text} title={@format.file_name} line_numbers={false}/>
    </tabs.Panel>
    <footer>
      <button on.click={on.close()}>"Close"</button>
      <button class="primary" on.click={Files.download(File([@text], @format.file_name))}>
        <Icon name={icons.download}/>"Download {@format.file_name}"
      </button>
    </footer>
  </dialog.Dialog>
}
