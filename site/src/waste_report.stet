// A table of where each sheet's pixels went.
import fields
import extra/data_table { Column, column }
import ./atlas { Atlas }
import ./waste { Usage, sheet_usage, total_usage }
import ./wording { percent, pixels }
import ./workbench

data WasteRow { sheet: Int, usage: Usage }
pub WasteRow is fields.Fields

const columns: List<Column> = [
  column("sheet", "Sheet"),
  column("bar", "Use", has_data: false),
  column("usage.sprite_area", "Sprite px²"),
  column("usage.padding_area", "Padding px²"),
  column("usage.empty_area", "Empty px²"),
  column("usage.wasted_area", "Wasted"),
]

fn rows_of(atlas: Atlas, trims: Bool) -> List<WasteRow> {
  List.filled_by(atlas.sheet_count(), sheet => WasteRow {
    sheet: sheet + 1,
    usage: sheet_usage(atlas, sheet, trims),
  })
}

pub view WasteReport() {
  live rows = rows_of(workbench.atlas, workbench.trims)
  live table = data_table.table(@rows, row => "{row.sheet}", columns)

  total = total_usage(workbench.atlas, workbench.trims)

  <section class="waste" aria-labelledby="waste-title">
    <h2 id="waste-title">"Wasted area: {percent(total.wasted_area, total.area())}"</h2>
    <p class="muted">
      "Of {pixels(total.area())}, "
      <span class="sprites">"sprites use {total.sprite_area.with_commas()}"</span>
      ", " <span class="padding">"padding takes {total.padding_area.with_commas()}"</span>
      ", and " <span class="gaps">"gaps leave {total.empty_area.with_commas()} empty"</span> "."
    </p>
    <data_table.Table table={@table} label="Waste by sheet">
      view cell(row, field) {
        usage = row.usage
        match field {
          "sheet" => "{row.sheet}"
          "bar" => <UsageBar usage={usage}/>
          "usage.sprite_area" => "{usage.sprite_area.with_commas()}"
          "usage.padding_area" => "{usage.padding_area.with_commas()}"
          "usage.empty_area" => "{usage.empty_area.with_commas()}"
          else => <b>{percent(usage.wasted_area, usage.area())}</b>
        }
      }
    </data_table.Table>
    if @table.page_count > 1 { <data_table.Footer table={@table}/> }
  </section>
}

view UsageBar(usage: Usage) {
  <div class="usage" aria-hidden="true">
    <div class="sprites" style.flex-grow={usage.sprite_area}></div>
    <div class="padding" style.flex-grow={usage.padding_area}></div>
    <div class="gaps" style.flex-grow={usage.empty_area}></div>
  </div>
}
