// The spots that a step scored, each with the number of sheets that taking it would end in.
import fields
import extra/data_table { Column, actions_column, column }
import ./atlas { Spot }
import ./edits
import ./playhead
import ./step { Step }
import ./wording { rect_size, sheets }
import ./workbench

data SpotRow { rank: Int, space: Text, score: Int, tie_break: Int, ends_with: Int? }
pub SpotRow is fields.Fields

const columns: List<Column> = [
  column("rank", "#", sortable: false, width: 48),
  column("space", "Free rectangle", sortable: false, width: 108),
  column("score", "Score", sortable: false, width: 72),
  column("ends_with", "Ends with", sortable: false, width: 78),
  actions_column("Choice", width: 62),
]

pub view SpotTable(step: Step) {
  var outcomes = List<Int>()

  live rows = List.filled_by(step.spots.size, at => SpotRow {
    rank: at + 1,
    space: rect_size(step.spots[at].space),
    score: workbench.plan.rule.score(step.spots[at]).0,
    tie_break: workbench.plan.rule.score(step.spots[at]).1,
    ends_with: @outcomes.get(at),
  })

  live table = data_table.table(@rows, row => "{row.rank}", columns, is_paged: false)

  // Each outcome takes a whole packing, so the page gets a turn between them. The first wait is
  // longer, so that none is started for a step that's only being passed through.
  task look_ahead {
    restart on step.index, workbench.plan

    @outcomes.clear()
    await sleep(150ms)
    for spot in step.spots {
      @outcomes.push(step.sheets_with(workbench.plan, spot))
      await workbench.rest()
    }
  }

  <data_table.Table table={@table} label="Spots" cards={false} class="spots">
    view row(index, row) {
      spot = step.spots.get(row.record.rank - 1) else return
      <data_table.TableRow
        table={@table}
        index={index}
        row={row}
        on.pointerenter={playhead.highlight(:spot(spot))}
        on.pointerleave={playhead.highlight(none)}
        on.focusin={playhead.highlight(:spot(spot))}
        on.focusout={playhead.highlight(none)}
      >
        view cell(record, field) {
          <SpotCell row={record} field={field} spot={spot} step={step}/>
        }
      </data_table.TableRow>
    }
  </data_table.Table>
}

view SpotCell(row: SpotRow, field: Str, spot: Spot, step: Step) {
  match field {
    "rank" => "{row.rank}"
    "space" => {
      {row.space}
      <small>
        if spot.is_rotated { " rotated" }
        if step.before.sheet_count() > 1 { " on sheet {spot.sheet + 1}" }
      </small>
    }
    "score" => {
      "{row.score.with_commas()}"
      <small>" then {row.tie_break.with_commas()}"</small>
    }
    "ends_with" => {
      count = row.ends_with else return
      now = workbench.atlas.sheet_count()
      <span class.better={count < now} class.worse={count > now}>{sheets(count)}</span>
    }
    else => if step.is_taken(spot) {
      <b>"Taken"</b>
    } else {
      <button class="small" aria-label="Use spot {row.rank}" on.click={edits.take_spot(spot)}>
        "Use"
      </button>
    }
  }
}
