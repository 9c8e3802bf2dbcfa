// Packs the list in every order by every rule, and shows how each comes out.
import fields
import extra/data_table { Column, column }
import ./edits
import ./ordering { Order }
import ./plan { Plan }
import ./rect { Rect }
import ./scoring { Rule }
import ./sheet_drawing { Cut }
import ./trimming { extent }
import ./wording { percent, rect_size, sheets }
import ./workbench

// `last_sheet` has the boxes on it. `trimmed` is there even with the switch off, so that using the
// switch needs no packing.
data Trial { sheet_count: Size, bounds: Rect, trimmed: Rect, last_sheet: List<Rect> }

data OrderRow { order: Order }
pub OrderRow is fields.Fields

const columns: List<Column> = [column("order", "Order", sortable: false)]
  + Rule.all.map(rule => column(rule.name, rule.label, has_data: false))

fn try_out(plan: Plan) -> Trial {
  atlas = plan.pack()
  last = atlas.sheet_count() - 1
  Trial {
    sheet_count: atlas.sheet_count(),
    bounds: atlas.bounds,
    trimmed: extent(atlas, last, true),
    last_sheet: atlas.on_sheet(last).map(placed => placed.spot.box),
  }
}

pub view Comparison() {
  var trials = Map<(Order, Rule), Trial>()

  live rows = workbench.project.orders().map(order => OrderRow { order })
  live table = data_table.table(@rows, row => "{row.order.name}", columns)

  // This waits for a pause in the typing, and gives the page a turn after each packing.
  task try_all {
    restart on workbench.reading.sprites, workbench.plan.kept, workbench.project.hand_order

    @trials.clear()
    await sleep(300ms)
    for order in workbench.project.orders() {
      for rule in Rule.all {
        project = workbench.project.with_strategy(order, rule)
        @trials[(order, rule)] = try_out(project.plan(workbench.reading.sprites))
        await workbench.rest()
      }
    }
  }

  <section class="comparison" aria-labelledby="comparison-title">
    <h2 id="comparison-title">"Try another order or rule"</h2>
    <p class="muted">
      "Each picture is that packing's last sheet. Choose one to start afresh with it, without pins."
    </p>
    <data_table.Table table={@table} label="Orders and rules" cards={false}>
      view cell(row, field) {
        match Rule.from_name(field) {
          none => "{row.order.label}"
          some(rule) => <TrialButton
            order={row.order}
            rule={rule}
            found={@trials.get((row.order, rule))}
          />
        }
      }
    </data_table.Table>
  </section>
}

view TrialButton(order: Order, rule: Rule, found: Trial?) {
  match found {
    none => <div class="trial skeleton"></div>
    some(trial) => {
      now = workbench.atlas.sheet_count()
      shipped = if workbench.trims { trial.trimmed } else { trial.bounds }
      size = if workbench.trims { ", the last {rect_size(shipped)}" } else { "" }
      <button
        class="plain trial"
        aria-label="{order.label}, {rule.label}: {sheets(trial.sheet_count)}{size}"
        aria-pressed={workbench.project == workbench.project.with_strategy(order, rule)}
        on.click={
          edits.set_strategy(order, rule)
          Window.scroll_into_view("top-bar")
        }
      >
        <LastSheet trial={trial} shipped={shipped} class.better={trial.sheet_count < now}/>
        <span>
          <span class.better={trial.sheet_count < now} class.worse={trial.sheet_count > now}>
            {sheets(trial.sheet_count)}
          </span>
          if workbench.trims { <small>" {rect_size(shipped)}"</small> }
          <small>" {percent(trial.last_sheet.sum(box => box.area()), shipped.area())} full"</small>
        </span>
      </button>
    }
  }
}

// The boxes are all one path, since there can be a thousand in each of two dozen pictures.
view LastSheet(trial: Trial, shipped: Rect, ...svg) {
  outlines =
    trial.last_sheet.map(box => "M{box.left} {box.top}H{box.right}V{box.bottom}H{box.left}Z")

  <svg
    class="sheet"
    viewBox="0 0 {trial.bounds.width()} {trial.bounds.height()}"
    aria-hidden="true"
    ...
  >
    <Cut bounds={trial.bounds} shipped={shipped}/>
    <path d={outlines.join("")}/>
  </svg>
}
