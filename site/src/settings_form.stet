import notices { Buttons, Notices }
import ./edits
import ./rect { max_side }
import ./scoring { Rule }
import ./workbench

pub view SettingsForm() {
  live project = workbench.project

  <div class="settings">
    <label>
      "Sheet width"
      <input
        inputmode="numeric"
        value={@project.sheet_width}
        on.change={edits.set_sheet_width(value)}
      />
    </label>
    <label>
      "Sheet height"
      <input
        inputmode="numeric"
        value={@project.sheet_height}
        on.change={edits.set_sheet_height(value)}
      />
    </label>
    <label>
      "Padding"
      <input
        data-tip="Pixels on each side of a sprite, unless its line has its own pad"
        inputmode="numeric"
        value={@project.defaults.padding}
        on.change={edits.set_padding(value)}
      />
    </label>
    <RangeNotices/>
    <label class="half">
      "Order by"
      <select value={@project.order} on.change={edits.set_strategy(value, @project.rule)}>
        for order in @project.orders() { <option value={order.name}>{order.label}</option> }
      </select>
    </label>
    <label class="half">
      "Score by"
      <select value={@project.rule} on.change={edits.set_strategy(@project.order, value)}>
        for rule in Rule.all { <option value={rule.name}>{rule.label}</option> }
      </select>
    </label>
    <label class="whole">
      <input
        type="checkbox"
        checked={@project.defaults.may_rotate}
        on.change={edits.set_rotation(checked)}
      />
      "Allow rotation unless a line says fixed"
    </label>
    <label class="whole">
      <input
        type="checkbox"
        role="switch"
        checked={@project.trims_last_sheet}
        on.change={edits.set_trimming(checked)}
      />
      "Trim the last sheet"
    </label>
  </div>
}

table least_allowed(label: Str) -> Int? {
  "Sheet width" or "Sheet height" => 1
  "Padding"                       => 0
  else                            => none
}

// Outside a form, a bad entry's notice has just its field's label and "This isn't valid". Any
// notice that isn't drawn here goes to its usual place.
view RangeNotices() {
  <Notices class="ranges">
    view show(notice) {
      label = notice.text.cut(':').0
      if notice.kind == :invalid and least_allowed(label) is some(least) {
        <p class="alert danger">
          <span>"{label}: Use a whole number from {least} to {max_side.with_commas()}."</span>
          <Buttons notice={notice}/>
        </p>
      }
    }
  </Notices>
}
