// Says how the whole packing came out, and what to do about its last sheet.
import icons { Icon }
import ./edits
import ./playhead
import ./rescue
import ./spill { Spill, explain, needs_every_sheet, spill_steps }
import ./step_link { StepLink }
import ./trimming { extent }
import ./waste { total_usage }
import ./wording { left_out, new_and_resized, percent, rect_size, sheets, sprites }
import ./workbench

live last_spill: Spill? = spill_steps(workbench.atlas).last().map(step => {
  explain(workbench.plan.pack_before(step), workbench.atlas.placements[step].sprite)
})

live is_fewest = needs_every_sheet(workbench.atlas)

pub view Verdict() {
  <section
    class="verdict"
    aria-label="Result"
    class.spilled={@last_spill is not none}
    class.needed={@last_spill is not none and @is_fewest}
    class.snug={workbench.atlas.sheet_count() == 1}
  >
    match @last_spill {
      some(spill) => <Spilled spill={spill}/>
      none => if playhead.step_count == 0 { <Empty/> } else { <OneSheet/> }
    }
  </section>
}

view Empty() {
  <Icon name={icons.clipboard_paste} class="sign"/>
  <div class="words">
    <div class="headline"><h2>"Nothing is packed yet"</h2><Badges/></div>
    <p>"Paste your sprites' sizes into the list, or open an example."</p>
    <SinceLastBuild/>
  </div>
}

view OneSheet() {
  usage = total_usage(workbench.atlas, workbench.trims)

  <Icon name={icons.circle_check} class="sign"/>
  <div class="words">
    <div class="headline"><h2>"One sheet holds {sprites(usage.sprites)}"</h2><Badges/></div>
    <p>
      "Nothing spills. Padding and gaps waste {percent(usage.wasted_area, usage.area())} of the sheet."
    </p>
    <SinceLastBuild/>
  </div>
}

view Spilled(spill: Spill) {
  count = workbench.atlas.sheet_count()
  culprit = workbench.atlas.placements[spill.culprit].sprite

  <Icon name={icons.triangle_alert} class="sign"/>
  <div class="words">
    <div class="headline"><h2>"{spill.sprite.name} forced sheet {count}"</h2><Badges/></div>
    <p>
      "No free rectangle could take it at " <StepLink index={spill.step}/>
      ". The last room for it went to {culprit.name} at " <StepLink index={spill.culprit}/> "."
    </p>
    <SinceLastBuild/>
  </div>
  <div class="remedy" role="status">
    if @is_fewest {
      "The padded sprites' area alone needs {sheets(count)}, so no packing can use fewer."
    } else if rescue.search.running {
      <span class="spinner"></span>
      <span aria-hidden="true">"Trying step {rescue.progress + 1}…"</span>
      <button on.click={rescue.search.stop()}>"Stop"</button>
    } else if rescue.found_nothing {
      "No single move saves a sheet. Try another order."
      if workbench.plan.kept_steps() > 0 { " Kept sprites move only once they're released." }
    } else {
      <button class="primary" on.click={rescue.search()}>
        <Icon name={icons.wand_sparkles}/>"Find a move that saves a sheet"
      </button>
    }
  </div>
}

view SinceLastBuild() {
  last = workbench.project.last_build else return
  differences = workbench.differences else return

  <p class="since">
    "The last build had {sheets(last.build.sheet_count())}. {new_and_resized(differences)}"
  </p>
}

view TrimmedSize() {
  count = workbench.atlas.sheet_count()

  if not workbench.trims or count == 0 { return }

  shipped = extent(workbench.atlas, count - 1, true)

  <span class="trimmed">
    if shipped == workbench.atlas.bounds {
      "Sheet {count} stays at "
    } else {
      "Sheet {count} is trimmed to "
    }
    <button
      class="link"
      on.click={
        playhead.go_to_end()
        playhead.show_sheet(count - 1)
      }
    >
      {rect_size(shipped)}
    </button>
  </span>
}

view Badges() {
  pinned = workbench.plan.pinned_steps(workbench.atlas)
  lapsed = workbench.plan.pins.size - pinned.size

  <TrimmedSize/>
  if left_out(workbench.too_large.size, workbench.reading.problems.size) is some(warning) {
    <span class="badge warning">{warning}</span>
  }
  if not pinned.is_empty() {
    <span class="pins">
      "Pinned at "
      for at, index in pinned key index {
        if at > 0 { ", " }
        <StepLink index={index}/>
      }
    </span>
  }
  if lapsed > 0 {
    <span class="pins">
      "{lapsed.with_noun("pin no longer applies", "pins no longer apply")}. "
      <button class="link" on.click={edits.forget_lapsed_pins()}>"Forget"</button>
    </span>
  }
}
