// Explains the step that's on screen.
import icons { Icon }
import widgets/tabs
import ./edits
import ./narration { describe, narrate }
import ./playhead
import ./spot_table { SpotTable }
import ./sprite_art { Swatch }
import ./step { Phase, Step }
import ./step_link { StepLink }
import ./trimming { extent }
import ./wording { rect_place, rect_size, sheets, sprites }
import ./workbench

pub view Inspector() {
  <section class="inspector" aria-label="This step">
    match playhead.current {
      some(step) => <StepDetails step={step}/>
      none => <Finished/>
    }
  </section>
}

view StepDetails(step: Step) {
  <header>
    <Swatch name={step.sprite.name}/>
    <div><h2>{step.sprite.name}</h2><p class="muted">{describe(step.sprite)}</p></div>
  </header>
  <tabs.Tabs
    id="phases"
    aria-label="Phase"
    items={Phase.all}
    selected={playhead.phase}
    on.select={playhead.go_to(step.index, phase: value)}
  >
    view label(phase) { {phase.label} }
  </tabs.Tabs>
  <tabs.Panel id="phases" class="details">
    <p id="narration">{narrate(step, playhead.phase)}</p>
    if step.is_kept {
      <p class="kept-note">
        <Icon name={icons.lock}/>"It's kept from the last build."
        <button class="small" on.click={edits.release(step.sprite.name)}>"Release"</button>
      </p>
    }
    if step.is_pinned {
      <p class="pin-note">
        <Icon name={icons.pin}/>"You chose its spot."
        <button class="small" on.click={edits.unpin_from(step.index)}>"Unpin"</button>
      </p>
    }
    if playhead.phase == :score { <Choices step={step}/> }
    <SpaceLists/>
  </tabs.Panel>
}

view Choices(step: Step) {
  if step.spill is some(spill) {
    <p id="culprit">
      "The last room for it went to " <b>{step.before.placements[spill.culprit].sprite.name}</b>
      if spill.culprit < workbench.plan.kept_steps() {
        ", which is kept. Rewind to " <StepLink index={spill.culprit}/> " to release it."
      } else {
        ". Rewind to " <StepLink index={spill.culprit}/> ", or earlier, to try another spot."
      }
    </p>
    if step.spots.size == 1 { return }
  }

  if step.is_kept { return }

  <SpotTable step={step}/>
  <p class="hint">
    "The score is {workbench.plan.rule.meaning}, and then a number that breaks ties. The lowest on "
    "the earliest sheet wins. If you use another, everything after it is packed afresh."
  </p>
}

view Finished() {
  shipped = extent(workbench.atlas, playhead.sheet, playhead.shows_cut)

  <header>
    <div>
      <h2>"The finished packing"</h2>
      <p class="muted">"{sprites(playhead.step_count)} on {sheets(playhead.sheet_count)}"</p>
    </div>
  </header>
  <div class="details">
    if shipped != workbench.atlas.bounds {
      <p id="cut">
        "This sheet is cut along the dashed line, to {rect_size(shipped)}. "
        "Its free rectangles are still those of the whole sheet."
      </p>
    }
    <p>
      "Click any sprite to rewind to its step, or press Play to watch them all. Each step has four phases."
    </p>
    <ol>
      <li><b>"Score"</b>" each free rectangle that can take the sprite."</li>
      <li><b>"Place"</b>" the sprite in the best one."</li>
      <li><b>"Split"</b>" every free rectangle that it touches."</li>
      <li><b>"Discard"</b>" the pieces that lie inside others."</li>
    </ol>
    <SpaceLists/>
  </div>
}

// Overlapping rectangles are hard to tell apart, so pointing at one here picks it out on the sheet.
view SpaceLists() {
  for group in playhead.spaces.reversed() {
    if group.rects.is_empty() { continue }
    <div class="space-list {group.role.name}">
      <h3>"{group.role.label} on sheet {playhead.sheet + 1} ({group.rects.size})"</h3>
      <div class="box">
        <ul>
          for at, space in group.rects.sorted_by(rect => -rect.area()) key at {
            <li
              tabindex="0"
              on.pointerenter={playhead.highlight(:space(space))}
              on.pointerleave={playhead.highlight(none)}
              on.focus={playhead.highlight(:space(space))}
              on.blur={playhead.highlight(none)}
            >
              {rect_place(space)}
            </li>
          }
        </ul>
        <MoreBelow/>
      </div>
    </div>
  }
  <MoreBelow/>
}

// This sticks to the bottom of the box that it scrolls in, until it comes to rest under its cover.
view MoreBelow() {
  <div class="more" aria-hidden="true"><Icon name={icons.chevron_down}/>" Scroll for more"</div>
  <div class="cover"></div>
}
