// The buttons that move through a packing, and a slider with a bar for each step.
import icons { Icon }
import ./icon_button { IconButton }
import ./playhead
import ./spill { spill_steps }
import ./sprite_art { hue_of, sprite_tone }
import ./workbench

pub view Timeline() {
  is_at_start = playhead.index == 0 and playhead.phase == :score
  is_at_end = playhead.current is none

  <section class="timeline" aria-label="Timeline">
    <div class="transport">
      <IconButton
        label="Rewind to the start"
        icon={icons.skip_back}
        disabled={is_at_start}
        on.click={playhead.go_to(0)}
      />
      <IconButton
        label="Previous phase"
        icon={icons.chevron_left}
        disabled={is_at_start}
        on.click={playhead.previous_phase()}
      />
      <button class="play" disabled={playhead.step_count == 0} on.click={playhead.play_or_pause()}>
        if playhead.is_playing {
          <Icon name={icons.pause}/>"Pause"
        } else {
          <Icon name={icons.play}/>"Play"
        }
      </button>
      <IconButton
        label="Next phase"
        icon={icons.chevron_right}
        disabled={is_at_end}
        on.click={playhead.next_phase()}
      />
      <IconButton
        label="Skip to the end"
        icon={icons.skip_forward}
        disabled={is_at_end}
        on.click={playhead.go_to_end()}
      />
      <label>
        <input
          type="checkbox"
          role="switch"
          checked={playhead.is_fast}
          on.change={playhead.toggle_speed()}
        />
        "Fast"
      </label>
      <span id="position" class="muted number">
        if is_at_end { "Finished" } else { "Step {playhead.index + 1} of {playhead.step_count}" }
      </span>
    </div>
    <Scrubber/>
  </section>
}

// A bar's height follows its sprite's size. The slider lies over the bars, and can't be seen.
// It keeps its arrow keys from the page's shortcuts, so that each press changes its value.
view Scrubber() {
  live spills = Set.of(spill_steps(workbench.atlas))
  live largest = workbench.atlas.placements.map(placed => placed.sprite.area()).max() else 1

  <div class="scrubber" style.--slots={playhead.step_count + 1}>
    for index, placed in workbench.atlas.placements key index {
      height = 15.0 + 85.0 * (F64(placed.sprite.area()) / F64(@largest)).sqrt()
      <div
        class="slot"
        class.now={index == playhead.index}
        class.pinned={workbench.plan.is_pinned(placed)}
        class.spill={@spills.has(index)}
      >
        <div
          class="bar"
          style.height="{height}%"
          style.background-color="oklch({sprite_tone} {hue_of(placed.sprite.name)})"
        ></div>
      </div>
    }
    <div class="slot" class.now={playhead.current is none}><Icon name={icons.flag}/></div>
    <input
      type="range"
      aria-label="Step"
      min="1"
      max={playhead.step_count + 1}
      value={playhead.index + 1}
      on.keydown.left={event.stop_propagation()}
      on.keydown.right={event.stop_propagation()}
      on.input={playhead.go_to(value - 1)}
    />
  </div>
}
