// One sheet drawn large, beside a small picture of each.
import extra/zoomable { Zoomable }
import ./beacons { Beacons }
import ./edits
import ./playhead
import ./sheet_drawing {
  Candidate, ChangeMark, Cut, FreeSpaces, Misfit, Outline, PlacedSprite, Thumbnail,
}
import ./step { Step }
import ./trimming { extent }
import ./wording { sprite_size }
import ./workbench

pub view Stage() {
  bounds = workbench.atlas.bounds

  <section
    class="stage"
    class.landscape={bounds.width() * 4 > bounds.height() * 5}
    aria-label="Sheets"
  >
    <Thumbnails/>
    <div class="easel" style.--shape={F64(bounds.width()) / F64(bounds.height())}>
      <Zoomable label="Drawing of sheet {playhead.sheet + 1}" fills most={32.0}>
        <div class="canvas">
          <svg id="drawing" class="sheet" viewBox="0 0 {bounds.width()} {bounds.height()}">
            <FreeSpaces groups={playhead.spaces}/>
            <Sprites/>
            <Cut
              bounds={bounds}
              shipped={extent(workbench.atlas, playhead.sheet, playhead.shows_cut)}
            />
            <ChangeMarks/>
            <Overlay/>
          </svg>
          <Beacons/>
        </div>
      </Zoomable>
    </div>
  </section>
}

view Thumbnails() {
  <div class="thumbnails">
    for sheet in 0..playhead.sheet_count {
      <button
        class="plain"
        aria-pressed={sheet == playhead.sheet}
        on.click={playhead.show_sheet(sheet)}
      >
        <Thumbnail
          bounds={workbench.atlas.bounds}
          shipped={extent(workbench.atlas, sheet, playhead.shows_cut)}
          placements={playhead.placements.filter(placed => placed.spot.sheet == sheet)}
        />
        "Sheet {sheet + 1}"
      </button>
    }
  </div>
}

// During a step the earlier sprites fade, so that the free rectangles stand out.
view Sprites() {
  for index, placed in playhead.placements key placed.sprite.name {
    if placed.spot.sheet != playhead.sheet { continue }
    <PlacedSprite
      placed={placed}
      class.latest={index == playhead.index}
      class.culprit={playhead.current?.spill?.culprit == index}
      class.faded={index < playhead.index < playhead.step_count}
      data-tip="{placed.sprite.name}, {sprite_size(placed.sprite)}. Click to rewind to step {index + 1}."
      on.click={playhead.go_to(index)}
    />
  }
}

view ChangeMarks() {
  differences = workbench.differences else return

  for index, placed in playhead.placements key placed.sprite.name {
    change = differences[index].change
    if placed.spot.sheet == playhead.sheet and change.is_new_or_resized() {
      <ChangeMark box={placed.spot.box} change={change}/>
    }
  }
}

view Overlay() {
  match playhead.highlighted {
    some(:space(space)) => <Outline of={space} class="highlight"/>
    some(:spot(spot)) => <Outline of={spot.space} class="highlight"/>
    none => {}
  }

  step = playhead.current else return

  if playhead.phase != :score { return }
  if step.spill?.nearest is some(miss) and miss.sheet == playhead.sheet {
    <Misfit sprite={step.sprite} miss={miss}/>
  }

  if step.is_kept and step.chosen.sheet == playhead.sheet {
    <Outline of={step.chosen.box} class="old-place"/>
  }

  <Candidates step={step}/>
}

// The box that was taken is drawn last, so that it's on top.
view Candidates(step: Step) {
  for is_taken in [false, true] {
    for at, spot in step.spots key at {
      if spot.sheet != playhead.sheet or step.is_taken(spot) != is_taken { continue }
      if step.spots[..at].any(other => other.sheet == spot.sheet and other.box == spot.box) {
        continue
      }
      <Candidate
        box={spot.box}
        rank={at + 1}
        bounds={step.before.bounds}
        class.taken={is_taken}
        class.pointed={playhead.highlighted is some(:spot(pointed)) and pointed.box == spot.box}
        on.click={edits.take_spot(spot)}
      />
    }
  }
}
