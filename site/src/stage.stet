// One sheet drawn large, beside a small picture of each.
import extra/zoomable { Zoomable }
import ./beacons { Beacons }
import ./edits
import ./playhead
import ./sheet_drawing {
  Candidate, ChangeMark, Cut, FreeSpaces, Misfit, Outline, PlacedSprite, Rank, Thumbnail,
}
import ./step { Step }
import ./trimming { extent }
import ./wording { sprite_size }
import ./workbench

pub view Stage() {
  bounds = workbench.atlas.bounds

  <section
    class="stage"
    class.landscape={bounds.width() * 4 > bounds.height() * 5}
    aria-label="Sheets"
  >
    <Thumbnails/>
    <div class="easel" style.--shape={F64(bounds.width()) / F64(bounds.height())}>
      <Zoomable label="Drawing of sheet {playhead.sheet + 1}" fills most={32.0}>
        <div class="canvas">
          <svg id="drawing" class="sheet" viewBox="0 0 {bounds.width()} {bounds.height()}">
            <FreeSpaces groups={playhead.spaces}/>
            <Sprites/>
            <Cut
              bounds={bounds}
              shipped={extent(workbench.atlas, playhead.sheet, playhead.shows_cut)}
            />
            <ChangeMarks/>
            <Overlay/>
          </svg>
          <Beacons/>
        </div>
      </Zoomable>
    </div>
  </section>
}

view Thumbnails() {
  <div class="thumbnails">
    for sheet in 0..playhead.sheet_count {
      <button
        class="plain"
        aria-pressed={sheet == playhead.sheet}
        on.click={playhead.show_sheet(sheet)}
      >
        <Thumbnail
          bounds={workbench.atlas.bounds}
          shipped={extent(workbench.atlas, sheet, playhead.shows_cut)}
          placements={playhead.placements.filter(placed => placed.spot.sheet == sheet)}
        />
        "Sheet {sheet + 1}"
      </button>
    }
  </div>
}

// During a step the earlier sprites fade, so that the free rectangles stand out.
view Sprites() {
  for index, placed in playhead.placements key placed.sprite.name {
    if placed.spot.sheet != playhead.sheet { continue }
    <PlacedSprite
      placed={placed}
      class.latest={index == playhead.index}
      class.culprit={playhead.current?.spill?.culprit == index}
      class.faded={index < playhead.index < playhead.step_count}
      data-tip="{placed.sprite.name}, {sprite_size(placed.sprite)}. Click to rewind to step {index + 1}."
      on.click={playhead.go_to(index)}
    />
  }
}

view ChangeMarks() {
  differences = workbench.differences else return

  for index, placed in playhead.placements key placed.sprite.name {
    change = differences[index].change
    if placed.spot.sheet == playhead.sheet and change.is_new_or_resized() {
      <ChangeMark box={placed.spot.box} change={change}/>
    }
  }
}

view Overlay() {
  match playhead.highlighted {
    some(:space(space)) => <Outline of={space} class="highlight"/>
    some(:spot(spot)) => <Outline of={spot.space} class="highlight"/>
    none => {}
  }

  step = playhead.current else return

  if playhead.phase != :score { return }
  if step.spill?.nearest is some(miss) and miss.sheet == playhead.sheet {
    <Misfit sprite={step.sprite} miss={miss}/>
  }

  if step.is_kept and step.chosen.sheet == playhead.sheet {
    <Outline of={step.chosen.box} class="old-place"/>
  }

  // With the key, a number that comes to lie under a resting pointer is a new one, and lights up.
  <Candidates key={step.index} step={step}/>
}

// Where each of a sheet's boxes first comes in the step's spots. The one that was taken is last, so
// that it's drawn on top.
fn drawing_order(step: Step, sheet: Size) -> List<Size> {
  var order = List<Size>()
  for at, spot in step.spots {
    if spot.sheet == sheet and not order.any(other => step.spots[other].box == spot.box) {
      order.push(at)
    }
  }

  order.sorted_by(at => step.is_taken(step.spots[at]))
}

// The numbers are drawn after all the boxes, so that no box takes a click that's meant for one.
view Candidates(step: Step) {
  order = drawing_order(step, playhead.sheet)

  for at in order {
    spot = step.spots[at]
    <Candidate
      box={spot.box}
      class.taken={step.is_taken(spot)}
      class.pointed={playhead.highlighted is some(:spot(pointed)) and pointed.box == spot.box}
      on.click={edits.take_spot(spot)}
    />
  }
  for at in order {
    spot = step.spots[at]
    <Rank
      box={spot.box}
      rank={at + 1}
      bounds={step.before.bounds}
      on.pointerenter={playhead.highlight(:spot(spot))}
      on.pointerleave={playhead.highlight(none)}
      on.click={edits.take_spot(spot)}
    />
  }
}
