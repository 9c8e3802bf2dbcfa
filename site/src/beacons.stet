// Points out a spill's culprit and its nearest miss, which are specks on a large sheet. Each has a
// ring, and a line to its label. One label is above the sheet and one below, so they never collide.
import ./playhead
import ./rect { Rect }
import ./workbench

pub view Beacons() {
  step = playhead.current else return
  spill = step.spill else return
  culprit = step.before.placements[spill.culprit]

  if playhead.phase != :score { return }

  <div class="beacon above">
    <Beacon label="Culprit" sheet={culprit.spot.sheet} rect={culprit.spot.box}/>
  </div>
  if spill.nearest is some(miss) {
    <div class="beacon below">
      <Beacon label="Nearest miss" sheet={miss.sheet} rect={miss.space}/>
    </div>
  }
}

view Beacon(label: Str, sheet: Size, rect: Rect) {
  bounds = workbench.atlas.bounds
  (width, height) = (F64(bounds.width()), F64(bounds.height()))

  if sheet == playhead.sheet {
    <div
      class="target"
      style.--left={F64(rect.left) / width}
      style.--right={F64(rect.right) / width}
      style.--top={F64(rect.top) / height}
      style.--bottom={F64(rect.bottom) / height}
    >
      <div class="line"></div>
      <div class="ring"></div>
      <span class="label">{label}</span>
    </div>
  } else {
    <button class="plain label" on.click={playhead.show_sheet(sheet)}>
      "{label}: see sheet {sheet + 1}"
    </button>
  }
}
