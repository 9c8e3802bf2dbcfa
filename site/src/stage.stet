// One sheet drawn large, beside a small picture of each.
import extra/zoomable { Zoomable }
import ./sheet_drawing { PlacedSprite, Thumbnail }
import ./workbench

pub view Stage() {
  var shown = 0

  bounds = workbench.atlas.bounds

  <section class="stage" aria-label="Sheets">
    <div class="thumbnails">
      for sheet in 0..workbench.atlas.sheet_count() {
        <button class="plain" aria-pressed={sheet == @shown} on.click={@shown = sheet}>
          <Thumbnail bounds={bounds} placements={workbench.atlas.on_sheet(sheet)}/>
          "Sheet {sheet + 1}"
        </button>
      }
    </div>
    <div class="easel" style.--shape={F64(bounds.width()) / F64(bounds.height())}>
      <Zoomable label="Drawing of sheet {@shown + 1}" fills most={32.0}>
        <svg id="drawing" class="sheet" viewBox="0 0 {bounds.width()} {bounds.height()}">
          for placed in workbench.atlas.on_sheet(@shown) key placed.sprite.name {
            <PlacedSprite placed={placed}/>
          }
        </svg>
      </Zoomable>
    </div>
  </section>
}
