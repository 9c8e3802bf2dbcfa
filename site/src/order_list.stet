// The sprites in the order that they're placed, to drag into another.
import icons { Icon }
import extra/sortable { Sortable }
import ./atlas { Placement }
import ./edits
import ./playhead
import ./sprite_art { Swatch }
import ./wording { sprite_size }
import ./workbench

fn name_of(placed: Placement) -> Text { placed.sprite.name }

pub view OrderList() {
  kept_steps = workbench.plan.kept_steps()

  if kept_steps > 0 {
    // A long list starts folded, so that the sprites that can be dragged are in view.
    <details open={kept_steps <= 8}>
      <summary>
        "{kept_steps.with_noun("kept sprite goes", "kept sprites go")} first, and can't be dragged"
      </summary>
      <ul class="kept-order" aria-label="Kept sprites">
        for placed in workbench.plan.kept.placements key placed.sprite.name {
          <li><Icon name={icons.lock}/><Entry placed={placed}/></li>
        }
      </ul>
    </details>
    if kept_steps == playhead.step_count { return }
  }

  <p class="muted">
    if playhead.step_count == 0 {
      "There's nothing to put in order yet."
    } else {
      "Drag a sprite up to give it an earlier turn."
    }
  </p>
  <Sortable
    items={workbench.atlas.placements[kept_steps..]}
    id={name_of}
    name={name_of}
    label="Packing order"
    class="order"
    on.move={edits.move_sprite(value)}
  >
    view row(placed) { <Entry placed={placed}/> }
  </Sortable>
}

view Entry(placed: Placement) {
  <div class="entry" class.now={playhead.current?.sprite == placed.sprite}>
    <Swatch name={placed.sprite.name}/>
    <span class="name">{placed.sprite.name}</span>
    if placed.spot.sheet > 0 {
      <span class="badge danger">"Sheet {placed.spot.sheet + 1}"</span>
    }
    <small class="muted">{sprite_size(placed.sprite)}</small>
  </div>
}
