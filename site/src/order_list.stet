// The sprites in the order that they're placed, to drag into another.
import extra/sortable { Move, Sortable }
import ./atlas { Placement }
import ./edits
import ./playhead
import ./project { Project }
import ./sprite_art { Swatch }
import ./wording { sprite_size }
import ./workbench

fn name_of(placed: Placement) -> Text { placed.sprite.name }

fn move_sprite(move: Move<Text>) {
  var hand_order = workbench.plan.sprites.map(sprite => sprite.name)
  move.apply(edit hand_order, name => name)

  // The steps before the move are just as they were, so their pins stay.
  pins = workbench.plan.pins_before(min(move.from.index, move.to.index))
  edits.repack(Project { ..workbench.project, order: :by_hand, hand_order, pins })
}

pub view OrderList() {
  <p class="muted">
    if playhead.step_count == 0 {
      "There's nothing to put in order yet."
    } else {
      "Drag a sprite up to give it an earlier turn."
    }
  </p>
  <Sortable
    items={workbench.atlas.placements}
    id={name_of}
    name={name_of}
    label="Packing order"
    class="order"
    on.move={move_sprite(value)}
  >
    view row(placed) {
      <div class="entry" class.now={playhead.current?.sprite == placed.sprite}>
        <Swatch name={placed.sprite.name}/>
        <span class="name">{placed.sprite.name}</span>
        if placed.spot.sheet > 0 {
          <span class="badge danger">"Sheet {placed.spot.sheet + 1}"</span>
        }
        <small class="muted">{sprite_size(placed.sprite)}</small>
      </div>
    }
  </Sortable>
}
