// Looks for one move that would save a sheet, working back from the last spill. Each try takes a
// whole packing, so a search advances by one at a time.
import ./atlas { Atlas, Spot, is_candidate }
import ./plan { Pin, Plan, a_move_is_followed, all_sprites, rewinds_to_a_prefix }
import ./spill { spill_steps }
import ./step { Step }

// A move that's found is for the step at the search's `index`.
pub type Outcome = unfinished | found(Spot) | nothing

// `untried` has the moves that are left at this `index`, with the best score last.
pub type Search { plan: Plan, atlas: Atlas, pub readonly index: Size, untried: List<Spot> = [] }
  claim @index <= @atlas.placements.size
  // No move that saves a sheet has been passed over.
  claim if has_distinct_names(@plan) {
    every step: Size {
      every spot: Spot {
        if saves_a_sheet(@plan, @atlas, step, spot) {
          step < @index or (step == @index and @untried.has(spot))
        }
      }
    }
  }
  claim every spot in @untried { is_move(@plan, @atlas, @index, spot) }

// Pins are keyed by name, and a list that's been read never has a name twice.
spec fn has_distinct_names(plan: Plan) -> Bool {
  all_sprites(plan).all_distinct(sprite => sprite.name)
}

// A move is any spot that's on offer at a step that isn't kept, other than the one that was taken.
spec fn is_move(plan: Plan, atlas: Atlas, step: Size, spot: Spot) -> Bool {
  atlas.placements.get(step) is some(placed)
    and step >= plan.kept.placements.size
    and rewound(plan, step) is some(before)
    and is_candidate(before, placed.sprite, spot)
    and Pin.at(spot) != Pin.at(placed.spot)
}

spec fn saves_a_sheet(plan: Plan, atlas: Atlas, step: Size, spot: Spot) -> Bool {
  is_move(plan, atlas, step, spot)
    and moved(plan, step, spot) is some(after)
    and after.sheet_count() < atlas.sheet_count()
}

// A type's claim can't suppose that a call returns. To a proof, these are none if it doesn't.
fn rewound(plan: Plan, step: Size) -> Atlas? { plan.pack_before(step) }

fn moved(plan: Plan, step: Size, spot: Spot) -> Atlas? { plan.with_pin(step, spot).pack() }

pub fn Search.new(plan: Plan) -> Search {
  claim identical(result.plan, plan) and result.atlas == plan.pack()

  atlas = plan.pack()
  index = spill_steps(atlas).last() else 0

  // From the last spill on, every sheet is open whichever spot is taken.
  prove every step: Size {
    every spot: Spot {
      if has_distinct_names(plan) and step >= index { not saves_a_sheet(plan, atlas, step, spot) }
    }
  } by {
    rewinds_to_a_prefix(plan, step)
    if step >= plan.kept.placements.size { a_move_is_followed(plan, step, spot) }
  }

  Search { plan, atlas, index }
}

pub fn Search.advance(edit self) -> Outcome {
  claim identical(@plan, old @plan) and @atlas == old @atlas
  claim if result is :found(spot) { saves_a_sheet(@plan, @atlas, @index, spot) }
  claim if result is :nothing and has_distinct_names(@plan) {
    every step: Size {
      every spot: Spot { not saves_a_sheet(@plan, @atlas, step, spot) }
    }
  }

  // A search comes to an end.
  claim if result is :unfinished { (@index, @untried.size) < (old @index, old @untried.size) }

  if @untried.last() is some(spot) {
    if @plan.with_pin(@index, spot).pack().sheet_count() < @atlas.sheet_count() {
      return :found(spot)
    }

    _ = @untried.pop()
    return :unfinished
  }

  if @index <= @plan.kept_steps() { return :nothing }
  @index -= 1
  step = Step(@plan, @index, @atlas.placements[@index])
  @untried = step.spots.filter(spot => not step.is_taken(spot)).reversed()
  :unfinished
}
