// One step of a packing, taken apart into the phases that the page shows.
import ./atlas { Atlas, Placement, Spot, is_candidate }
import ./free_space { Carving, carve }
import ./plan { Pin, Plan }
import ./rect { Rect }
import ./spill { Spill, explain }
import ./sprite { Sprite }

pub table Phase | label: Str {
  score         | "Score"
  place         | "Place"
  split         | "Split"
  discard       | "Discard"
}

// What's happening to a free rectangle. The page calls a surviving piece "Kept", but in the code
// that word is only for a sprite that's kept from the last build.
pub table Role | label: Str {
  free         | "Free"
  fitting      | "Can take it"
  touched      | "Touched"
  piece        | "New pieces"
  surviving    | "Kept"
  discarded    | "Discarded"
}

pub data Spaces { key role: Role, rects: List<Rect> }

// `spots` has the best first. The `chosen` one is another only if it was pinned. A kept step scores
// nothing, and so has no spots.
pub data Step {
  index: Size,
  sprite: Sprite,
  before: Atlas,
  spots: List<Spot>,
  chosen: Spot,
  is_kept: Bool,
  is_pinned: Bool,
  carving: Carving,
  spill: Spill?,
}

// `placed` is what the plan's finished atlas has at this index.
pub fn Step.new(plan: Plan, index: Size, placed: Placement) -> Step {
  claim result.before == plan.pack_before(index) and result.chosen == placed.spot
  claim every other: Spot {
    result.spots.has(other)
      == (index >= plan.kept.placements.size and is_candidate(result.before, placed.sprite, other))
  }

  Placement { sprite, spot } = placed
  before = plan.pack_before(index)
  is_kept = index < plan.kept_steps()
  is_spill = spot.sheet > 0 and spot.sheet == before.sheet_count()
  Step {
    index,
    sprite,
    spots: if is_kept {
      []
    } else {
      before.spots(sprite).sorted_by(other => plan.rule.rank(other))
    },
    chosen: spot,
    is_kept,
    is_pinned: plan.is_pinned(placed),
    carving: carve(free_on(before, spot.sheet), spot.box),
    spill: if is_spill { explain(before, sprite) } else { none },
    before,
  }
}

// A sheet that's about to open is one free rectangle.
fn free_on(atlas: Atlas, sheet: Size) -> List<Rect> {
  if sheet < atlas.sheet_count() { atlas.free[sheet] } else { [atlas.bounds] }
}

// Free rectangles that share a corner offer the same box, so several spots may count as taken.
pub fn Step.is_taken(self, spot: Spot) -> Bool { Pin.at(spot) == Pin.at(@chosen) }

// The plan in which this step takes the spot. If it already does, the later pins can stay.
pub fn Step.plan_with(self, plan: Plan, spot: Spot) -> Plan {
  claim if Pin.at(spot) == Pin.at(@chosen) {
    identical(result, plan)
  } else {
    identical(result, plan.with_pin(@index, spot))
  }

  if @is_taken(spot) { plan } else { plan.with_pin(@index, spot) }
}

pub fn Step.sheets_with(self, plan: Plan, spot: Spot) -> Size {
  @plan_with(plan, spot).pack().sheet_count()
}

// The sheet where there's most to see.
pub fn Step.main_sheet(self, phase: Phase) -> Size {
  if phase == :score and @spill?.nearest is some(miss) { miss.sheet } else { @chosen.sheet }
}

// All of a sheet's free rectangles during a phase.
pub fn Step.spaces(self, phase: Phase, sheet: Size) -> List<Spaces> {
  free = free_on(@before, sheet)
  if phase == :score {
    if @is_kept { return [Spaces { role: :free, rects: free }] }
    return [
      Spaces { role: :free, rects: free.filter(space => not @sprite.fits(space)) },
      Spaces { role: :fitting, rects: free.filter(space => @sprite.fits(space)) },
    ]
  }

  if sheet != @chosen.sheet { return [Spaces { role: :free, rects: free }] }
  untouched = Spaces { role: :free, rects: @carving.untouched }
  match phase {
    :place => [untouched, Spaces { role: :touched, rects: @carving.touched }]
    :split => [untouched, Spaces { role: :piece, rects: @carving.pieces() }]
    else => [
      untouched,
      Spaces { role: :surviving, rects: @carving.surviving },
      Spaces { role: :discarded, rects: @carving.discarded },
    ]
  }
}
