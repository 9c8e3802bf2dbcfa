import ./drawn_builds { Entry, drawn_kept }
import ./drawn_plans { Shape, drawn_plan, drawn_plan_after }
import ./helpers { peg_in_the_way, plan_of, rect_at, trap, yard }
import ./pixel_model { model_rank, painted }
import ./project { Project }
import ./scoring { Rule }

fn first_move(plan: Plan) -> (Size, Spot)? {
  var search = Search(plan)
  loop {
    match search.advance() {
      :found(spot) => return (search.index, spot)
      :nothing => return none
      :unfinished => {}
    }
  }
}

expect first_move(plan_of(each(yard, Project {}, Project { list: "a 4x5 rotate" }))) is none
expect first_move(plan_of(peg_in_the_way())) is none
expect first_move(plan_of(trap)) is some((1, spot)) and spot.box == rect_at(60, 0, 20, 25)

test "a search goes back as far as the first step" {
  plan = plan_of(Project { ..yard, list: "plank 80x20 rotate\nfloor 100x60" })
  expect first_move(plan) is some((0, spot)) and spot.box == rect_at(0, 0, 80, 20)
}

test "a search finds the latest move that saves a sheet, and the best one at that step" (
  shapes: [Shape; 10],
  rule: Rule,
) {
  expect_latest_move(drawn_plan(shapes, rule))
}

test "a search tries every step but the kept ones" (
  entries: [Entry; 8],
  shapes: [Shape; 8],
  rule: Rule,
) {
  expect_latest_move(drawn_plan_after(drawn_kept(entries), shapes, rule))
}

fn expect_latest_move(plan: Plan) {
  atlas = plan.pack()
  var saving = List<(Size, Spot)>()
  for step, placed in atlas.placements {
    if step < plan.kept.placements.size { continue }
    for spot in painted(atlas.placements[..step]).spots(placed.sprite) {
      if (spot.sheet, spot.box) == (placed.spot.sheet, placed.spot.box) { continue }
      sheets = plan.with_pin(step, spot).pack().sheet_count()
      expect Step(plan, step, placed).sheets_with(plan, spot) == sheets
      if sheets < atlas.sheet_count() { saving.push((step, spot)) }
    }
  }

  found = first_move(plan)
  expect (found is none) == saving.is_empty()
  (index, chosen) = found else return
  expect saving.has((index, chosen))
  for (step, spot) in saving {
    expect (-index, model_rank(plan.rule, chosen)) <= (-step, model_rank(plan.rule, spot))
  }
}
