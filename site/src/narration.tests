import ./helpers { plan_of, yard }
import ./project { Project }

fn about_last(list: Str, phase: Phase) -> Text {
  plan = plan_of(Project { ..yard, list })
  last = plan.sprites.size - 1
  narrate(Step(plan, last, plan.pack().placements[last]), phase)
}

expect about_last("a 1x1", :score) == "The first sheet opens as one large free rectangle."
expect about_last("a 100x80 x2", :score) == "Every open sheet is completely full."
expect about_last("a 100x80", :split).starts_with("It fills its space exactly")

expect about_last("a 70x80\nb 85x33 rotate", :score)
  == "No free rectangle can take it. It needs 2,805 px², and only 2,400 px² are empty. The nearest "
    + "miss is 30×80, which is 3 px too narrow and 5 px too short with the sprite rotated."
