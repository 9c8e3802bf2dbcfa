// Says in words what each phase of a step does.
import ./spill { NearMiss, Spill }
import ./sprite { Sprite }
import ./step { Phase, Step }
import ./wording { pixels, rect_size, sprite_size }

pub fn describe(sprite: Sprite) -> Text {
  rotation = if sprite.may_rotate { "may rotate" } else { "fixed" }
  if sprite.padding == 0 { return "{sprite_size(sprite)}, no padding, {rotation}" }
  "{sprite_size(sprite)}, padded to {sprite.box_width()}×{sprite.box_height()}, {rotation}"
}

pub fn narrate(step: Step, phase: Phase) -> Text {
  match phase {
    :score => if step.spill is some(spill) { no_room(spill) } else { scoring(step) }
    :place => placing(step)
    :split => splitting(step)
    :discard => discarding(step)
  }
}

fn rectangles(count: Int) -> Text { count.with_noun("free rectangle", "free rectangles") }

fn scoring(step: Step) -> Text {
  if step.is_kept {
    return "It goes back to its old place, so no free rectangle is scored."
  }

  if step.index == 0 { return "The first sheet opens as one large free rectangle." }
  total = step.before.free.sum(spaces => spaces.size)
  fitting = step.before.free.sum(spaces => spaces.count(space => step.sprite.fits(space)))
  "{fitting} of {rectangles(total)} can take it."
}

fn no_room(spill: Spill) -> Text {
  miss = spill.nearest else return "Every open sheet is completely full."
  (needed, empty) = (spill.sprite.box_area(), spill.empty_area)
  supply = if needed <= empty {
    "and {pixels(empty)} are empty, but in the wrong shapes"
  } else {
    "and only {pixels(empty)} are empty"
  }

  "No free rectangle can take it. It needs {pixels(needed)}, {supply}. {nearest(miss)}"
}

fn nearest(miss: NearMiss) -> Text {
  var faults = List<Text>()
  if miss.too_narrow > 0 { faults.push("{miss.too_narrow} px too narrow") }
  if miss.too_short > 0 { faults.push("{miss.too_short} px too short") }
  rotated = if miss.is_rotated { " with the sprite rotated" } else { "" }
  "The nearest miss is {rect_size(miss.space)}, which is {faults.join(" and ")}{rotated}."
}

fn placing(step: Step) -> Text {
  spot = step.chosen
  opening = if step.spill is none { "" } else { "A new sheet opens. " }
  rotated = if spot.is_rotated { ", rotated" } else { "" }
  "{opening}Its padded box goes at {spot.box.left}, {spot.box.top} on sheet {spot.sheet + 1}"
    + "{rotated}, and touches {rectangles(step.carving.touched.size)}."
}

fn splitting(step: Step) -> Text {
  pieces = step.carving.pieces().size
  if pieces == 0 {
    return "It fills its space exactly, so there's nothing left to split."
  }

  "Each touched rectangle is split into what lies left of the sprite, right of it, above and below. "
    + "That makes {pieces.with_noun("piece", "pieces")}."
}

fn discarding(step: Step) -> Text {
  verdict = match step.carving.discarded.size {
    0 => "No piece lies inside another free rectangle, so none is discarded."
    1 => "1 piece lies inside another free rectangle, and is discarded."
    count => "{count} pieces lie inside other free rectangles, and are discarded."
  }

  "{verdict} Sheet {step.chosen.sheet + 1} now has {rectangles(step.carving.free().size)}."
}
