// How the page writes its numbers.
import ./changes { Difference }
import ./rect { Rect }
import ./sprite { Sprite }

pub fn rect_size(rect: Rect) -> Text { "{rect.width()}×{rect.height()}" }

pub fn rect_place(rect: Rect) -> Text { "{rect_size(rect)} at {rect.left}, {rect.top}" }

pub fn sprite_size(sprite: Sprite) -> Text { "{sprite.width}×{sprite.height}" }

pub fn pixels(area: Int) -> Text { "{area.with_commas()} px²" }

pub fn sheets(count: Int) -> Text { count.with_noun("sheet", "sheets") }

pub fn sprites(count: Int) -> Text { count.with_noun("sprite", "sprites") }

pub fn percent(part: Int, whole: Int) -> Text { "{(100.0 * F64(part) / F64(whole)).to_fixed(1)}%" }

pub fn left_out(too_large: Int, bad_lines: Int) -> Text? {
  var parts = List<Text>()
  if too_large > 0 { parts.push("{sprites(too_large)} too large") }
  if bad_lines > 0 { parts.push("{bad_lines.with_noun("line", "lines")} skipped") }
  if parts.is_empty() { none } else { parts.join(", ") }
}

pub fn new_and_resized(differences: [Difference]) -> Text {
  changed = differences.filter(one => one.change.is_new_or_resized())
  if changed.is_empty() { return "No sprite is new or resized." }
  var parts = changed[..min(changed.size, 3)].map(one => "{one.name} is {one.change.name}")
  if changed.size > 3 {
    parts.push("{(changed.size - 3).with_noun("more is", "more are")} new or resized")
  }

  last = parts.pop() else panic("at least one sprite is named")
  if parts.is_empty() { "{last}." } else { "{parts.join(", ")} and {last}." }
}
