// Generated plans, with pins, on sheets that are small enough to paint.
import ./atlas { Atlas }
import ./plan { Pin, Plan }
import ./rect { Rect }
import ./scoring { Rule }
import ./sprite { Sprite }

pub const sheet_width = 8
pub const sheet_height = 6

pub type Small = Int where 1 <= it <= 7
pub type Thin = Int where 0 <= it <= 1

// An `offered` pin is at one of its step's spots. A `stray` one is as an edit to the list leaves
// it.
pub type DrawnPin = offered(u8) | stray(sheet: Thin, column: Small, row: Small, is_rotated: Bool)

pub data Shape { width: Small, height: Small, padding: Thin, may_rotate: Bool, pin: DrawnPin? }

pub fn drawn_plan(shapes: [Shape], rule: Rule) -> Plan {
  drawn_plan_after(Atlas(Rect.sized(sheet_width, sheet_height)), shapes, rule)
}

pub fn drawn_plan_after(kept: Atlas, shapes: [Shape], rule: Rule) -> Plan {
  var plan = Plan { kept, sprites: [], rule }
  for at, shape in shapes {
    Shape { width, height, padding, may_rotate, pin } = shape
    sprite = Sprite { name: "s{at}", width, height, padding, may_rotate }
    match pin {
      some(:offered(choice)) => {
        spots = plan.pack().spots(sprite)
        if not spots.is_empty() {
          plan.pins[sprite.name] = Pin.at(spots[Int(choice) % spots.size])
        }
      }
      some(:stray(sheet, column, row, is_rotated)) => {
        plan.pins[sprite.name] = Pin { sheet, left: column - 1, top: row - 1, is_rotated }
      }
      none => {}
    }

    plan.sprites.push(sprite)
  }

  plan
}
