import ./drawn_lists { Few }
import ./helpers { plan_of }
import ./project { Project }

const mixed: List<Sprite> = [
  Sprite { name: "dot", width: 1, height: 1, padding: 2 },
  Sprite { name: "pole", width: 1, height: 9 },
  Sprite { name: "block", width: 6, height: 6 },
  Sprite { name: "beam", width: 8, height: 2 },
]

fn names(order: Order) -> Text {
  order.arrange(mixed, ["beam", "deleted", "pole"]).map(sprite => sprite.name).join(" ")
}

expect names(:area) == "block dot beam pole"
expect names(:long_side) == "pole beam block dot"
expect names(:height) == "pole block dot beam"
expect names(:width) == "beam block dot pole"
expect names(:listed) == "dot pole block beam"
expect names(:by_hand) == "beam pole dot block"

fn placed_by(order: Order) -> Text {
  list = "a 6x2\nb 2x6\nc 6x4\nd 4x6"
  atlas = plan_of(Project { list, sheet_width: 100, sheet_height: 100, order }).pack()
  atlas.placements.map(placed => placed.sprite.name).join(" ")
}

test placed_by {
  :area      => "c d a b"
  :long_side => "c d a b"
  :height    => "d b c a"
  :width     => "c a d b"
}

// This is taken from README.md, and shares nothing with `arrange`.
fn goes_first(order: Order, a: Sprite, b: Sprite) -> Bool {
  (a_wide, a_tall) = (a.width + 2 * a.padding, a.height + 2 * a.padding)
  (b_wide, b_tall) = (b.width + 2 * b.padding, b.height + 2 * b.padding)
  (a_long, b_long) = (max(a_wide, a_tall), max(b_wide, b_tall))
  match order {
    :area => a_wide * a_tall > b_wide * b_tall
    :long_side => a_long > b_long or (a_long == b_long and a_wide + a_tall > b_wide + b_tall)
    :height => a_tall > b_tall or (a_tall == b_tall and a_wide > b_wide)
    :width => a_wide > b_wide or (a_wide == b_wide and a_tall > b_tall)
    :listed | :by_hand => false
  }
}

// With so few sizes, most lists have ties. The names run backward, so that they can't settle one.
test "of two sprites, the later goes first only if its order says so" (
  shapes: [(Few, Few, Few, Bool); 8],
) {
  order = each(Order.all)
  sprites = List.filled_by(8, at => {
    (width, height, padding, may_rotate) = shapes[at]
    Sprite { name: "s{8 - at}", width: width + 1, height: height + 1, padding, may_rotate }
  })

  arranged = order.arrange(sprites, [])
  for at, later in sprites {
    for earlier in sprites[..at] {
      later_place = arranged.find(later) else panic("it was dropped")
      expect arranged[later_place..].has(earlier) == goes_first(order, later, earlier)
    }
  }
}
