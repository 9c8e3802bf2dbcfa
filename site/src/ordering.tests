const mixed: List<Sprite> = [
  Sprite { name: "dot", width: 1, height: 1, padding: 2 },
  Sprite { name: "pole", width: 1, height: 9 },
  Sprite { name: "block", width: 6, height: 6 },
  Sprite { name: "beam", width: 8, height: 2 },
]

fn names(order: Order) -> Text {
  order.arrange(mixed, ["beam", "deleted", "pole"]).map(sprite => sprite.name).join(" ")
}

expect names(:area) == "block dot beam pole"
expect names(:long_side) == "pole beam block dot"
expect names(:height) == "pole block dot beam"
expect names(:width) == "beam block dot pole"
expect names(:listed) == "dot pole block beam"
expect names(:by_hand) == "beam pole dot block"
