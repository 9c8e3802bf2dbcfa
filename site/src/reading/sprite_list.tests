test "a bad line is reported by its number, and the others are still read" {
  reading = read_list("coin_2 8x8\n\ncoin 4x4 x3\ngem 2x2", Defaults {})
  expect reading.sprites.map(sprite => sprite.name) == ["coin_2", "gem"]
  expect reading.problems
    == [Problem { line: 3, message: "There's already a sprite called coin_2." }]
}

test "the sprite after the limit is refused" {
  reading = read_list("a 1x1 x1000\nb 1x1", Defaults {})
  expect reading.sprites.size == 1000
  expect reading.problems
    == [Problem { line: 2, message: "A list can have at most 1,000 sprites." }]
}

test "any text can be read, and gives no name twice" (text: Text) {
  names = read_list(text, Defaults {}).sprites.map(sprite => sprite.name)
  expect Set.of(names).size == names.size
}
