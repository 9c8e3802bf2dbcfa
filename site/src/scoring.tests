import ./helpers { frames_of, on_square, rect_at }

const roomy = Spot {
  sheet: 0,
  space: rect_at(3, 5, 20, 10),
  box: rect_at(3, 5, 4, 8),
  is_rotated: false,
}

expect Rule.short_side.score(roomy) == (2, 16)
expect Rule.long_side.score(roomy) == (16, 2)
expect Rule.area.score(roomy) == (168, 2)
expect Rule.top_left.score(roomy) == (13, 3)

test "a loose fit on an earlier sheet beats a perfect one on a later sheet" (rule: Rule) {
  perfect = Spot {
    sheet: 1,
    space: rect_at(0, 0, 4, 8),
    box: rect_at(0, 0, 4, 8),
    is_rotated: false,
  }

  expect rule.rank(roomy) < rule.rank(perfect)
}

test "where scores tie, a sprite goes beside the last before below it, and isn't rotated" {
  expect frames_of(on_square("a 50x50\nb 50x50\nc 50x50"))
    == ["a,1,0,0,50,50,false,0", "b,1,50,0,50,50,false,0", "c,1,0,50,50,50,false,0"]
  expect frames_of(on_square("a 20x40 rotate")) == ["a,1,0,0,20,40,false,0"]
}
