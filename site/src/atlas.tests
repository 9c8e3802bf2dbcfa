import ./helpers { rect_at }

const plank = Sprite { name: "plank", width: 6, height: 2, padding: 1 }

fn with_one_plank(width: Int, height: Int) -> Atlas {
  var atlas = Atlas(Rect.sized(width, height))
  atlas.place(plank, atlas.spots(plank)[0])
  atlas
}

test "the first sprite opens a sheet, and takes its padding with it" {
  atlas = with_one_plank(12, 8)
  expect atlas.placements.map(placed => placed.spot.box) == [rect_at(0, 0, 8, 4)]
  expect atlas.free == [[rect_at(8, 0, 4, 8), rect_at(0, 4, 12, 4)]]
}

test "a sprite is offered a rotated spot only if it may rotate" {
  atlas = with_one_plank(12, 8)
  expect atlas.spots(plank).map(spot => spot.box) == [rect_at(0, 4, 8, 4)]
  expect atlas.spots(Sprite { ..plank, may_rotate: true }).map(spot => (spot.box, spot.is_rotated))
    == [(rect_at(8, 0, 4, 8), true), (rect_at(0, 4, 8, 4), false)]
}

test "one pixel decides whether a new sheet is offered" {
  expect with_one_plank(8, 8).spots(plank).map(spot => spot.sheet) == [0]
  expect with_one_plank(8, 7).spots(plank).map(spot => spot.sheet) == [1]
}

test "a sprite whose padding makes it too large is offered nothing" {
  expect Atlas(Rect.sized(7, 7)).spots(plank).is_empty()
}
