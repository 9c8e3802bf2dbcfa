import ./helpers { rect_at }

test "a box in a corner leaves two rectangles, which overlap" {
  carving = carve([rect_at(0, 0, 10, 8)], rect_at(0, 0, 4, 3))
  expect carving.free() == [rect_at(4, 0, 6, 8), rect_at(0, 3, 10, 5)]
}

test "a box in the middle leaves a rectangle on each side" {
  carving = carve([rect_at(0, 0, 10, 8)], rect_at(2, 3, 4, 1))
  expect carving.free()
    == [rect_at(0, 0, 2, 8), rect_at(6, 0, 4, 8), rect_at(0, 0, 10, 3), rect_at(0, 4, 10, 4)]
}

test "a box that fills its space leaves nothing" {
  expect carve([rect_at(0, 0, 10, 8)], rect_at(0, 0, 10, 8)).free().is_empty()
}

test "a space that only shares an edge is untouched, and a piece inside it is discarded" {
  (right, below) = (rect_at(4, 0, 6, 8), rect_at(0, 3, 10, 5))
  expect carve([right, below], rect_at(4, 0, 2, 3)) == Carving {
    untouched: [below],
    touched: [right],
    surviving: [rect_at(6, 0, 4, 8)],
    discarded: [rect_at(4, 3, 6, 5)],
  }
}

test "a piece inside another piece is discarded, whichever was cut first" {
  carving = carve([rect_at(4, 0, 6, 8), rect_at(0, 3, 10, 5)], rect_at(4, 0, 2, 5))
  expect carving.surviving == [rect_at(6, 0, 4, 8), rect_at(0, 3, 4, 5), rect_at(0, 5, 10, 3)]
  expect carving.discarded == [rect_at(6, 3, 4, 5), rect_at(4, 5, 6, 3)]
}
