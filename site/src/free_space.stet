// The heart of the maximal rectangles method: what placing one box does to a sheet's free
// rectangles, which may overlap each other.
import ./rect { Rect }

// The box missed the `untouched` rectangles, and split each `touched` one into pieces. A piece that
// lies inside another free rectangle is `discarded`, and the rest are `surviving`.
pub data Carving {
  untouched: List<Rect>,
  touched: List<Rect>,
  surviving: List<Rect>,
  discarded: List<Rect>,
}

pub fn Carving.free(self) -> List<Rect> { @untouched + @surviving }

pub fn Carving.pieces(self) -> List<Rect> { @surviving + @discarded }

pub fn covers(spaces: [Rect], rect: Rect) -> Bool { spaces.any(space => space.contains(rect)) }

pub spec fn has_no_redundancy(spaces: [Rect]) -> Bool {
  every i, outer in spaces {
    every j, inner in spaces { i == j or not outer.contains(inner) }
  }
}

// A piece is the whole of the space to the left of the box, to its right, above it or below it.
spec fn is_piece(piece: Rect, space: Rect, box: Rect) -> Bool {
  edges = (piece.left, piece.top, piece.right, piece.bottom)
  edges == (space.left, space.top, box.left, space.bottom)
    or edges == (box.right, space.top, space.right, space.bottom)
    or edges == (space.left, space.top, space.right, box.top)
    or edges == (space.left, box.bottom, space.right, space.bottom)
}

fn split(space: Rect, box: Rect) -> List<Rect> {
  require space.overlaps(box)
  claim every piece: Rect {
    result.count_of(piece) == if is_piece(piece, space, box) { 1 } else { 0 }
  }

  claim every piece in result { space.contains(piece) and not piece.overlaps(box) }
  claim every piece in result { piece.meets(box) }
  claim every rect: Rect {
    if space.contains(rect) and not rect.overlaps(box) { covers(result, rect) }
  }

  var pieces = List<Rect>()
  if space.left < box.left { pieces.push(Rect { ..space, right: box.left }) }
  if box.right < space.right { pieces.push(Rect { ..space, left: box.right }) }
  if space.top < box.top { pieces.push(Rect { ..space, bottom: box.top }) }
  if box.bottom < space.bottom { pieces.push(Rect { ..space, top: box.bottom }) }
  pieces
}

proof fn counts_pieces(spaces: [Rect], box: Rect, piece: Rect) {
  require every space in spaces { space.overlaps(box) }
  claim spaces.flat_map(space => split(space, box)).count_of(piece)
    == spaces.count(space => is_piece(piece, space, box))

  if spaces.size > 0 { counts_pieces(spaces[..spaces.size - 1], box, piece) }
}

pub fn carve(free: [Rect], box: Rect) -> Carving {
  // Just the box is taken away. Whatever had room and is clear of the box still has room.
  claim every space in result.free() { covers(free, space) and not space.overlaps(box) }
  claim every rect: Rect {
    if covers(free, rect) and not rect.overlaps(box) { covers(result.free(), rect) }
  }

  claim if has_no_redundancy(free) { has_no_redundancy(result.free()) }

  // Each piece of each touched rectangle either survives or is discarded, and is discarded only if
  // it lies inside a rectangle that's still free.
  claim result.untouched == free.filter(space => not space.overlaps(box))
  claim result.touched == free.filter(space => space.overlaps(box))
  claim every piece: Rect {
    result.surviving.count_of(piece) + result.discarded.count_of(piece)
      == result.touched.count(space => is_piece(piece, space, box))
  }

  claim every piece in result.discarded { covers(result.free(), piece) }

  untouched = free.filter(space => not space.overlaps(box))
  touched = free.filter(space => space.overlaps(box))
  pieces = touched.flat_map(space => split(space, box))
  (surviving, discarded) = prune(pieces, untouched, box)

  prove every piece: Rect {
    pieces.count_of(piece) == touched.count(space => is_piece(piece, space, box))
  } by {
    counts_pieces(touched, box, piece)
  }

  // Each piece comes from a touched space, and between them the pieces lose none of its room.
  prove every piece in pieces { covers(touched, piece) and not piece.overlaps(box) }
  prove every piece in surviving { covers(touched, piece) and not piece.overlaps(box) }
  prove every rect: Rect {
    if covers(touched, rect) and not rect.overlaps(box) { covers(pieces, rect) }
  }

  prove every rect: Rect {
    if covers(pieces, rect) { covers(untouched, rect) or covers(surviving, rect) }
  }

  prove if has_no_redundancy(free) { has_no_redundancy(untouched) }

  // No untouched space lay inside a touched one, so none lies inside a piece.
  prove if has_no_redundancy(free) {
    every space in untouched { not covers(touched, space) }
  }

  prove if has_no_redundancy(free) {
    every space in untouched { not covers(surviving, space) }
  }

  Carving { untouched, touched, surviving, discarded }
}

// Sorts the pieces into those that survive and those to discard. An untouched rectangle never needs
// discarding: if it lay inside a piece, it would have lain inside the space that was split.
fn prune(pieces: [Rect], untouched: [Rect], box: Rect) -> (List<Rect>, List<Rect>) {
  proved require every piece in pieces { piece.meets(box) }
  claim every piece in result.0 { pieces.has(piece) and not covers(untouched, piece) }
  claim every piece in pieces { covers(untouched, piece) or covers(result.0, piece) }
  claim has_no_redundancy(result.0)
  claim every piece: Rect {
    result.0.count_of(piece) + result.1.count_of(piece) == pieces.count_of(piece)
  }

  // Kept sprites can leave thousands of free rectangles, and only these few can hold a piece.
  neighbors = untouched.filter(space => space.meets(box))
  prove every piece in pieces { covers(neighbors, piece) == covers(untouched, piece) }

  var surviving = List<Rect>(), discarded = List<Rect>()
  for piece in pieces {
    if covers(neighbors, piece) or covers(surviving, piece) {
      discarded.push(piece)
    } else {
      discarded.append(surviving.filter(other => piece.contains(other)))
      surviving.retain(other => not piece.contains(other))
      surviving.push(piece)
    }
  }

  (surviving, discarded)
}
