// Cuts the last sheet down from the right and the bottom. This comes after packing, so the atlas
// itself still has whole sheets.
import ./atlas { Atlas }
import ./rect { Coordinate, Rect, Side }

// The part of a sheet that's shipped.
pub fn extent(atlas: Atlas, sheet: Size, trims: Bool) -> Rect {
  // No sprite is cut, nor is its padding, and no sheet grows or has its origin moved.
  claim every placed in atlas.placements {
    if placed.spot.sheet == sheet { result.contains(placed.spot.box) }
  }

  claim atlas.bounds.contains(result)
  claim (result.left, result.top) == (atlas.bounds.left, atlas.bounds.top)

  spec on_sheet = atlas.placements.filter(placed => placed.spot.sheet == sheet)
  claim if trims and sheet == atlas.free.size - 1 {
    is_trimmed_side(result.right, on_sheet.map(placed => placed.spot.box.right), atlas.bounds.right)
      and is_trimmed_side(
        result.bottom,
        on_sheet.map(placed => placed.spot.box.bottom),
        atlas.bounds.bottom,
      )
  } else {
    result == atlas.bounds
  }

  if not trims or sheet != atlas.sheet_count() - 1 { return atlas.bounds }
  last = atlas.on_sheet(sheet)
  Rect {
    ..atlas.bounds,
    right: trimmed_side(last.map(placed => placed.spot.box.right), atlas.bounds.right),
    bottom: trimmed_side(last.map(placed => placed.spot.box.bottom), atlas.bounds.bottom),
  }
}

// Of the powers of two and the set side, it's the least that reaches every box's far edge.
spec fn is_trimmed_side(side: Int, edges: [Coordinate], set_side: Int) -> Bool {
  (side.is_power_of_two() or side == set_side)
    and side <= set_side
    and edges.all(edge => edge <= side)
    and every smaller in 1..side {
      if smaller.is_power_of_two() { edges.any(edge => edge > smaller) }
    }
}

fn trimmed_side(edges: [Coordinate], set_side: Side) -> Side {
  claim if edges.all(edge => edge <= set_side) { is_trimmed_side(result, edges, set_side) }

  needed = edges.max() else panic("no sheet is empty")
  min(1 << (needed - 1).bit_width(), set_side)
}
