// A slow model that knows nothing of splitting or discarding. It works everything out from pixels.
import ./atlas { Placement, Spot }
import ./drawn_plans { sheet_height, sheet_width }
import ./helpers { rect_at }
import ./rect { Rect }
import ./scoring { Rule }
import ./sprite { Sprite }

// There's a (sheet, x, y) for each pixel in use.
pub data Pixels { used: Set<(Int, Int, Int)> = Set(), sheets: Size = 0 }

pub fn painted(placements: [Placement]) -> Pixels {
  var pixels = Pixels {}
  for placed in placements {
    Spot { sheet, box, .. } = placed.spot
    pixels.sheets = max(pixels.sheets, sheet + 1)
    for x in box.left..box.right {
      for y in box.top..box.bottom { pixels.used.add((sheet, x, y)) }
    }
  }

  pixels
}

pub fn Pixels.is_blank(self, sheet: Int, left: Int, top: Int, width: Int, height: Int) -> Bool {
  if left < 0 or top < 0 or left + width > sheet_width or top + height > sheet_height {
    return false
  }

  for x in left..left + width {
    for y in top..top + height {
      if @used.has((sheet, x, y)) { return false }
    }
  }

  true
}

// The width and the height of the sprite's box each way that it may lie, and whether that's
// rotated.
pub fn ways_to_lie(sprite: Sprite) -> List<(Int, Int, Bool)> {
  (width, height) = (sprite.width + 2 * sprite.padding, sprite.height + 2 * sprite.padding)
  var ways: List<(Int, Int, Bool)> = [(width, height, false)]
  if sprite.may_rotate and width != height { ways.push((height, width, true)) }
  ways
}

pub fn Pixels.has_gap(self, sheet: Int, sprite: Sprite) -> Bool {
  for (width, height, _) in ways_to_lie(sprite) {
    for x in 0..sheet_width {
      for y in 0..sheet_height {
        if @is_blank(sheet, x, y, width, height) { return true }
      }
    }
  }

  false
}

// The blank rectangles that can't grow by a pixel in any direction.
pub fn Pixels.free(self, sheet: Int) -> List<Rect> {
  var found = List<Rect>()
  for x in 0..sheet_width {
    for y in 0..sheet_height {
      for width in 1..=sheet_width - x {
        for height in 1..=sheet_height - y {
          if not @is_blank(sheet, x, y, width, height) { break }
          can_grow = @is_blank(sheet, x - 1, y, 1, height)
            or @is_blank(sheet, x + width, y, 1, height)
            or @is_blank(sheet, x, y - 1, width, 1)
            or @is_blank(sheet, x, y + height, width, 1)
          if not can_grow { found.push(rect_at(x, y, width, height)) }
        }
      }
    }
  }

  found
}

pub fn Pixels.spots(self, sprite: Sprite) -> List<Spot> {
  var spots = List<Spot>()
  for sheet in 0..=@sheets {
    if sheet == @sheets and not spots.is_empty() { break }
    for space in @free(sheet) {
      for (width, height, is_rotated) in ways_to_lie(sprite) {
        if space.left + width > space.right or space.top + height > space.bottom { continue }
        spots.push(Spot {
          sheet,
          space,
          box: rect_at(space.left, space.top, width, height),
          is_rotated,
        })
      }
    }
  }

  spots
}

// The lowest is the best.
pub fn model_rank(rule: Rule, spot: Spot) -> (Int, Int, Int) {
  Spot { sheet, space, box, .. } = spot
  (beside, below) = (space.right - box.right, space.bottom - box.bottom)
  left_over = beside * (space.bottom - space.top) + below * (box.right - box.left)
  match rule {
    :short_side => (sheet, min(beside, below), max(beside, below))
    :long_side => (sheet, max(beside, below), min(beside, below))
    :area => (sheet, left_over, min(beside, below))
    :top_left => (sheet, box.bottom, box.left)
  }
}
