// Ties sums of areas to pixels, for proofs. The waste and the least number of sheets are worked out
// from such sums, which are only right because no boxes overlap.
import ./atlas { Placement, is_clear }
import ./rect { Rect }
import ./sprite { is_box_for }

// Any way to put sprites on some sheets that keeps the brief's rules, whatever method found it.
pub spec fn is_packing(placements: [Placement], bounds: Rect, sheets: Int) -> Bool {
  every step, placed in placements {
    placed.spot.sheet < sheets
      and bounds.contains(placed.spot.box)
      and is_box_for(placed.sprite, placed.spot.box, placed.spot.is_rotated)
      and is_clear(placements[..step], placed.spot.sheet, placed.spot.box)
  }
}

// Counts the pixels that are in no box, one at a time.
pub spec fn blank_pixels(placements: [Placement], sheet: Int, region: Rect) -> Int {
  decreases region.width() + region.height()
  claim result >= 0

  (first, rest) = cut(region) else return if is_clear(placements, sheet, region) { 1 } else { 0 }
  blank_pixels(placements, sheet, first) + blank_pixels(placements, sheet, rest)
}

// Cuts off the first column, or a column's first pixel. A single pixel can't be cut.
spec fn cut(region: Rect) -> (Rect, Rect)? {
  if region.width() > 1 {
    (Rect { ..region, right: region.left + 1 }, Rect { ..region, left: region.left + 1 })
  } else if region.height() > 1 {
    (Rect { ..region, bottom: region.top + 1 }, Rect { ..region, top: region.top + 1 })
  } else {
    none
  }
}

spec fn area_within(placed: Placement, sheet: Int, region: Rect) -> Int {
  box = placed.spot.box
  across = max(min(box.right, region.right) - max(box.left, region.left), 0)
  down = max(min(box.bottom, region.bottom) - max(box.top, region.top), 0)
  if placed.spot.sheet == sheet { across * down } else { 0 }
}

spec fn covered(placements: [Placement], sheet: Int, region: Rect) -> Int {
  placements.sum(placed => area_within(placed, sheet, region))
}

proof fn a_cut_loses_nothing(placements: [Placement], sheet: Int, region: Rect) {
  claim if cut(region) is some((first, rest)) {
    covered(placements, sheet, region)
      == covered(placements, sheet, first) + covered(placements, sheet, rest)
  }

  if placements.size > 0 {
    a_cut_loses_nothing(placements[..placements.size - 1], sheet, region)
  }
}

proof fn a_pixel_is_covered_once(
  placements: [Placement],
  bounds: Rect,
  sheets: Int,
  sheet: Int,
  pixel: Rect,
) {
  require is_packing(placements, bounds, sheets) and cut(pixel) is none
  claim covered(placements, sheet, pixel) == if is_clear(placements, sheet, pixel) { 0 } else { 1 }

  if placements.size > 0 {
    a_pixel_is_covered_once(placements[..placements.size - 1], bounds, sheets, sheet, pixel)
  }
}

proof fn pixels_are_covered_or_blank(
  placements: [Placement],
  bounds: Rect,
  sheets: Int,
  sheet: Int,
  region: Rect,
) {
  require is_packing(placements, bounds, sheets)
  decreases region.width() + region.height()
  claim covered(placements, sheet, region) + blank_pixels(placements, sheet, region)
    == region.area()

  if cut(region) is some((first, rest)) {
    a_cut_loses_nothing(placements, sheet, region)
    pixels_are_covered_or_blank(placements, bounds, sheets, sheet, first)
    pixels_are_covered_or_blank(placements, bounds, sheets, sheet, rest)
  } else {
    // This is where it matters that no two boxes overlap.
    a_pixel_is_covered_once(placements, bounds, sheets, sheet, region)
  }
}

// The area of the boxes on the sheets from `first` up to, but not including, `end`.
pub spec fn area_on(placements: [Placement], first: Int, end: Int) -> Int {
  placements.sum(placed => if first <= placed.spot.sheet < end {
    placed.spot.box.area()
  } else {
    0
  })
}

// `region` is the whole sheet, or any part of it that has all of its boxes.
pub proof fn boxes_and_blanks_fill_a_sheet(
  placements: [Placement],
  bounds: Rect,
  sheets: Int,
  sheet: Int,
  region: Rect,
) {
  require is_packing(placements, bounds, sheets)
  require every placed in placements {
    if placed.spot.sheet == sheet { region.contains(placed.spot.box) }
  }

  claim area_on(placements, sheet, sheet + 1) + blank_pixels(placements, sheet, region)
    == region.area()

  pixels_are_covered_or_blank(placements, bounds, sheets, sheet, region)
}

// Counts the blank pixels on all of the sheets.
pub spec fn blank_pixels_on(placements: [Placement], sheets: Int, bounds: Rect) -> Int {
  claim result >= 0

  range_list(0, sheets).sum(sheet => blank_pixels(placements, sheet, bounds))
}

proof fn first_sheets_hold_their_boxes(
  placements: [Placement],
  bounds: Rect,
  sheets: Int,
  end: Int,
) {
  require is_packing(placements, bounds, sheets) and end >= 0
  claim area_on(placements, 0, end) + blank_pixels_on(placements, end, bounds)
    == end * bounds.area()

  if end > 0 {
    first_sheets_hold_their_boxes(placements, bounds, sheets, end - 1)
    boxes_and_blanks_fill_a_sheet(placements, bounds, sheets, end - 1, bounds)
  }
}

pub proof fn sheets_hold_their_boxes(placements: [Placement], bounds: Rect, sheets: Size) {
  require is_packing(placements, bounds, sheets)

  spec area = placements.sum(placed => placed.spot.box.area())
  claim area + blank_pixels_on(placements, sheets, bounds) == sheets * bounds.area()
  claim area == placements.map(placed => placed.sprite).sum(sprite => sprite.box_area())

  prove every placed in placements { placed.spot.box.area() == placed.sprite.box_area() }
  first_sheets_hold_their_boxes(placements, bounds, sheets, sheets)
}
