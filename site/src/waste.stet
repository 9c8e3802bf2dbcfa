// Where the sheets' pixels went. Whatever isn't a sprite's own pixel is waste, padding included.
// What's trimmed off isn't counted at all.
import fields
import json { Json }
import ./atlas { Atlas, Placement }
import ./coverage { area_on, blank_pixels, boxes_and_blanks_fill_a_sheet }
import ./sprite { Sprite, is_box_for }
import ./trimming { extent }

pub data Usage {
  sprites: Int,
  sprite_area: Int,
  padding_area: Int,
  empty_area: Int,
  wasted_area: Int,
}

pub Usage is Json
pub Usage is fields.Fields

pub fn Usage.area(self) -> Int { @sprite_area + @wasted_area }

// The figures follow from the sprites as they were listed, and from a count of the blank pixels.
spec fn accounts_for(figures: Usage, placements: [Placement], blank: Int) -> Bool {
  figures.sprites == placements.size
    and figures.sprite_area == placements.sum(placed => placed.sprite.width * placed.sprite.height)
    and figures.padding_area == placements.sum(placed => padding_around(placed.sprite))
    and figures.empty_area == blank
    and figures.wasted_area == figures.padding_area + blank
}

// There's a strip along each side, and a square at each corner.
spec fn padding_around(sprite: Sprite) -> Int {
  2 * sprite.padding * (sprite.width + sprite.height) + 4 * sprite.padding * sprite.padding
}

pub fn sheet_usage(atlas: Atlas, sheet: Size, trims: Bool) -> Usage {
  claim accounts_for(
    result,
    atlas.placements.filter(placed => placed.spot.sheet == sheet),
    blank_pixels(atlas.placements, sheet, extent(atlas, sheet, trims)),
  )
  claim result.area() == extent(atlas, sheet, trims).area()

  proof boxes_and_blanks_fill_a_sheet(
    atlas.placements,
    atlas.bounds,
    atlas.free.size,
    sheet,
    extent(atlas, sheet, trims),
  )
  proof filter_sum(
    atlas.placements,
    placed => placed.spot.sheet == sheet,
    placed => placed.spot.box.area(),
  )
  usage(atlas.on_sheet(sheet), extent(atlas, sheet, trims).area())
}

pub fn total_usage(atlas: Atlas, trims: Bool) -> Usage {
  spec sheets = range_list(0, atlas.free.size)
  claim accounts_for(
    result,
    atlas.placements,
    sheets.sum(sheet => blank_pixels(atlas.placements, sheet, extent(atlas, sheet, trims))),
  )
  claim result.area() == sheets.sum(sheet => extent(atlas, sheet, trims).area())

  var area = 0
  for sheet in 0..atlas.sheet_count() {
    invariant area == range_list(0, sheet).sum(done => extent(atlas, done, trims).area())
    invariant area
      == area_on(atlas.placements, 0, sheet) + range_list(0, sheet)
        .sum(done => blank_pixels(atlas.placements, done, extent(atlas, done, trims)))

    shipped = extent(atlas, sheet, trims)
    proof boxes_and_blanks_fill_a_sheet(
      atlas.placements, atlas.bounds, atlas.free.size, sheet, shipped,
    )
    area += shipped.area()
  }

  usage(atlas.placements, area)
}

fn usage(placements: [Placement], area: Int) -> Usage {
  proved require every placed in placements {
    is_box_for(placed.sprite, placed.spot.box, placed.spot.is_rotated)
  }

  claim accounts_for(result, placements, area - placements.sum(placed => placed.spot.box.area()))

  prove every placed in placements {
    placed.spot.box.area() == placed.sprite.area() + padding_around(placed.sprite)
  }

  sprite_area = placements.sum(placed => placed.sprite.area())
  box_area = placements.sum(placed => placed.spot.box.area())
  Usage {
    sprites: placements.size,
    sprite_area,
    padding_area: box_area - sprite_area,
    empty_area: area - box_area,
    wasted_area: area - sprite_area,
  }
}
