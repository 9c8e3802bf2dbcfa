// Where the sheets' pixels went. Whatever isn't a sprite's own pixel is waste, padding included.
import fields
import json { Json }
import ./atlas { Atlas, Placement }

pub data Usage {
  sprites: Int,
  sprite_area: Int,
  padding_area: Int,
  empty_area: Int,
  wasted_area: Int,
}

pub Usage is Json
pub Usage is fields.Fields

pub fn Usage.area(self) -> Int { @sprite_area + @wasted_area }

pub fn sheet_usage(atlas: Atlas, sheet: Int) -> Usage {
  usage(atlas.on_sheet(sheet), atlas.bounds.area())
}

pub fn total_usage(atlas: Atlas) -> Usage {
  usage(atlas.placements, atlas.sheet_count() * atlas.bounds.area())
}

fn usage(placements: [Placement], area: Int) -> Usage {
  sprite_area = placements.sum(placed => placed.sprite.area())
  box_area = placements.sum(placed => placed.spot.box.area())
  Usage {
    sprites: placements.size,
    sprite_area,
    padding_area: box_area - sprite_area,
    empty_area: area - box_area,
    wasted_area: area - sprite_area,
  }
}
