// Writes an atlas in the formats that a build can read.
import csv
import json { Json }
import ./atlas { Atlas, Placement }
import ./sprite { Sprite, is_box_for }
import ./sprite_list { Problem }
import ./waste { Usage, sheet_usage, total_usage }

// Where a sprite's own pixels lie, inside its padding. Sheets count from 1, as they do on the page,
// and a rotated sprite has its width and height swapped.
pub data Frame {
  name: Text,
  sheet: Int,
  x: Int,
  y: Int,
  width: Int,
  height: Int,
  rotated: Bool,
  padding: Int,
}

Frame is Json

data Report {
  sheet_width: Int,
  sheet_height: Int,
  total: Usage,
  sheets: List<Usage>,
  too_large: List<Text>,
  skipped_lines: List<Int>,
  frames: List<Frame>,
}

Report is Json

pub fn frame_of(placed: Placement) -> Frame {
  // With its padding put back on each side, a frame is exactly the box that was packed.
  spec box = placed.spot.box
  claim result.x - result.padding == box.left and result.y - result.padding == box.top
  claim if is_box_for(placed.sprite, box, placed.spot.is_rotated) {
    result.x + result.width + result.padding == box.right
      and result.y + result.height + result.padding == box.bottom
  }

  Placement { sprite, spot } = placed
  Frame {
    name: sprite.name,
    sheet: spot.sheet + 1,
    x: spot.box.left + sprite.padding,
    y: spot.box.top + sprite.padding,
    width: if spot.is_rotated { sprite.height } else { sprite.width },
    height: if spot.is_rotated { sprite.width } else { sprite.height },
    rotated: spot.is_rotated,
    padding: sprite.padding,
  }
}

// The report names what was left out, so that a build can refuse an atlas that's incomplete.
pub fn to_json(atlas: Atlas, too_large: [Sprite], problems: [Problem]) -> Text {
  json.pretty(json.encode(Report {
    sheet_width: atlas.bounds.width(),
    sheet_height: atlas.bounds.height(),
    total: total_usage(atlas),
    sheets: List.filled_by(atlas.sheet_count(), sheet => sheet_usage(atlas, sheet)),
    too_large: too_large.map(sprite => sprite.name),
    skipped_lines: problems.map(problem => problem.line),
    frames: atlas.placements.map(frame_of),
  }))
}

pub fn frames_csv(atlas: Atlas) -> Text {
  var writer = csv.Writer.for_programs(',', line_ending: :lf)
  writer.write_row(["name", "sheet", "x", "y", "width", "height", "rotated", "padding"])
  for placed in atlas.placements {
    Frame { name, sheet, x, y, width, height, rotated, padding } = frame_of(placed)
    writer.write_row([
      name,
      "{sheet}",
      "{x}",
      "{y}",
      "{width}",
      "{height}",
      "{rotated}",
      "{padding}",
    ])
  }

  writer.take_text()
}

pub fn waste_csv(atlas: Atlas) -> Text {
  var writer = csv.Writer.for_programs(',', line_ending: :lf)
  writer.write_row(["sheet", "sprites", "sprite_area", "padding_area", "empty_area", "wasted_area"])
  for sheet in 0..atlas.sheet_count() {
    writer.write_row(waste_row("{sheet + 1}", sheet_usage(atlas, sheet)))
  }

  writer.write_row(waste_row("total", total_usage(atlas)))
  writer.take_text()
}

fn waste_row(label: Str, usage: Usage) -> List<Text> {
  Usage { sprites, sprite_area, padding_area, empty_area, wasted_area } = usage
  [label, "{sprites}", "{sprite_area}", "{padding_area}", "{empty_area}", "{wasted_area}"]
}
