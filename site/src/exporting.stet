// Writes an atlas in the formats that a build can read.
import csv
import json { Json }
import ./atlas { Atlas }
import ./changes { Difference, names_with }
import ./frame { Frame, frame_of }
import ./reading/sprite_list { Problem }
import ./sprite { Sprite }
import ./trimming { extent }
import ./waste { Usage, sheet_usage, total_usage }

data ChangedNames { new: List<Text>, removed: List<Text>, resized: List<Text>, moved: List<Text> }
ChangedNames is Json

// With trimming off, `width` and `height` are left out. Usage's fields are repeated, since JSON
// that has a `format.Flat` can't be proved to read back.
data SheetReport {
  sprites: Int,
  sprite_area: Int,
  padding_area: Int,
  empty_area: Int,
  wasted_area: Int,
  width: Int?,
  height: Int?,
}

SheetReport is Json

// With no last build, `changes` is left out.
data Report {
  sheet_width: Int,
  sheet_height: Int,
  total: Usage,
  sheets: List<SheetReport>,
  too_large: List<Text>,
  skipped_lines: List<Int>,
  changes: ChangedNames?,
  frames: List<Frame>,
}

Report is Json

fn sheet_report(atlas: Atlas, sheet: Size, trims: Bool) -> SheetReport {
  spec usage = sheet_usage(atlas, sheet, trims)
  claim result.sprites == usage.sprites and result.sprite_area == usage.sprite_area
  claim result.padding_area == usage.padding_area and result.empty_area == usage.empty_area
  claim result.wasted_area == usage.wasted_area

  spec shipped = extent(atlas, sheet, trims)
  claim if trims {
    result.width == shipped.right - shipped.left and result.height == shipped.bottom - shipped.top
  } else {
    result.width is none and result.height is none
  }

  Usage { sprites, sprite_area, padding_area, empty_area, wasted_area } =
    sheet_usage(atlas, sheet, trims)
  size = extent(atlas, sheet, trims)
  SheetReport {
    sprites,
    sprite_area,
    padding_area,
    empty_area,
    wasted_area,
    width: if trims { size.width() } else { none },
    height: if trims { size.height() } else { none },
  }
}

// The report names what was left out, so that a build can refuse an atlas that's incomplete.
fn report_of(
  atlas: Atlas,
  too_large: [Sprite],
  problems: [Problem],
  differences: List<Difference>?,
  trims: Bool,
) -> Report {
  claim result.sheet_width == atlas.bounds.right - atlas.bounds.left
  claim result.sheet_height == atlas.bounds.bottom - atlas.bounds.top
  claim result.total == total_usage(atlas, trims) and result.sheets.size == atlas.free.size
  claim every sheet, entry in result.sheets { entry == sheet_report(atlas, sheet, trims) }
  claim result.too_large == too_large.map(sprite => sprite.name)
  claim result.skipped_lines == problems.map(problem => Int(problem.line))
  claim result.frames == atlas.placements.map(frame_of)
  claim (result.changes is none) == (differences is none)
  claim if result.changes is some(names) and differences is some(all) {
    (names.new, names.removed) == (names_with(all, :new), names_with(all, :removed))
      and (names.resized, names.moved) == (names_with(all, :resized), names_with(all, :moved))
  }

  Report {
    sheet_width: atlas.bounds.width(),
    sheet_height: atlas.bounds.height(),
    total: total_usage(atlas, trims),
    sheets: List.filled_by(atlas.sheet_count(), sheet => sheet_report(atlas, sheet, trims)),
    too_large: too_large.map(sprite => sprite.name),
    skipped_lines: problems.map(problem => problem.line),
    changes: differences.map(all => ChangedNames {
      new: names_with(all, :new),
      removed: names_with(all, :removed),
      resized: names_with(all, :resized),
      moved: names_with(all, :moved),
    }),
    frames: atlas.placements.map(frame_of),
  }
}

pub proof fn trimming_changes_only_the_last_sheet(
  atlas: Atlas,
  too_large: [Sprite],
  problems: [Problem],
  differences: List<Difference>?,
) {
  claim if report_of(atlas, too_large, problems, differences, false) returns whole
      and report_of(atlas, too_large, problems, differences, true) returns trimmed {
    trimmed == Report { ..whole, total: trimmed.total, sheets: trimmed.sheets }
      and trimmed.sheets.size == whole.sheets.size
      and every sheet in 0..whole.sheets.size - 1 {
        trimmed.sheets[sheet] == SheetReport {
          ..whole.sheets[sheet],
          width: whole.sheet_width,
          height: whole.sheet_height,
        }
      }
  }
}

// A build makes each sheet the size that the report gives, so that has to be what the figures add
// up to, and has to hold every frame with its padding.
pub proof fn sheets_are_as_exported(
  atlas: Atlas,
  too_large: [Sprite],
  problems: [Problem],
  differences: List<Difference>?,
  trims: Bool,
) {
  require atlas.bounds.left == 0 and atlas.bounds.top == 0
  claim if report_of(atlas, too_large, problems, differences, trims) returns report {
    every at, entry in report.sheets {
      (width, height) = (entry.width else report.sheet_width, entry.height else report.sheet_height)
      entry.sprite_area + entry.padding_area + entry.empty_area == width * height
        and every frame in report.frames {
          if frame.sheet == at + 1 {
            frame.x + frame.width + frame.padding <= width
              and frame.y + frame.height + frame.padding <= height
          }
        }
    }
  }
}

pub fn to_json(
  atlas: Atlas,
  too_large: [Sprite],
  problems: [Problem],
  differences: List<Difference>?,
  trims: Bool,
) -> Text {
  claim json.means(result, report_of(atlas, too_large, problems, differences, trims))

  json.pretty(json.encode(report_of(atlas, too_large, problems, differences, trims)))
}

pub fn frames_csv(atlas: Atlas) -> Text {
  spec rows = csv.rows(result, ',')
  claim rows.size == atlas.placements.size + 1
  claim rows[0] is ["name", "sheet", "x", "y", "width", "height", "rotated", "padding"]
  claim every at, placed in atlas.placements { spells_frame(rows[at + 1], frame_of(placed)) }

  titles: List<Text> = ["name", "sheet", "x", "y", "width", "height", "rotated", "padding"]
  csv_of([titles] + atlas.placements.map(placed => frame_row(frame_of(placed))))
}

spec fn spells_frame(cells: [Text], frame: Frame) -> Bool {
  cells is [name, sheet, x, y, width, height, rotated, padding]
    and name == frame.name
    and parsed_int(sheet) == some(frame.sheet)
    and (parsed_int(x), parsed_int(y)) == (some(frame.x), some(frame.y))
    and (parsed_int(width), parsed_int(height)) == (some(frame.width), some(frame.height))
    and rotated == (if frame.rotated { "true" } else { "false" })
    and parsed_int(padding) == some(frame.padding)
}

fn frame_row(frame: Frame) -> List<Text> {
  claim spells_frame(result, frame)

  Frame { name, sheet, x, y, width, height, rotated, padding } = frame
  [name, "{sheet}", "{x}", "{y}", "{width}", "{height}", "{rotated}", "{padding}"]
}

pub fn waste_csv(atlas: Atlas, trims: Bool) -> Text {
  spec rows = csv.rows(result, ',')
  claim rows.size == atlas.free.size + 2
  claim every row in rows {
    row.size == if trims { 8 } else { 6 }
  }

  claim rows[0]
    is ["sheet", "sprites", "sprite_area", "padding_area", "empty_area", "wasted_area", ..]
  claim if trims { rows[0] is [.., "width", "height"] }
  claim every sheet in 1..=atlas.free.size {
    entry = sheet_report(atlas, sheet - 1, trims)
    spells_usage(rows[sheet], sheet_usage(atlas, sheet - 1, trims))
      and parsed_int(rows[sheet][0]) == some(sheet)
      and if trims {
        parsed_int(rows[sheet][6]) == entry.width and parsed_int(rows[sheet][7]) == entry.height
      }
  }

  spec total = rows[rows.size - 1]
  claim spells_usage(total, total_usage(atlas, trims)) and total[0] == "total"
  claim if trims { total is [.., "", ""] }

  var titles: List<Text> = [
    "sheet", "sprites", "sprite_area", "padding_area", "empty_area", "wasted_area",
  ]
  var total_row = usage_row("total", total_usage(atlas, trims))
  if trims {
    titles += ["width", "height"]
    total_row += ["", ""]
  }

  sheet_rows = List.filled_by(atlas.sheet_count(), sheet => {
    sheet_row("{sheet + 1}", sheet_report(atlas, sheet, trims))
  })

  csv_of([titles] + sheet_rows + [total_row])
}

spec fn spells_usage(cells: [Text], usage: Usage) -> Bool {
  cells is [_, sprites, sprite_area, padding_area, empty_area, wasted_area, ..]
    and parsed_int(sprites) == some(usage.sprites)
    and parsed_int(sprite_area) == some(usage.sprite_area)
    and parsed_int(padding_area) == some(usage.padding_area)
    and parsed_int(empty_area) == some(usage.empty_area)
    and parsed_int(wasted_area) == some(usage.wasted_area)
}

fn sheet_row(label: Str, report: SheetReport) -> List<Text> {
  SheetReport { sprites, sprite_area, padding_area, empty_area, wasted_area, .. } = report
  row = usage_row(label, Usage { sprites, sprite_area, padding_area, empty_area, wasted_area })
  (some(width), some(height)) = (report.width, report.height) else return row
  row + ["{width}", "{height}"]
}

fn usage_row(label: Str, usage: Usage) -> List<Text> {
  claim spells_usage(result, usage) and result[0] == label and result.size == 6

  Usage { sprites, sprite_area, padding_area, empty_area, wasted_area } = usage
  [label, "{sprites}", "{sprite_area}", "{padding_area}", "{empty_area}", "{wasted_area}"]
}

fn csv_of(rows: [List<Text>]) -> Text {
  proved require every row in rows { not row.is_empty() }

  // A reader finds just these cells, whatever commas, quotes or line breaks they have.
  claim csv.rows(result, ',') == rows

  var writer = csv.Writer.for_programs(',', line_ending: :lf)
  for at, row in rows {
    invariant csv.is_written_table(writer.pending_text(), rows[..at], ',', false)

    spec before = writer.pending_text()
    writer.write_row(row)
    proof csv.written_table_grows(writer.pending_text(), before, rows, at, writer)
  }

  proof csv.written_table_reads_back(writer.pending_text(), rows, ',', false)
  writer.take_text()
}
