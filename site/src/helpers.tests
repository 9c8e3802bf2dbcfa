// Projects and files that several tests share.
import ./build { Build, read_build }
import ./exporting { frames_csv }
import ./plan { Plan }
import ./project { Project }
import ./rect { Rect, Side }
import ./sprite { Defaults }

pub fn rect_at(x: Int, y: Int, width: Int, height: Int) -> Rect {
  Rect { left: x, top: y, right: x + width, bottom: y + height }
}

// Most tests use this list, on sheets of 100 by 80, since it's small enough to pack by hand.
//
//   step  sprite  sheet  box at   free rectangles afterward
//   1     wall    1      0, 0     40×80 at 60,0 and 100×50 at 0,30
//   2     crate   1      60, 0    60×50 at 0,30 and 100×40 at 0,40 and 2×80 at 98,0
//   3     bridge  2      0, 0     (it needed 90×44)
//   4     coin    1      0, 40    (rotated)
pub const yard_list = "wall 60x30\ncrate 34x36 pad 2\nbridge 88x42 pad 1\ncoin 38x10 rotate"

pub const yard = Project { list: yard_list, sheet_width: 100, sheet_height: 80, order: :listed }

pub fn plan_of(project: Project) -> Plan { project.plan(project.reading().sprites) }

// The peg scores best under the wall, where it takes the floor's room. It also fits beside the
// wall.
pub const trap = Project { ..yard, list: "wall 60x50\npeg 20x25\nfloor 100x30\ndot 5x5" }

// This is as much of a PNG file as has its size.
pub fn png(width: u32, height: u32) -> List<u8> {
  var bytes: List<u8> = [0x89, 0x50, 0x4e, 0x47, 0x0d, 0x0a, 0x1a, 0x0a, 0, 0, 0, 13]
  bytes.extend("IHDR")
  bytes.put_be32(width)
  bytes.put_be32(height)
  bytes
}

// A JSON export with only what's read of it. Each frame is a row of the coordinates export.
pub fn export_of(rows: [Str], width: Int = 100, height: Int = 100) -> Text {
  titles = ["sheet", "x", "y", "width", "height", "rotated", "padding"]
  frames = rows.map(row => {
    cells = row.split(',').list()
    members = List.filled_by(titles.size, at => "\"{titles[at]}\":{cells[at + 1]}")
    "\{\"name\":\"{cells[0]}\",{members.join(",")}}"
  })

  "\{\"sheet_width\":{width},\"sheet_height\":{height},\"frames\":[{frames.join(",")}]}"
}

pub const square = Project { sheet_width: 100, sheet_height: 100 }

// The packing of `before` is made the last build, and then the list is changed.
pub fn changed_from(before: Str, after: Str, settings: Project = square) -> Project {
  project = Project { ..settings, list: before }
  Project { ..project.starting_from(Build.of(plan_of(project).pack())), list: after }
}

pub fn loaded(rows: [Str], list: Str) -> Project {
  Project { list }.starting_from(read_build(export_of(rows)))
}

// The peg is kept in the middle of the sheet, where it leaves the floor no room.
pub fn peg_in_the_way() -> Project {
  loaded(["peg,1,40,40,20,20,false,0"], "peg 20x20\nfloor 100x70")
}

// The lines of a CSV export, below its titles.
pub fn rows_of(text: Str) -> List<Text> { text.lines()[1..].map(row => "{row}") }

pub fn frames_of(project: Project) -> List<Text> { rows_of(frames_csv(plan_of(project).pack())) }

pub fn on_square(list: Str, defaults: Defaults = Defaults {}) -> Project {
  Project { ..square, list, defaults }
}

pub fn trimmed(list: Str, side: Side = 256) -> Project {
  Project { list, sheet_width: side, sheet_height: side, trims_last_sheet: true }
}

// One small sprite spills onto a second large sheet.
pub const sky = Project {
  list: "sky 2048x2048\nicon 68x172",
  sheet_width: 2048,
  sheet_height: 2048,
}
