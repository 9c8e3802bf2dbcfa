// Follows a project all the way to the files that are exported.
import csv
import json
import ./build { read_build }
import ./drawn_builds { Entry, drawn_kept }
import ./drawn_lists { Few, Length, Line, drawn_list }
import ./drawn_plans { Shape, drawn_plan_after }
import ./exporting { frames_csv, to_json, waste_csv }
import ./helpers { changed_from, frames_of, loaded, peg_in_the_way, plan_of, square }

// These are the files as a build would declare them, so that renaming a field fails a test.
data ReadFrame {
  name: Text,
  sheet: Int,
  x: Int,
  y: Int,
  width: Int,
  height: Int,
  rotated: Bool,
  padding: Int,
}

data ReadUsage {
  sprites: Int,
  sprite_area: Int,
  padding_area: Int,
  empty_area: Int,
  wasted_area: Int,
}

data ReadReport {
  sheet_width: Int,
  sheet_height: Int,
  total: ReadUsage,
  sheets: List<ReadUsage>,
  too_large: List<Text>,
  skipped_lines: List<Int>,
  frames: List<ReadFrame>,
}

ReadFrame is Json
ReadFrame is csv.Csv
ReadUsage is Json
ReadUsage is csv.Csv
ReadReport is Json

// Paints the frames, and counts the pixels. None may be painted twice, or lie off its sheet.
fn painted_usage(frames: [ReadFrame], sheets: Int, width: Int, height: Int) -> ReadUsage {
  var painted = Set<(Int, Int, Int)>(), sprite_area = 0
  for frame in frames {
    for x in frame.x - frame.padding..frame.x + frame.width + frame.padding {
      for y in frame.y - frame.padding..frame.y + frame.height + frame.padding {
        expect 0 <= x < width and 0 <= y < height and not painted.has((frame.sheet, x, y))
        painted.add((frame.sheet, x, y))
        if 0 <= x - frame.x < frame.width and 0 <= y - frame.y < frame.height { sprite_area += 1 }
      }
    }
  }

  ReadUsage {
    sprites: frames.size,
    sprite_area,
    padding_area: painted.size - sprite_area,
    empty_area: sheets * width * height - painted.size,
    wasted_area: sheets * width * height - sprite_area,
  }
}

data Settings {
  width: Length,
  height: Length,
  padding: Few,
  may_rotate: Bool,
  order: Order,
  rule: Rule,
}

test "the exports of a drawn list read back as the text that was pasted" (
  lines: [Line; 14],
  settings: Settings,
) {
  Settings { padding, may_rotate, order, rule, .. } = settings
  (width, height) = (settings.width + 12, settings.height + 12)
  defaults = Defaults { padding, may_rotate }
  list = drawn_list(lines, defaults, each("\n", "\r\n"))
  project = Project {
    list: list.text,
    sheet_width: width,
    sheet_height: height,
    defaults,
    order,
    rule,
  }

  plan = plan_of(project)
  atlas = plan.pack()
  report = json.decode<ReadReport>(
    to_json(atlas, plan.too_large(), project.reading().problems, none, trims: false)
  )
  expect csv.decode<ReadFrame>(frames_csv(atlas), ',') == report.frames
  expect csv.decode<ReadUsage>(waste_csv(atlas, trims: false), ',')
    == report.sheets + [report.total]

  expect (report.sheet_width, report.sheet_height) == (width, height)
  expect report.skipped_lines == list.skipped_lines
  expect (report.frames.map(frame => frame.name) + report.too_large).sorted()
    == list.sprites.map(sprite => sprite.name).sorted()
  for sprite in list.sprites {
    (across, down) = (sprite.width + 2 * sprite.padding, sprite.height + 2 * sprite.padding)
    fits = (across <= width and down <= height)
      or (sprite.may_rotate and down <= width and across <= height)
    expect report.too_large.has(sprite.name) == not fits
    frame = report.frames.first_where(frame => frame.name == sprite.name) else continue
    upright = if frame.rotated { (frame.height, frame.width) } else { (frame.width, frame.height) }
    expect upright.0 == sprite.width and upright.1 == sprite.height
    expect frame.padding == sprite.padding and (sprite.may_rotate or not frame.rotated)
  }

  expect report.total == painted_usage(report.frames, report.sheets.size, width, height)
  expect report.total.sprites == report.sheets.sum(usage => usage.sprites)
  for at, usage in report.sheets {
    expect usage
      == painted_usage(report.frames.filter(frame => frame.sheet == at + 1), 1, width, height)
  }
}

data ReadSize { width: Int, height: Int }
data ReadSizes { sheets: List<ReadSize> }
ReadSize is Json
ReadSizes is Json

// A slow model of trimming, which doubles a side until it holds the sprites.
fn doubled_to(edges: [Int], set_side: Int) -> Int {
  var side = 1
  while edges.any(edge => edge > side) { side *= 2 }
  min(side, set_side)
}

test "a trimmed export has the same frames, and figures that match its painted sheets" (
  entries: List<Entry>,
  shapes: List<Shape>,
  rule: Rule,
) {
  atlas = drawn_plan_after(drawn_kept(entries), shapes, rule).pack()
  (whole_text, text) =
    (to_json(atlas, [], [], none, trims: false), to_json(atlas, [], [], none, trims: true))
  (whole, report) = (json.decode<ReadReport>(whole_text), json.decode<ReadReport>(text))
  expect ReadReport { ..report, total: whole.total, sheets: whole.sheets } == whole
  expect read_build(text) == read_build(whole_text)
  expect csv.decode<ReadUsage>(waste_csv(atlas, trims: true), ',') == report.sheets + [report.total]

  sizes = json.decode<ReadSizes>(text).sheets
  expect sizes.size == whole.sheets.size
  for at, size in sizes {
    frames = report.frames.filter(frame => frame.sheet == at + 1)
    expect report.sheets[at] == painted_usage(frames, 1, size.width, size.height)
    expect size
      == if at < sizes.size - 1 {
        ReadSize { width: whole.sheet_width, height: whole.sheet_height }
      } else {
        ReadSize {
          width: doubled_to(
            frames.map(frame => frame.x + frame.width + frame.padding),
            whole.sheet_width,
          ),
          height: doubled_to(
            frames.map(frame => frame.y + frame.height + frame.padding),
            whole.sheet_height,
          ),
        }
      }
  }

  cut_off = sizes.sum(size => whole.sheet_width * whole.sheet_height - size.width * size.height)
  expect report.total == ReadUsage {
    ..whole.total,
    empty_area: whole.total.empty_area - cut_off,
    wasted_area: whole.total.wasted_area - cut_off,
  }
}

test "a new sprite goes after the kept ones, unless the switch is off" {
  project = changed_from("a 50x100\nb 50x60", "a 50x100\nb 50x60\nicon 50x80")
  expect frames_of(project)
    == ["a,1,0,0,50,100,false,0", "b,1,50,0,50,60,false,0", "icon,2,0,0,50,80,false,0"]
  off = project.last_build.map(last => LastBuild { ..last, keeps_coordinates: false })
  expect frames_of(project.with_last_build(off))
    == ["a,1,0,0,50,100,false,0", "icon,1,50,0,50,80,false,0", "b,2,0,0,50,60,false,0"]
}

test "a sprite stays only if it's the same, may lie as it did, and is inside today's sheet" {
  project = loaded(["a,1,32,12,20,40,true,2"], "a 40x20 pad 2 rotate")
  expect frames_of(Project { ..project, sheet_width: each(100, 54) }) == ["a,1,32,12,20,40,true,2"]
  expect frames_of(Project { ..project, sheet_width: 53 }) == ["a,1,2,2,40,20,false,2"]
  expect frames_of(Project { ..project, list: "a 40x20 pad 2 fixed" }) == ["a,1,2,2,40,20,false,2"]
  expect frames_of(Project { ..project, list: "a 40x20 pad 1 rotate" }) == ["a,1,1,1,40,20,false,1"]
}

test "a sheet is given up if all of its sprites have room on an earlier one" {
  expect frames_of(changed_from("a 100x60\nb 100x40\nc 30x30", "a 100x60\nc 30x30"))
    == ["a,1,0,0,100,60,false,0", "c,1,0,60,30,30,false,0"]
}

test "a sheet stays if one of its sprites has no room on an earlier one" {
  project = changed_from(
    "a 100x60\nb 100x40\nc 30x30\nd 70x80",
    "a 100x60\nc 30x30\nd 70x80\ne 20x20",
    settings: Project { ..square, order: :listed },
  )
  expect frames_of(project) == [
    "a,1,0,0,100,60,false,0", "d,2,30,0,70,80,false,0", "c,2,0,0,30,30,false,0",
    "e,1,0,60,20,20,false,0",
  ]
}

test "the sheets after one that's given up close up, and their sprites are still kept" {
  project = changed_from("a 100x100\nb 100x100\nc 100x90", "a 100x100\nb 101x100\nc 100x90")
  expect frames_of(project) == ["a,1,0,0,100,100,false,0", "c,2,0,0,100,90,false,0"]
  expect plan_of(project).kept_steps() == 2 and plan_of(project).too_large().size == 1
}

test "a released sprite is packed like any other, until a last build is set again" {
  released = peg_in_the_way().releasing("peg")
  expect frames_of(released) == ["floor,1,0,0,100,70,false,0", "peg,1,0,70,20,20,false,0"]
  build = released.last_build?.build else panic("it has a last build")
  expect frames_of(released.starting_from(build))
    == ["peg,1,40,40,20,20,false,0", "floor,2,0,0,100,70,false,0"]
}
