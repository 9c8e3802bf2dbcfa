import random
import ./drawn_tables { Arrangement, Row }
import ./list_helpers { outcome }
import ./sprite_list { read_list }
import ../sprite { Defaults, Sprite }

test "a heading governs the rows up to the next one" {
  expect outcome("name,height,width / a,10,30 / b 20x10 / c, 15x10 / file,w,h / d,10,5")
    == "a 30x10; b 20x10; c 15x10; d 10x5"
  expect outcome("name,w,h,w / a,1,2,3 / name,h,w / b,1,2") == "b 2x1; skip 1; skip 2"
}

test "only a first column can hold the names without being titled so" {
  expect outcome(each("file,h,w / a,1,2", "\th\tw / a\t1\t2", "id,h,w,name / 7,1,2,a")) == "a 2x1"
  expect outcome(each("h,w / 1,2", "h,w,file / 1,2,a", "name\th\tw / \t1\t2")) == "sprite_2 2x1"
}

test "a heading that can't be followed is refused, with its rows" {
  start = each(
    "name,width,height,w / a,1,2,3",
    "name width height rotate / a 4 4 1",
    "name width height count / a 4 4 8",
    "name height width / a,4,5",
    "w,name,h,NAME / 32,icon 16x16,16",
  )
  expect outcome("{start} / b 4x4") == "b 4x4; skip 1; skip 2"
}

test "a heading in the usual order needs only spaces" {
  expect outcome("File W H Pad May  Rotate / old door 4 5 2 1 / 1001 4 5")
    == "old door 4x5 pad 2 rotate; 1001 4x5"
  expect outcome("name width height / coin 8 8 pad 1 x2") == "coin_1 8x8 pad 1; coin_2 8x8 pad 1"
}

test "a heading that isn't recognized is refused, with its rows" {
  list = each(
    "Name,Height (px),Width (px),Rotate / sword,20,80,1",
    "file,width_px,height_px,bytes / a.png,80,20,412",
  ).replace(",", each(",", "\t"))
  expect outcome(list) == "skip 1; skip 2"
  expect outcome("name,w,h / key,16,16 / {list}") == "key 16x16; skip 3; skip 4"
}

test "up to the next heading, only a line that needs no titles gives a sprite" {
  expect outcome(
    "name,size,rotate / sword,80x20,1 / gem, 20x30 / hero 64x96 pad 2 / name,h,w / door,80,48"
  ) == "gem 20x30; hero 64x96 pad 2; door 48x80; skip 1; skip 2"
}

test "under an unrecognized heading, a name and a size alone, or a line of words, mean the same" {
  line = each("1001\t8x9", "icon 16x16, 8 × 9", `"a, b" 8x9`, "\ta 8x9", "a 8x9 2 rotate x2", "8x9")
  expect not outcome(line).contains("skip")
  expect outcome("{each("name,size", "name\tsize")} / {line}") == "{outcome(" / {line}")}; skip 1"
}

test "under an unrecognized heading, every other row is reported" {
  row = each("a 8 9", "a,8x9,", "a, 8x9 pad 2", "a 8x9, rotate", "8x9,a", "\ta 8x9 2", "w,8,9,h")
  expect outcome("name,size / {row} / b,4,5") == "skip 1; skip 2; skip 3"
}

test "under an unrecognized heading, a row with a w and an h in it isn't the next heading" {
  row = each("H,w,1x1", "h,w,old,8,9")
  expect outcome("name,notes,size / {row} / 4,5") == "skip 1; skip 2; skip 3"
  expect outcome("name,size / {each("file,h,w,v2", "name,h,w,2026")} / a,4,5") == "a 5x4; skip 1"
}

test "a comment is never an unrecognized heading, but a line with an open quote may be" {
  expect outcome("{each("# name,size", "#id,name,size")} / a,4,5") == "a 4x5"
  expect outcome(`name,"size / a,4,5`) == "skip 1; skip 2"
}

test "any other line that's skipped changes nothing below it" {
  expect outcome("name,w,h / heightmap,, / b,3,4") == "b 3x4; skip 2"
  line = each("Props, level one", "name size", "widths and heights", "name,size 2", "names,size")
  expect outcome("{line} / sword,80,20,1") == "sword 80x20 pad 1; skip 1"
}

// Titles for a size that the page doesn't know. Those without both words need a title of "name".
table SizeTitles | titles: Str              | names_both: Bool {
  with_units     | "Width (px)|Height (px)" | true
  prefixed       | "SRC_WIDTH|SRC_HEIGHT"   | true
  half_known     | "width|heights"          | true
  initials       | "w px|h px"              | false
  together       | "Width x Height"         | true
  size           | "size"                   | false
}

test "under titles that the page doesn't know, a row gives the size that was meant or is reported" (
  row: Row,
  layout: Arrangement,
  size: SizeTitles,
) {
  name_title = if size.names_both { each("NAME", "file") } else { "Name" }
  var columns: List<(Text, Text)> = [(name_title, "\"{row.name.text}\"")]
  match size.titles.cut('|') {
    (width, some(height)) => columns += [(width, "{row.width}"), (height, "{row.height}")]
    (both, none) => columns.push((both, "{row.width}x{row.height}"))
  }

  if layout.has_padding {
    columns.push(("pad", row.padding.map(pixels => "{pixels}") else ""))
  }

  if layout.has_rotation { columns.push(("rotate", "{row.rotation.text}")) }
  if layout.has_notes { columns.push(("notes", "\"{row.note?.text else ""}\"")) }

  // A line of just a name and then a size needs no titles.
  is_plain = columns.size == 2
  var rng = random.new(layout.seed)
  if not is_plain { rng.shuffle(edit columns) }
  separator = each(",", "\t")
  lines = [
    each("", "name,w,h", "h\trotate\tw"),
    columns.map(column => column.0).join(separator),
    columns.map(column => column.1).join(separator),
  ]
  reading = read_list(lines.join("\n"), Defaults {})
  reported = reading.problems.map(problem => problem.line)
  if is_plain {
    expect reading.sprites == [Sprite { name: row.name.text, width: row.width, height: row.height }]
    expect reported == [2]
  } else {
    expect reading.sprites == [] and reported == [2, 3]
  }
}
