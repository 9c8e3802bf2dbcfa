import random
import ../drawn_lists { Few }
import ../helpers { RotationCell, frames_of, on_square }
import ../rect { Side }
import ../sprite { Padding }

fn sprites_in(text: Str) -> List<Sprite> {
  reading = read_list(text, Defaults {})
  expect reading.problems == []
  reading.sprites
}

fn problem_with(line: Str) -> Text {
  reading = read_list(line, Defaults {})
  expect reading.sprites == []
  reading.problems[0].message
}

test "a sprite can be written in words, or pasted from a spreadsheet" {
  line = each(
    "old door 48x80 pad 2 rotate",
    "  old door 48 × 80 ROTATE pad 2\r\n",
    "old door 48 80 yes pad 2",
    "name width height padding rotate\nold door 48 80 2 yes",
    "old door 48X80, pad 2, rotate",
    "old door, 48x80, rotate, pad 2",
    "old door,48,80,rotate,2",
    "old door\t48x80\trotate, pad 2",
    "\told door,48,80,2,yes\t",
    "Name,Width,Height,Padding,Rotate\n\"old door\",48,80,2,TRUE",
    "# Props\n\nold door\t48\t80\t2\tyes",
  )
  expect sprites_in(line)
    == [Sprite { name: "old door", width: 48, height: 80, padding: 2, may_rotate: true }]
}

test "a name may end in a number" {
  expect sprites_in(each("tile 2 32x16", "tile 2,32,16", "tile 2 32 x 16"))
    == [Sprite { name: "tile 2", width: 32, height: 16 }]
}

test "a name may look like part of a size" {
  expect sprites_in(each("button x 32x16", "button x 32 16", "button x,32,16"))
    == [Sprite { name: "button x", width: 32, height: 16 }]
  expect sprites_in("icon 16x16,32,16") == [Sprite { name: "icon 16x16", width: 32, height: 16 }]
  expect sprites_in("tile 1 2,32,16") == [Sprite { name: "tile 1 2", width: 32, height: 16 }]
}

test "a × stays in a name, and means x in a size or a count" {
  line = each("close× 4×5", "close× 4 × 5", "close×,4,5", "h,name,w\n5,close×,4")
  expect sprites_in("closex 1x1 ×2\nclosex 1x1\n{line}").map(sprite => sprite.name)
    == ["closex_1", "closex_2", "closex", "close×"]
}

test "a row's fifth cell is its permission to rotate, even as a digit" {
  read =
    sprites_in("a,4,5,2,1\nb,4,5,,1\nc,4,5,1,0").map(sprite => (sprite.padding, sprite.may_rotate))
  expect read == [(2, true), (0, true), (1, false)]
}

test "a line that's all numbers is refused, since its first may or may not be a name" {
  expect problem_with(each("64,32,2", "64 32 2", "64,32,2,yes"))
    .starts_with("Give a name and a size")
  expect sprites_in(each("64 32x2", "64, 32x2")) == [Sprite { name: "64", width: 32, height: 2 }]
  expect sprites_in(each("infinity,32,2", "nan 32 2")).size == 1
}

test "copies are numbered, and a bare size is named for its line" {
  expect sprites_in("coin 8x8 x2\n16x16").map(sprite => sprite.name)
    == ["coin_1", "coin_2", "sprite_2"]
}

test "a line's own options override the defaults" {
  reading = read_list("a 1x2\nb 1x2 pad 0 fixed", Defaults { padding: 3, may_rotate: true })
  expect reading.sprites.map(sprite => (sprite.padding, sprite.may_rotate))
    == [(3, true), (0, false)]
}

expect problem_with(
  each("hero", "hero 64", "hero 6.5x9", "hero 6.5 9 2", "hero,6.5,9,2", "hero,,9,2", ",,")
) == "Give a name and a size, as in hero 64x96."

expect problem_with(each("a 0x4", "a 4x-1", "a 16385x1"))
  == "A side must be from 1 to 16,384 pixels."

expect problem_with("a 4x4 pad -1") == "Padding must be from 0 to 16,384 pixels."
expect problem_with(each("a 4x4 pad", "a 4x4 pad rotate")) == "Put a number after pad."
expect problem_with(each("a 4x4 x0", "a 4x4 x99999999999")) == "Ask for 1 to 1,000 copies."
expect problem_with("a 4x4 spin") == "“spin” isn't an option. Try pad 2, rotate, fixed or x4."
expect problem_with("a 4x4 pad 2 1") == "The padding is given twice."

// The 2 is in the permission's cell, so it mustn't become a padding.
expect problem_with(each("a,4,4,,2", "a,4x4,,2")) == "“2” isn't a rotation. Try yes, no, 1 or 0."

// If the last word won, this would permit just what it means to forbid.
expect problem_with("a 4x4 no rotate") == "The rotation is given twice."

const numbered_permission =
  "Write rotate or fixed alone, with no number after it. For a padding, write pad 2."

test "a number straight after a permission is refused, and isn't taken for a padding" {
  line = each(
    "hero 64x96 rotate 0",
    "hero 64x96 rotate 90",
    "hero 64x96 fixed 1",
    "hero 64 96 ROTATE 0",
    "hero 64x96, rotate 0",
    "hero 64x96 pad 2 no 1",
    "hero 48 80 yes 2",
    "hero 8 9 fixed 0",
    "name,w,h\nhero 64 96 rotate 0",
    "name,w,h,rotate,pad\nhero 64x96 yes 2",
  )
  expect problem_with(line) == numbered_permission
}

test "a number may still come before a permission, after pad, in its own cell or in a name" {
  line = each(
    "hero 64x96 2 rotate",
    "hero 64x96 rotate pad 2",
    "hero,64,96,2,1",
    "hero 64x96 rotate, 2",
    "hero\t64x96\trotate, 2",
    "name,w,h,rotate,pad\nhero 64 96 yes 2",
  )
  expect sprites_in(line)
    == [Sprite { name: "hero", width: 64, height: 96, padding: 2, may_rotate: true }]
  expect sprites_in(each("rotate 2 16x16", "rotate 2,16,16"))
    == [Sprite { name: "rotate 2", width: 16, height: 16 }]
}

test "a bad line is reported by its number, and the others are still read" {
  reading = read_list("coin_2 8x8\n\ncoin 4x4 x3\ngem 2x2", Defaults {})
  expect reading.sprites.map(sprite => sprite.name) == ["coin_2", "gem"]
  expect reading.problems
    == [Problem { line: 3, message: "There's already a sprite called coin_2." }]
}

test "the sprite after the limit is refused" {
  reading = read_list("a 1x1 x1000\nb 1x1", Defaults {})
  expect reading.sprites.size == 1000
  expect reading.problems
    == [Problem { line: 2, message: "A list can have at most 1,000 sprites." }]
}

test "any text can be read, and gives no name twice" (text: Text) {
  names = read_list(text, Defaults {}).sprites.map(sprite => sprite.name)
  expect Set.of(names).size == names.size
}

test "a row's padding and permission follow its size, however that's written" (
  width: Side,
  height: Side,
  padding: Padding?,
  rotation: RotationCell,
  defaults: Defaults,
) {
  separator = each(",", ", ", "\t")
  size = "{width}{each(separator, "x", "X", "×", " x ")}{height}"
  row = ["old door", size, padding.map(pixels => "{pixels}") else "", rotation.text].join(separator)
  expect read_list(row, defaults).sprites == [
    Sprite {
      name: "old door",
      width,
      height,
      padding: padding else defaults.padding,
      may_rotate: rotation.meaning else defaults.may_rotate,
    },
  ]
}

// These are the ways to write a name and a size, with or without a cell for each.
fn row_start(width: Side, height: Side) -> Text {
  each("a|W|H", "a|WxH", "a WxH", "a W x H", "WxH", "a|WxH x2", "a|big WxH")
    .replace("W", "{width}")
    .replace("H", "{height}")
}

test "an empty cell after a size is the default padding, and only a permission may follow it" (
  width: Side,
  height: Side,
  rotation: RotationCell,
  stray: Padding,
  defaults: Defaults,
) {
  separator = each(",", "\t")
  row = "{row_start(width, height)}||{rotation.text}".replace("|", separator)
  [sprite, ..] = read_list(row, defaults).sprites else panic("the row was refused")
  expect sprite == Sprite {
    name: sprite.name,
    width,
    height,
    padding: defaults.padding,
    may_rotate: rotation.meaning else defaults.may_rotate,
  }

  expect problem_with("{row}{separator}{stray}").starts_with("“{stray}” is past")
}

test "the padding and the permission after a size are never taken for another size" (
  width: Side,
  height: Side,
  padding: Padding,
  rotation: RotationCell,
) {
  name = each("old door ", "")
  size = "{width}{each("x", " × ")}{height}"
  row = ["{name}{size}", "{padding}", "{rotation.text}"].join(each(",", ", ", "\t"))
  line = each("R", "\tR\t").replace("R", row)
  match rotation {
    :one => expect problem_with(line).contains("Give the size its own cell")
    :zero => expect problem_with(line) == "A side must be from 1 to 16,384 pixels."
    else => expect sprites_in(line) == [
      Sprite {
        name: if name.is_empty() { "sprite_1" } else { "old door" },
        width,
        height,
        padding,
        may_rotate: rotation.meaning else false,
      },
    ]
  }
}

test "a 1 among the options after hero 8x9 is a padding, and permits nothing" {
  sprite = sprites_in(each("hero 8x9, x2, 1", "hero 8x9, pad, 1", "hero 8x9, fixed, 1"))[0]
  expect sprite.padding == 1 and not sprite.may_rotate
}

test "a width of 1,024 is refused, and isn't split in two" {
  expect problem_with(each("sky\t1,024\t512", "sky,\"1,024\",512"))
    == "Leave the comma out of “1,024”."
}

expect problem_with(
  each(`sky "1,024" 512 2`, `sky "1,024x512"`, `a 4x4 pad "1,024"`, "a 4x4\tx1,024")
) == "Leave the comma out of “1,024”."

test "a quoted name may have a comma" {
  expect sprites_in("\"hero, big\",64,90") == [Sprite { name: "hero, big", width: 64, height: 90 }]
}

test "a quoted name may end in a number, in a row of words too" {
  expect sprites_in(`"walk 2" 32 16`) == [Sprite { name: "walk 2", width: 32, height: 16 }]
}

// These are the ways in which a row can keep a comma inside a cell.
fn guarded_row(cells: [Text]) -> Text {
  quoted = cells.map(cell => "\"{cell}\"")
  each(cells.join("\t"), quoted.join(","), quoted.join(", "), quoted.join("\t"))
}

test "a number with a comma is refused wherever it is" (thousands: u8, units: u8) {
  number = "{thousands},{units.zero_pad(3)}"
  layout = each("a|N|4", "a|4|N", "a|4|4|N", "a|4|4||N", "a|Nx4", "a|4 x N", "a|4x4|N", "a 8x8|N|4")
  row = guarded_row(layout.split('|').list().map(cell => cell.replace("N", number)))
  expect problem_with(row) == "Leave the comma out of “{number}”."
}

test "commas in a name never move the cells after it" (pieces: [u8], width: Side, height: Side) {
  name = "tile" + pieces.map(piece => ",{piece}").join("")
  expect sprites_in(guarded_row([name, "{width}", "{height}"])) == [Sprite { name, width, height }]
}

test "numbers in a quoted name never move the words after it" (
  pieces: [u8],
  width: Side,
  height: Side,
) {
  name = "walk" + pieces.map(piece => " {piece}").join("")
  layout = each("N W H", `N "W" "H"`, "name w h pad\nN W H", "h,name,w,notes\nH N W")
  list = layout.replace("W", "{width}").replace("H", "{height}").replace("N", "\"{name}\"")
  expect sprites_in(list) == [Sprite { name, width, height }]
}

test "a line of words gives the sprite that was meant, or is refused if its name ends in a number" (
  pieces: [Few],
  width: Side,
  height: Side,
) {
  name = "walk" + pieces.map(piece => " {piece}").join("")
  options = each("", " fixed", " pad 0", " fixed pad 0")
  meant = Sprite { name, width, height }
  expect sprites_in("{name} {width}{each("x", " × ")}{height}{options}") == [meant]

  spaced = "{name} {width} {height}{options}"
  if pieces.is_empty() {
    expect sprites_in(spaced) == [meant]
  } else {
    expect problem_with(spaced).contains("Write the size with an x")
  }
}

// Each of these names and notes could be mistaken for another part of a list.
table Label  | text: Str {
  plain      | "old door"
  digits     | "1001"
  size       | "16x16"
  with_size  | "icon 16x16"
  with_comma | "hero, big"
  width      | "w"
  height     | "H"
  option     | "rotate"
  copies     | "x4"
}

data Row {
  name: Label,
  width: Side,
  height: Side,
  padding: Padding?,
  rotation: RotationCell,
  note: Label?,
}

// The seed picks the order of the columns and the spelling of their titles.
data Arrangement { seed: u32, has_padding: Bool, has_rotation: Bool, has_notes: Bool }

// Writes a heading and one row. `spoiled` has a title, and a cell to put in that column instead.
fn table_of(row: Row, layout: Arrangement, spoiled: (Text, Text)? = none) -> Text {
  var columns: List<(Text, Text)> = [
    ("name|Name", "{row.name.text}"),
    ("width|w|WIDTH", "{row.width}"),
    ("height|H|Height", "{row.height}"),
  ]
  if layout.has_padding {
    columns.push(("padding|Pad", row.padding.map(pixels => "{pixels}") else ""))
  }

  if layout.has_rotation {
    columns.push(("rotate|rotation|May Rotate", "{row.rotation.text}"))
  }

  if layout.has_notes { columns.push(("notes|count|", "{row.note?.text else ""}")) }

  var rng = random.new(layout.seed), titles = List<Text>(), values = List<Text>()
  rng.shuffle(edit columns)
  separator = each(",", ", ", "\t")
  for (choices, cell) in columns {
    spellings = choices.split('|').list()
    titles.push(spellings[rng.below(spellings.size)])
    value = if spoiled is some((title, bad)) and title == spellings[0] { bad } else { cell }
    values.push(if value.has(',') and separator != "\t" { "\"{value}\"" } else { value })
  }

  "{titles.join(separator)}\n{values.join(separator)}"
}

test "a row gives the sprite that it was written from, whatever the order of its columns" (
  row: Row,
  layout: Arrangement,
  defaults: Defaults,
) {
  padding = if layout.has_padding { row.padding } else { none }
  may_rotate = if layout.has_rotation { row.rotation.meaning } else { none }
  earlier_heading = each("", "h,rotate,w\n")
  reading = read_list("{earlier_heading}{table_of(row, layout)}", defaults)
  expect reading.problems == []
  expect reading.sprites == [
    Sprite {
      name: row.name.text,
      width: row.width,
      height: row.height,
      padding: padding else defaults.padding,
      may_rotate: may_rotate else defaults.may_rotate,
    },
  ]
}

test "a cell that doesn't suit its column gets its row refused, in any order" (
  row: Row,
  seed: u32,
) {
  set_time_limit(120s)
  layout = Arrangement { seed, has_padding: true, has_rotation: true, has_notes: true }
  title = each("width", "height", "padding", "rotate")
  cell = each("maybe", "-1", "6.5", "16385", "1,024")
  reading = read_list(table_of(row, layout, spoiled: ("{title}", "{cell}")), Defaults {})
  expect reading.sprites == [] and reading.problems.map(problem => problem.line) == [2]
}

test "a row with just one side is refused, whatever in it looks like a size" (
  row: Row,
  layout: Arrangement,
) {
  spoiled = ("{each("width", "height")}", "{each("", "128x128", "128x128 pad 2")}")
  reading = read_list(table_of(row, layout, spoiled: spoiled), Defaults {})
  expect reading.sprites == [] and reading.problems.map(problem => problem.line) == [2]
}

test "a row of words is read as the same row with commas, and options after it change no number" (
  numbers: [Few; 5],
  defaults: Defaults,
) {
  heading = ["name", "w", "h", "pad", "rotate"][..each(3..=5)].join(each(",", " "))
  cells = ["old door"] + numbers[..each(2..=5)].map(number => "{number}")
  expected = read_list("{heading}\n{cells.join(",")}", defaults).sprites
  expect read_list("{heading}\n{cells.join(" ")}", defaults).sprites == expected

  // Options can only follow the size or the padding.
  at = each(3..=cells.size)
  words = cells[..at] + ["x1"] + cells[at..]
  copies = read_list("{heading}\n{words.join(" ")}", defaults).sprites
  if at == cells.size <= 4 {
    expect copies == expected.map(sprite => Sprite { ..sprite, name: "old door_1" })
  } else {
    expect copies == []
  }
}

test "a row with a line break in a cell is reported, whatever the order of its columns" (
  row: Row,
  seed: u32,
) {
  layout = Arrangement { seed, has_padding: true, has_rotation: true, has_notes: true }
  cell = each("\"old\n#12\"", "\"\nwas 8x8\"", "\"the \"\"old\"\"\none\"")
  list = table_of(row, layout, spoiled: ("{each("notes", "name")}", "{cell}"))
  expect read_list(list, Defaults {}).problems.first()?.line == 2
}

// Titles for a size that the page doesn't know. Those without both words need a title of "name".
table SizeTitles | titles: Str              | names_both: Bool {
  with_units     | "Width (px)|Height (px)" | true
  prefixed       | "SRC_WIDTH|SRC_HEIGHT"   | true
  half_known     | "width|heights"          | true
  initials       | "w px|h px"              | false
  together       | "Width x Height"         | true
  size           | "size"                   | false
}

test "under titles that the page doesn't know, a row gives the size that was meant or is reported" (
  row: Row,
  layout: Arrangement,
  size: SizeTitles,
) {
  name_title = if size.names_both { each("NAME", "file") } else { "Name" }
  var columns: List<(Text, Text)> = [(name_title, "\"{row.name.text}\"")]
  match size.titles.cut('|') {
    (width, some(height)) => columns += [(width, "{row.width}"), (height, "{row.height}")]
    (both, none) => columns.push((both, "{row.width}x{row.height}"))
  }

  if layout.has_padding {
    columns.push(("pad", row.padding.map(pixels => "{pixels}") else ""))
  }

  if layout.has_rotation { columns.push(("rotate", "{row.rotation.text}")) }
  if layout.has_notes { columns.push(("notes", "\"{row.note?.text else ""}\"")) }

  // A line of just a name and then a size needs no titles.
  is_plain = columns.size == 2
  var rng = random.new(layout.seed)
  if not is_plain { rng.shuffle(edit columns) }
  separator = each(",", "\t")
  lines = [
    each("", "name,w,h", "h\trotate\tw"),
    columns.map(column => column.0).join(separator),
    columns.map(column => column.1).join(separator),
  ]
  reading = read_list(lines.join("\n"), Defaults {})
  reported = reading.problems.map(problem => problem.line)
  if is_plain {
    expect reading.sprites == [Sprite { name: row.name.text, width: row.width, height: row.height }]
    expect reported == [2]
  } else {
    expect reading.sprites == [] and reported == [2, 3]
  }
}

table Permission | text: Str | allows: Bool {
  rotate         | "rotate"  | true
  yes            | "Yes"     | true
  upper_true     | "TRUE"    | true
  fixed          | "FIXED"   | false
  no             | "no"      | false
  lower_false    | "false"   | false
}

test "a number that could be a permission's value is never a padding, and any other is" (
  permission: Permission,
  number: Padding,
  defaults: Defaults,
) {
  set_time_limit(120s)
  start = each("N 8x9 ", "N 8 x 9 ", "N 8x9|", "N|8x9 ", "N|8x9|", "N|8|9|", "N 8x9 x1 ")
  (options, is_value) =
    each(("P V", true), ("P   V", true), ("P|V", false), ("P pad V", false), ("pad V P", false))
  name = each("hero", "no 2")
  line = "{start}{options}"
    .replace("V", "{number}")
    .replace("N", name)
    .replace("P", permission.text)
    .replace("|", each(",", "\t"))
  if is_value {
    expect problem_with(line) == numbered_permission
  } else if start is "N|8x9|" | "N|8|9|" and options == "P|V" and number <= 1 {
    // This 0 or 1 is in the permission's own cell.
    expect problem_with(line) == "The rotation is given twice."
  } else {
    expect read_list(line, defaults).sprites.map(sprite => (sprite.padding, sprite.may_rotate))
      == [(number, permission.allows)]
  }
}

test "quotes don't keep a size in a name, and a thousands comma splits a size with no warning" {
  project = on_square("\"door 2x4\" 64x80\n\"door 2x4\", 64x80\nbg 50x1,024")
  expect project.reading().problems
    == [Problem { line: 1, message: "“64x80” isn't an option. Try pad 2, rotate, fixed or x4." }]
  expect frames_of(project) == ["door 2x4,1,0,0,64,80,false,0", "bg,2,24,24,50,1,false,24"]
}

test "coordinates.csv is read as a list, with a rotated sprite's sides still swapped" {
  expect sprites_in("name,sheet,x,y,width,height,rotated,padding\nsword,1,2,2,80,20,true,2")
    == [Sprite { name: "sword", width: 80, height: 20, padding: 2 }]
}

test "after a size of two bare numbers, quotes or an unseen space can hide a rotate 0" {
  expect problem_with(`a 4 5 "x y" rotate 0`) == numbered_permission
  expect problem_with(`a 4 5 rotate 0 "x y"`).starts_with("“x y” isn't an option")
  expect sprites_in("a 4 5 rotate\u{a0} 0")
    == [Sprite { name: "a", width: 4, height: 5, may_rotate: true }]
}
