import ./list_helpers { RotationCell, outcome, problem_with, sprites_in }
import ./sprite_list { Problem, read_list }
import ../drawn_lists { Few }
import ../helpers { frames_of, on_square }
import ../project { Project }
import ../rect { Side }
import ../sprite { Padding }

test "a sprite can be written in words, or pasted from a spreadsheet" {
  line = each(
    "old door 48x80 pad 2 rotate",
    "  old door 48 × 80 ROTATE pad 2\r\n",
    "old door 48 80 yes pad 2",
    "name width height padding rotate\nold door 48 80 2 yes",
    "old door 48X80, pad 2, rotate",
    "old door, 48x80, rotate, pad 2",
    "old door,48,80,rotate,2",
    "old door\t48x80\trotate, pad 2",
    "\told door,48,80,2,yes\t",
    "Name,Width,Height,Padding,Rotate\n\"old door\",48,80,2,TRUE",
    "# Props\n\nold door\t48\t80\t2\tyes",
  )
  expect sprites_in(line)
    == [Sprite { name: "old door", width: 48, height: 80, padding: 2, may_rotate: true }]
}

test "a name may end in a number" {
  expect sprites_in(each("tile 2 32x16", "tile 2,32,16", "tile 2 32 x 16"))
    == [Sprite { name: "tile 2", width: 32, height: 16 }]
}

test "a name may look like part of a size" {
  expect sprites_in(each("button x 32x16", "button x 32 16", "button x,32,16"))
    == [Sprite { name: "button x", width: 32, height: 16 }]
  expect sprites_in("icon 16x16,32,16") == [Sprite { name: "icon 16x16", width: 32, height: 16 }]
  expect sprites_in("tile 1 2,32,16") == [Sprite { name: "tile 1 2", width: 32, height: 16 }]
}

test "a × stays in a name, and means x in a size or a count" {
  line = each("close× 4×5", "close× 4 × 5", "close×,4,5", "h,name,w\n5,close×,4")
  expect sprites_in("closex 1x1 ×2\nclosex 1x1\n{line}").map(sprite => sprite.name)
    == ["closex_1", "closex_2", "closex", "close×"]
}

test "a line that's all numbers is refused, since its first may or may not be a name" {
  expect problem_with(each("64,32,2", "64 32 2", "64,32,2,yes"))
    .starts_with("Give a name and a size")
  expect sprites_in(each("64 32x2", "64, 32x2")) == [Sprite { name: "64", width: 32, height: 2 }]
  expect sprites_in(each("infinity,32,2", "nan 32 2")).size == 1
}

test "copies are numbered, and a bare size is named for its line" {
  expect sprites_in("coin 8x8 x2\n16x16").map(sprite => sprite.name)
    == ["coin_1", "coin_2", "sprite_2"]
}

expect problem_with(
  each("hero", "hero 64", "hero 6.5x9", "hero 6.5 9 2", "hero,6.5,9,2", "hero,,9,2", ",,")
) == "Give a name and a size, as in hero 64x96."

expect problem_with(each("a 0x4", "a 4x-1", "a 16385x1"))
  == "A side must be from 1 to 16,384 pixels."

test "with no heading, three bare numbers in a row get a line of words refused" {
  expect outcome("walk 2 32 16 / coin 8 8 1 / gem 8 8 / run 2 32x16 / key 8 8 pad 1")
    == "gem 8x8; run 2 32x16; key 8x8 pad 1; skip 1; skip 2"
  expect outcome("name width height padding / coin 8 8 1") == "coin 8x8 pad 1"
}

test "a line of words gives the sprite that was meant, or is refused if its name ends in a number" (
  pieces: [Few],
  width: Side,
  height: Side,
) {
  name = "walk" + pieces.map(piece => " {piece}").join("")
  options = each("", " fixed", " pad 0", " fixed pad 0")
  meant = Sprite { name, width, height }
  expect sprites_in("{name} {width}{each("x", " × ")}{height}{options}") == [meant]

  spaced = "{name} {width} {height}{options}"
  if pieces.is_empty() {
    expect sprites_in(spaced) == [meant]
  } else {
    expect problem_with(spaced).contains("Write the size with an x")
  }
}

test "quotes don't keep a size in a name, and a thousands comma splits a size with no warning" {
  project = on_square("\"door 2x4\" 64x80\n\"door 2x4\", 64x80\nbg 50x1,024")
  expect project.reading().problems
    == [Problem { line: 1, message: "“64x80” isn't an option. Try pad 2, rotate, fixed or x4." }]
  expect frames_of(project) == ["door 2x4,1,0,0,64,80,false,0", "bg,2,24,24,50,1,false,24"]
}

test "a row's fifth cell is its permission to rotate, even as a digit" {
  read =
    sprites_in("a,4,5,2,1\nb,4,5,,1\nc,4,5,1,0").map(sprite => (sprite.padding, sprite.may_rotate))
  expect read == [(2, true), (0, true), (1, false)]
}

// The 2 is in the permission's cell, so it mustn't become a padding.
expect problem_with(each("a,4,4,,2", "a,4x4,,2")) == "“2” isn't a rotation. Try yes, no, 1 or 0."

test "a row can forbid rotation after a size in one piece" {
  expect frames_of(on_square("hero,64x90,,0\nsword,80x20,,0", defaults: Defaults {
    may_rotate: true,
  })) == ["hero,1,0,0,64,90,false,0", "sword,2,0,0,80,20,false,0"]
}

test "a row can forbid rotation when its name and its size share a cell" {
  defaults = Defaults { padding: 1, may_rotate: true }
  expect frames_of(on_square("hero 64x90,,0\nsword 80x20,,0", defaults: defaults))
    == ["hero,1,1,1,64,90,false,1", "sword,2,1,1,80,20,false,1"]
}

test "a number past the permission's cell isn't taken for the padding" {
  list = each("# Props\nsword,80,20,,,8", "name,w,h,pad,rotate\nsword,80x20,,,0")
  expect Project { list }.reading().problems.map(problem => problem.line) == [2]
}

test "with no heading, a 1 that could be a height or a permission gets its row refused" {
  expect outcome("sword 80x20,2,1 / icon 16x16,32,16 / axe,80x20,2,1")
    == "icon 16x16 32x16; axe 80x20 pad 2 rotate; skip 1"
  expect outcome(each("name,w,h / icon 16x16,32,1", " / icon 16x16,32x1")) == "icon 16x16 32x1"
}

test "a row's padding and permission follow its size, however that's written" (
  width: Side,
  height: Side,
  padding: Padding?,
  rotation: RotationCell,
  defaults: Defaults,
) {
  separator = each(",", ", ", "\t")
  size = "{width}{each(separator, "x", "X", "×", " x ")}{height}"
  row = ["old door", size, padding.map(pixels => "{pixels}") else "", rotation.text].join(separator)
  expect read_list(row, defaults).sprites == [
    Sprite {
      name: "old door",
      width,
      height,
      padding: padding else defaults.padding,
      may_rotate: rotation.meaning else defaults.may_rotate,
    },
  ]
}

// These are the ways to write a name and a size, with or without a cell for each.
fn row_start(width: Side, height: Side) -> Text {
  each("a|W|H", "a|WxH", "a WxH", "a W x H", "WxH", "a|WxH x2", "a|big WxH")
    .replace("W", "{width}")
    .replace("H", "{height}")
}

test "an empty cell after a size is the default padding, and only a permission may follow it" (
  width: Side,
  height: Side,
  rotation: RotationCell,
  stray: Padding,
  defaults: Defaults,
) {
  separator = each(",", "\t")
  row = "{row_start(width, height)}||{rotation.text}".replace("|", separator)
  [sprite, ..] = read_list(row, defaults).sprites else panic("the row was refused")
  expect sprite == Sprite {
    name: sprite.name,
    width,
    height,
    padding: defaults.padding,
    may_rotate: rotation.meaning else defaults.may_rotate,
  }

  expect problem_with("{row}{separator}{stray}").starts_with("“{stray}” is past")
}

test "the padding and the permission after a size are never taken for another size" (
  width: Side,
  height: Side,
  padding: Padding,
  rotation: RotationCell,
) {
  name = each("old door ", "")
  size = "{width}{each("x", " × ")}{height}"
  row = ["{name}{size}", "{padding}", "{rotation.text}"].join(each(",", ", ", "\t"))
  line = each("R", "\tR\t").replace("R", row)
  match rotation {
    :one => expect problem_with(line).contains("Give the size its own cell")
    :zero => expect problem_with(line) == "A side must be from 1 to 16,384 pixels."
    else => expect sprites_in(line) == [
      Sprite {
        name: if name.is_empty() { "sprite_1" } else { "old door" },
        width,
        height,
        padding,
        may_rotate: rotation.meaning else false,
      },
    ]
  }
}
