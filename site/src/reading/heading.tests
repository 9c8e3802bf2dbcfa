import ./sprite_list { read_list }
import ../sprite { Defaults }

// A slash separates lines. This lists the sprites, and then the lines that were skipped.
fn outcome(list: Str) -> Text {
  reading = read_list(list.replace(" / ", "\n"), Defaults {})
  sprites = reading.sprites.map(sprite => {
    padding = if sprite.padding > 0 { " pad {sprite.padding}" } else { "" }
    "{sprite.name} {sprite.width}x{sprite.height}{padding}{if sprite.may_rotate { " rotate" } else { "" }}"
  })

  (sprites + reading.problems.map(problem => "skip {problem.line}")).join("; ")
}

fn messages(list: Str) -> List<Text> {
  read_list(list, Defaults {}).problems.map(problem => problem.message)
}

test "a heading governs the rows up to the next one" {
  expect outcome("name,height,width / a,10,30 / b 20x10 / c, 15x10 / file,w,h / d,10,5")
    == "a 30x10; b 20x10; c 15x10; d 10x5"
  expect outcome("name,w,h,w / a,1,2,3 / name,h,w / b,1,2") == "b 2x1; skip 1; skip 2"
}

test "only a first column can hold the names without being titled so" {
  expect outcome(each("file,h,w / a,1,2", "\th\tw / a\t1\t2", "id,h,w,name / 7,1,2,a")) == "a 2x1"
  expect outcome(each("h,w / 1,2", "h,w,file / 1,2,a", "name\th\tw / \t1\t2")) == "sprite_2 2x1"
}

test "a heading that can't be followed is refused, with its rows" {
  start = each(
    "name,width,height,w / a,1,2,3",
    "name width height rotate / a 4 4 1",
    "name width height count / a 4 4 8",
    "name height width / a,4,5",
    "w,name,h,NAME / 32,icon 16x16,16",
  )
  expect outcome("{start} / b 4x4") == "b 4x4; skip 1; skip 2"
}

test "a heading in the usual order needs only spaces" {
  expect outcome("File W H Pad May  Rotate / old door 4 5 2 1 / 1001 4 5")
    == "old door 4x5 pad 2 rotate; 1001 4x5"
  expect outcome("name width height / coin 8 8 pad 1 x2") == "coin_1 8x8 pad 1; coin_2 8x8 pad 1"
}

test "a row of words follows its heading too" {
  expect outcome("name,h,w,rotate / old door 4 5 1 / b 4 5 2") == "old door 5x4 rotate; skip 3"
  expect outcome("h,w,name / 4 5 a") == "a 5x4"
}

test "a row of words can't have a number that its heading has no column for" {
  expect outcome(each("name width height / walk 2 32 16", "name,w,h / hero 64 90 0")) == "skip 2"
  expect outcome("name w h pad rotate / hero 64 90 no 1") == "skip 2"
}

test "a size in one piece means the same under any heading, if no other cell could be a side" {
  line = each(
    "hero 64x96",
    "\thero 64 × 96 pad 2 x2",
    "hero 64x96,,",
    "hero, 64x96 pad 2, rotate",
    "hero, big 64x96",
    "big w h 64x96",
    "1001, 64x96",
    "icon 16x16, 300x20",
  )
  heading = each("name,w,h,rotate,pad", "h,w,name", "w\tname\th", "name,pad,w,h", "w,h", "name w h")
  expect not outcome(line).contains("skip")
  expect outcome("{heading} / {line}") == outcome(line)
  expect outcome("name,w,h,h / {line}") == "{outcome(line)}; skip 1"
}

test "a size in one piece doesn't excuse a number under the width or the height" {
  line = each("hero 64x96, 2, yes", "sword,80x20,,1", "sword\t80x20\t2\t1")
  cells = cells_of(line)
  (heading, width_at, height_at) = each(
    ("name,w,h,rotate,pad", 1, 2),
    ("h,w,name", 1, 0),
    ("w\tname\th", 0, 2),
    ("name,pad,w,h", 2, 3),
    ("w,h", 0, 1),
    ("name w h", 1, 2),
  )
  expect not outcome(line).contains("skip")
  if [width_at, height_at].any(at => at < cells.size and cells[at] is "1" | "2") {
    expect outcome("{heading} / {line}") == "skip 2"
    expect messages("{heading}\n{line}")[0].contains("Put each side under its title")
  } else {
    expect outcome("{heading} / {line}") == outcome(line)
  }
}

test "under a heading that can't be followed, a number under a side gets a line refused" {
  expect outcome("name,w,h,h / hero 64x96, 2, yes / sword,80x20,,1 / axe\t80x20\t2\t1")
    == "sword 80x20 rotate; skip 1; skip 2; skip 4"
}

test "a size in a name or a note doesn't stand in for one that's missing" {
  row = each(
    "icon 16x16,32,",
    "icon 16x16,,,8",
    "a,64,,128x128",
    "a,,,128x128",
    "a,64px,9px,was 8x8",
    "a,4",
    ",,",
  )
  expect outcome("name,w,h,notes / {row}") == "skip 2"
  expect outcome(each("name,pad,w,h / icon 16x16,2,32", "w,name,h / 32,icon 16x16")) == "skip 2"
  expect outcome("w,name,h,rotate,pad / maybe,16x16,1,rotate,") == "skip 2"
  expect outcome("name,source,w,h,pad / hero,128x128,64,,") == "skip 2"
}

test "a first column may have a # in it, and comments are still comments" {
  expect outcome(each("#,name,h,w / 1,a,4,5", "color,name,h,w / #ff0000,a,4,5")) == "a 5x4"
  expect outcome("w,h,name / #N/A,4,a") == "skip 2"
  expect outcome("name,w,h / #b,4,5 / #name,h,w / # name,h,w / #c 4x5 / a,5,4")
    == "a 4x5; skip 2; skip 5"
  expect outcome("id,name,w,h / #id,title,x,y / #2 cup, 4x5,,") == "#2 cup 4x5; skip 2"
  expect outcome("id,name,w,h / #id,name,x,y / #2 cup, 4x5,,") == "skip 2; skip 3"
  expect outcome("id,name,w,h / #props / # 1,b,4,5 / 2,a,5,4") == "a 5x4"
}

test "a row whose name begins with # isn't lost as a comment" {
  expect outcome("name,w,h / #1 trophy,4,5 / b,6,7") == "b 6x7; skip 2"
  expect outcome(`name,w,h / "#1 trophy",4,5 / # b,6,7`) == "#1 trophy 4x5"
}

test "a row isn't taken for a heading, but a title may be a number" {
  expect outcome("name,w,h,notes / w,5,4,h / h,maybe,4,w / w h 2 3") == "w 5x4; w h 2x3; skip 3"
  expect outcome("name,2026,h,w / a,1,4,5") == "a 5x4"
}

test "a row whose note goes on to a second line isn't read without its later cells" {
  expect outcome(`name,w,h,notes,pad / a,4,5,"see bug / #12",3 / b,6,7,,1`)
    == "b 6x7 pad 1; skip 2; skip 3"
}

test "empty cells past the last title are harmless" {
  expect outcome(each("name,w,h / a,5,4,,", "name,w,h / a,5,4\t", "name\tw\th / a\t5\t4\t"))
    == "a 5x4"
}

test messages {
  "w,h,pad,padding\n1,2"        => ["This heading names the padding column twice.", "The heading above can't be followed."]
  "name,size\na,4,5"            => ["This heading can't be followed. Use the titles name, width, height, padding and rotate.", "The heading above can't be followed."]
  "name h w"                    => ["Put commas or tabs between the titles, or order them name width height padding rotate."]
  "name,w,h\nsky,1,024,512"     => ["This row has more cells than its heading has titles."]
  "name,w,h\nsky,\"1,024\",512" => ["Leave the comma out of “1,024”."]
  "name,w,h,pad\na,4,4,yes"     => ["“yes” isn't a whole number."]
  "w\th\n1,024\t"               => ["Give a width and a height."]
}

// A byte order mark begins a line wherever two of Excel's files were joined, and a table that's
// copied from a web page has no-break spaces.
test "an unseen space around a cell changes nothing" {
  list = each(
    "_rotate,w,h / yes,4,5",
    "name,w,h,_pad_ / _b_,4,5,2",
    "_b,_4_,5,_",
    `_"b, c",4,5`,
    "_# old 4x4",
    "name,w,h / _#b,4,5",
  )
  unseen = each("\u{feff}", "\u{a0}")
  expect outcome("a 1x1 / {list.replace("_", unseen)}")
    == outcome("a 1x1 / {list.replace("_", "")}")
}

test "with no heading, three bare numbers in a row get a line of words refused" {
  expect outcome("walk 2 32 16 / coin 8 8 1 / gem 8 8 / run 2 32x16 / key 8 8 pad 1")
    == "gem 8x8; run 2 32x16; key 8x8 pad 1; skip 1; skip 2"
  expect outcome("name width height padding / coin 8 8 1") == "coin 8x8 pad 1"
}

test "with no heading, a 1 that could be a height or a permission gets its row refused" {
  expect outcome("sword 80x20,2,1 / icon 16x16,32,16 / axe,80x20,2,1")
    == "icon 16x16 32x16; axe 80x20 pad 2 rotate; skip 1"
  expect outcome(each("name,w,h / icon 16x16,32,1", " / icon 16x16,32x1")) == "icon 16x16 32x1"
}

test "a spoiled row isn't read as a line with its size in one piece" {
  expect outcome(
    "name,w,h / icon 16x16,32 / hero,128x128,64, / sword,80x20,,0 / w,h,name / 1001, 8x9"
  ) == "sword 80x20; 1001 8x9; skip 2; skip 3"
  expect read_list("name,w,h\nsword,80x20,,0", Defaults { may_rotate: true }).sprites
      .map(sprite => sprite.may_rotate)
    == [false]
}

test "a heading is read the same with a # before its first title" {
  above = each("", "name,w,h", "id,name,w,h", "w\th")
  rest = each(",h,w / a,1,2", "\tname\th\tw / 7\ta\t1\t2", " w h / a 2 1", "2,h,w,w / a,1,2,3")
  title = each("id", "name")
  expect outcome("{above} / #{title}{rest}") == outcome("{above} / file{rest}")
}

test "a # line with a digit is refused, unless it's a row whose first column isn't the names" {
  line = each("#2 cup 4x5", "#2 cup 4 5", "#cup, 4x5", "#1,cup", "#see bug 12", " #7")
  above = each("", "name,w,h", "name w h", "id,name,w,h", "name,w,h,w")
  expect outcome("{above} / {line}").ends_with("skip 2")
  expect messages("{above}\n{line}").last()
    == "Put a space after the # of a comment, or quotes around a name."
}

test "a heading that isn't recognized is refused, with its rows" {
  list = each(
    "Name,Height (px),Width (px),Rotate / sword,20,80,1",
    "file,width_px,height_px,bytes / a.png,80,20,412",
  ).replace(",", each(",", "\t"))
  expect outcome(list) == "skip 1; skip 2"
  expect outcome("name,w,h / key,16,16 / {list}") == "key 16x16; skip 3; skip 4"
}

test "up to the next heading, only a line that needs no titles gives a sprite" {
  expect outcome(
    "name,size,rotate / sword,80x20,1 / gem, 20x30 / hero 64x96 pad 2 / name,h,w / door,80,48"
  ) == "gem 20x30; hero 64x96 pad 2; door 48x80; skip 1; skip 2"
}

test "under an unrecognized heading, a name and a size alone, or a line of words, mean the same" {
  line = each("1001\t8x9", "icon 16x16, 8 × 9", `"a, b" 8x9`, "\ta 8x9", "a 8x9 2 rotate x2", "8x9")
  expect not outcome(line).contains("skip")
  expect outcome("{each("name,size", "name\tsize")} / {line}") == "{outcome(" / {line}")}; skip 1"
}

test "under an unrecognized heading, every other row is reported" {
  row = each("a 8 9", "a,8x9,", "a, 8x9 pad 2", "a 8x9, rotate", "8x9,a", "\ta 8x9 2", "w,8,9,h")
  expect outcome("name,size / {row} / b,4,5") == "skip 1; skip 2; skip 3"
}

test "under an unrecognized heading, a row with a w and an h in it isn't the next heading" {
  row = each("H,w,1x1", "h,w,old,8,9")
  expect outcome("name,notes,size / {row} / 4,5") == "skip 1; skip 2; skip 3"
  expect outcome("name,size / {each("file,h,w,v2", "name,h,w,2026")} / a,4,5") == "a 5x4; skip 1"
}

test "a comment is never an unrecognized heading, but a line with an open quote may be" {
  expect outcome("{each("# name,size", "#id,name,size")} / a,4,5") == "a 4x5"
  expect outcome(`name,"size / a,4,5`) == "skip 1; skip 2"
}

test "any other line that's skipped changes nothing below it" {
  expect outcome("name,w,h / heightmap,, / b,3,4") == "b 3x4; skip 2"
  line = each("Props, level one", "name size", "widths and heights", "name,size 2", "names,size")
  expect outcome("{line} / sword,80,20,1") == "sword 80x20 pad 1; skip 1"
}
