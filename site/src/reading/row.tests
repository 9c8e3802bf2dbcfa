import ./drawn_tables { Arrangement, Row, table_of }
import ./list_helpers { messages, outcome, sprites_in }
import ./sprite_list { read_list }
import ../drawn_lists { Few }
import ../helpers { frames_of, on_square }
import ../project { Project }

test "a heading may put the rotation before the padding" {
  expect frames_of(on_square("name,width,height,rotate,padding\nhero,64,90,0,1\nsword,80,20,0,1"))
    == ["hero,1,1,1,64,90,false,1", "sword,2,1,1,80,20,false,1"]
}

test "a rotation column isn't taken for the padding" {
  list = "name,width,height,rotate\nhero,64,90,0\nsword,80,20,".replace(",", each(",", "\t"))
  expect frames_of(on_square("{list}1", defaults: Defaults { padding: 2 }))
    == ["hero,1,2,2,64,90,false,2", "sword,1,70,2,20,80,true,2"]
  expect frames_of(on_square("{list}0", defaults: Defaults { may_rotate: true }))
    == ["hero,1,0,0,64,90,false,0", "sword,2,0,0,80,20,false,0"]
}

test "a count isn't taken for the padding" {
  expect frames_of(on_square("name,width,height,count\nhero,64,80,8"))
    == ["hero,1,0,0,64,80,false,0"]
}

test "under a heading, a name may come later and be all digits" {
  expect frames_of(on_square("Height,Width,Name,Bytes\n90,64,1001,8"))
    == ["1001,1,0,0,64,90,false,0"]
}

test "a rotation of 2 is refused, and an empty one takes the default" {
  list = "name,width,height,rotate\na,4,4,2\nb,4,4,"
  expect frames_of(on_square(list, defaults: Defaults { padding: 3 })) == ["b,1,3,3,4,4,false,3"]
  expect Project { list }.reading().problems.map(problem => problem.line) == [2]
}

test "coordinates.csv is read as a list, with a rotated sprite's sides still swapped" {
  expect sprites_in("name,sheet,x,y,width,height,rotated,padding\nsword,1,2,2,80,20,true,2")
    == [Sprite { name: "sword", width: 80, height: 20, padding: 2 }]
}

test "empty cells past the last title are harmless" {
  expect outcome(each("name,w,h / a,5,4,,", "name,w,h / a,5,4\t", "name\tw\th / a\t5\t4\t"))
    == "a 5x4"
}

test "a row of words follows its heading too" {
  expect outcome("name,h,w,rotate / old door 4 5 1 / b 4 5 2") == "old door 5x4 rotate; skip 3"
  expect outcome("h,w,name / 4 5 a") == "a 5x4"
}

test "a row of words can't have a number that its heading has no column for" {
  expect outcome(each("name width height / walk 2 32 16", "name,w,h / hero 64 90 0")) == "skip 2"
  expect outcome("name w h pad rotate / hero 64 90 no 1") == "skip 2"
}

test messages {
  "w,h,pad,padding\n1,2"        => ["This heading names the padding column twice.", "The heading above can't be followed."]
  "name,size\na,4,5"            => ["This heading can't be followed. Use the titles name, width, height, padding and rotate.", "The heading above can't be followed."]
  "name h w"                    => ["Put commas or tabs between the titles, or order them name width height padding rotate."]
  "name,w,h\nsky,1,024,512"     => ["This row has more cells than its heading has titles."]
  "name,w,h\nsky,\"1,024\",512" => ["Leave the comma out of “1,024”."]
  "name,w,h,pad\na,4,4,yes"     => ["“yes” isn't a whole number."]
  "w\th\n1,024\t"               => ["Give a width and a height."]
}

test "a row gives the sprite that it was written from, whatever the order of its columns" (
  row: Row,
  layout: Arrangement,
  defaults: Defaults,
) {
  padding = if layout.has_padding { row.padding } else { none }
  may_rotate = if layout.has_rotation { row.rotation.meaning } else { none }
  earlier_heading = each("", "h,rotate,w\n")
  reading = read_list("{earlier_heading}{table_of(row, layout)}", defaults)
  expect reading.problems == []
  expect reading.sprites == [
    Sprite {
      name: row.name.text,
      width: row.width,
      height: row.height,
      padding: padding else defaults.padding,
      may_rotate: may_rotate else defaults.may_rotate,
    },
  ]
}

test "a cell that doesn't suit its column gets its row refused, in any order" (
  row: Row,
  seed: u32,
) {
  set_time_limit(120s)
  layout = Arrangement { seed, has_padding: true, has_rotation: true, has_notes: true }
  title = each("width", "height", "padding", "rotate")
  cell = each("maybe", "-1", "6.5", "16385", "1,024")
  reading = read_list(table_of(row, layout, spoiled: ("{title}", "{cell}")), Defaults {})
  expect reading.sprites == [] and reading.problems.map(problem => problem.line) == [2]
}

test "a row with just one side is refused, whatever in it looks like a size" (
  row: Row,
  layout: Arrangement,
) {
  spoiled = ("{each("width", "height")}", "{each("", "128x128", "128x128 pad 2")}")
  reading = read_list(table_of(row, layout, spoiled: spoiled), Defaults {})
  expect reading.sprites == [] and reading.problems.map(problem => problem.line) == [2]
}

test "a row of words is read as the same row with commas, and options after it change no number" (
  numbers: [Few; 5],
  defaults: Defaults,
) {
  heading = ["name", "w", "h", "pad", "rotate"][..each(3..=5)].join(each(",", " "))
  cells = ["old door"] + numbers[..each(2..=5)].map(number => "{number}")
  expected = read_list("{heading}\n{cells.join(",")}", defaults).sprites
  expect read_list("{heading}\n{cells.join(" ")}", defaults).sprites == expected

  // Options can only follow the size or the padding.
  at = each(3..=cells.size)
  words = cells[..at] + ["x1"] + cells[at..]
  copies = read_list("{heading}\n{words.join(" ")}", defaults).sprites
  if at == cells.size <= 4 {
    expect copies == expected.map(sprite => Sprite { ..sprite, name: "old door_1" })
  } else {
    expect copies == []
  }
}
