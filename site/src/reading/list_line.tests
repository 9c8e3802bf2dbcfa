import json
import ./list_helpers { messages, outcome }
import ./sprite_list { read_list }
import ../exporting { to_json }
import ../helpers { frames_of, on_square, plan_of }
import ../project { Project }

test "a size in one piece means the same under any heading, if no other cell could be a side" {
  line = each(
    "hero 64x96",
    "\thero 64 × 96 pad 2 x2",
    "hero 64x96,,",
    "hero, 64x96 pad 2, rotate",
    "hero, big 64x96",
    "big w h 64x96",
    "1001, 64x96",
    "icon 16x16, 300x20",
  )
  heading = each("name,w,h,rotate,pad", "h,w,name", "w\tname\th", "name,pad,w,h", "w,h", "name w h")
  expect not outcome(line).contains("skip")
  expect outcome("{heading} / {line}") == outcome(line)
  expect outcome("name,w,h,h / {line}") == "{outcome(line)}; skip 1"
}

test "a size in one piece doesn't excuse a number under the width or the height" {
  line = each("hero 64x96, 2, yes", "sword,80x20,,1", "sword\t80x20\t2\t1")
  cells = cells_of(line)
  (heading, width_at, height_at) = each(
    ("name,w,h,rotate,pad", 1, 2),
    ("h,w,name", 1, 0),
    ("w\tname\th", 0, 2),
    ("name,pad,w,h", 2, 3),
    ("w,h", 0, 1),
    ("name w h", 1, 2),
  )
  expect not outcome(line).contains("skip")
  if [width_at, height_at].any(at => at < cells.size and cells[at] is "1" | "2") {
    expect outcome("{heading} / {line}") == "skip 2"
    expect messages("{heading}\n{line}")[0].contains("Put each side under its title")
  } else {
    expect outcome("{heading} / {line}") == outcome(line)
  }
}

test "under a heading that can't be followed, a number under a side gets a line refused" {
  expect outcome("name,w,h,h / hero 64x96, 2, yes / sword,80x20,,1 / axe\t80x20\t2\t1")
    == "sword 80x20 rotate; skip 1; skip 2; skip 4"
}

test "a size in a name or a note doesn't stand in for one that's missing" {
  row = each(
    "icon 16x16,32,",
    "icon 16x16,,,8",
    "a,64,,128x128",
    "a,,,128x128",
    "a,64px,9px,was 8x8",
    "a,4",
    ",,",
  )
  expect outcome("name,w,h,notes / {row}") == "skip 2"
  expect outcome(each("name,pad,w,h / icon 16x16,2,32", "w,name,h / 32,icon 16x16")) == "skip 2"
  expect outcome("w,name,h,rotate,pad / maybe,16x16,1,rotate,") == "skip 2"
  expect outcome("name,source,w,h,pad / hero,128x128,64,,") == "skip 2"
}

test "a spoiled row isn't read as a line with its size in one piece" {
  expect outcome(
    "name,w,h / icon 16x16,32 / hero,128x128,64, / sword,80x20,,0 / w,h,name / 1001, 8x9"
  ) == "sword 80x20; 1001 8x9; skip 2; skip 3"
  expect read_list("name,w,h\nsword,80x20,,0", Defaults { may_rotate: true }).sprites
      .map(sprite => sprite.may_rotate)
    == [false]
}

test "a row isn't taken for a heading, but a title may be a number" {
  expect outcome("name,w,h,notes / w,5,4,h / h,maybe,4,w / w h 2 3") == "w 5x4; w h 2x3; skip 3"
  expect outcome("name,2026,h,w / a,1,4,5") == "a 5x4"
}

test "a first column may have a # in it, and comments are still comments" {
  expect outcome(each("#,name,h,w / 1,a,4,5", "color,name,h,w / #ff0000,a,4,5")) == "a 5x4"
  expect outcome("w,h,name / #N/A,4,a") == "skip 2"
  expect outcome("name,w,h / #b,4,5 / #name,h,w / # name,h,w / #c 4x5 / a,5,4")
    == "a 4x5; skip 2; skip 5"
  expect outcome("id,name,w,h / #id,title,x,y / #2 cup, 4x5,,") == "#2 cup 4x5; skip 2"
  expect outcome("id,name,w,h / #id,name,x,y / #2 cup, 4x5,,") == "skip 2; skip 3"
  expect outcome("id,name,w,h / #props / # 1,b,4,5 / 2,a,5,4") == "a 5x4"
}

test "a row whose name begins with # isn't lost as a comment" {
  expect outcome("name,w,h / #1 trophy,4,5 / b,6,7") == "b 6x7; skip 2"
  expect outcome(`name,w,h / "#1 trophy",4,5 / # b,6,7`) == "#1 trophy 4x5"
}

test "a heading is read the same with a # before its first title" {
  above = each("", "name,w,h", "id,name,w,h", "w\th")
  rest = each(",h,w / a,1,2", "\tname\th\tw / 7\ta\t1\t2", " w h / a 2 1", "2,h,w,w / a,1,2,3")
  title = each("id", "name")
  expect outcome("{above} / #{title}{rest}") == outcome("{above} / file{rest}")
}

test "a # line with a digit is refused, unless it's a row whose first column isn't the names" {
  line = each("#2 cup 4x5", "#2 cup 4 5", "#cup, 4x5", "#1,cup", "#see bug 12", " #7")
  above = each("", "name,w,h", "name w h", "id,name,w,h", "name,w,h,w")
  expect outcome("{above} / {line}").ends_with("skip 2")
  expect messages("{above}\n{line}").last()
    == "Put a space after the # of a comment, or quotes around a name."
}

test "a row or a heading that begins with # isn't passed over" {
  list = "#1 trophy,4,5\n#todo\n# old 4x4\n#id,h,w\na,10,30\n#2 cup 4x5"
  expect frames_of(on_square(list)) == ["a,1,0,0,30,10,false,0"]
  project = Project { list }
  report = to_json(plan_of(project).pack(), [], project.reading().problems, none, trims: false)
  expect json.parse(report).at("skipped_lines").decode<List<Int>>() == [1, 6]
}
