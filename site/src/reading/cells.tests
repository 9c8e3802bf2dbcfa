import ./drawn_tables { Arrangement, Row, table_of }
import ./list_helpers { outcome, problem_with, sprites_in }
import ./sprite_list { read_list }
import ../rect { Side }
import ../sprite { Defaults, Sprite }

test "a comma separates cells, unless it's in quotes or in a tab-separated cell" {
  expect cells_of("sky,1,024, 512,") == ["sky", "1", "024", "512", ""]
  expect cells_of(each("sky\t1,024\t512", `sky,"1,024",512`, `sky, "1,024" ,512`))
    == ["sky", "1,024", "512"]
  expect cells_of(`sky "1,024" 512`) == ["sky 1,024 512"]
}

test "a tab at the end of a line doesn't make it tab-separated, and nor does one in quotes" {
  expect cells_of(each("\ta,4,5", "a,4,5\t")) == ["a", "4", "5"]
  expect cells_of("\"a\tb\",4,5") == ["a\tb", "4", "5"]
  expect cells_of("\t\"a, b\",4,5") == ["a, b", "4", "5"]
  expect cells_of("\ta\t4\t") == ["", "a", "4", ""]
}

test "stray and doubled quotes are dropped, and move no cell" {
  expect cells_of(`5" disk,3" deep,4`) == ["5 disk", "3 deep", "4"]
  expect cells_of(`"a,4,5`) == ["a", "4", "5"]
  expect cells_of(`"the ""big"", red one","",4`) == ["the big, red one", "", "4"]
}

test "quotes keep words together, unless they're around the whole line" {
  expect quoted_words_of("\t\"walk 2\"  32 16\t") == ["walk 2", "32", "16"]
  expect quoted_words_of(`"walk 32 16"`) == ["walk", "32", "16"]
}

test "a width of 1,024 is refused, and isn't split in two" {
  expect problem_with(each("sky\t1,024\t512", "sky,\"1,024\",512"))
    == "Leave the comma out of “1,024”."
}

expect problem_with(
  each(`sky "1,024" 512 2`, `sky "1,024x512"`, `a 4x4 pad "1,024"`, "a 4x4\tx1,024")
) == "Leave the comma out of “1,024”."

test "a quoted name may have a comma" {
  expect sprites_in("\"hero, big\",64,90") == [Sprite { name: "hero, big", width: 64, height: 90 }]
}

test "a quoted name may end in a number, in a row of words too" {
  expect sprites_in(`"walk 2" 32 16`) == [Sprite { name: "walk 2", width: 32, height: 16 }]
}

// These are the ways in which a row can keep a comma inside a cell.
fn guarded_row(cells: [Text]) -> Text {
  quoted = cells.map(cell => "\"{cell}\"")
  each(cells.join("\t"), quoted.join(","), quoted.join(", "), quoted.join("\t"))
}

test "a number with a comma is refused wherever it is" (thousands: u8, units: u8) {
  number = "{thousands},{units.zero_pad(3)}"
  layout = each("a|N|4", "a|4|N", "a|4|4|N", "a|4|4||N", "a|Nx4", "a|4 x N", "a|4x4|N", "a 8x8|N|4")
  row = guarded_row(layout.split('|').list().map(cell => cell.replace("N", number)))
  expect problem_with(row) == "Leave the comma out of “{number}”."
}

test "commas in a name never move the cells after it" (pieces: [u8], width: Side, height: Side) {
  name = "tile" + pieces.map(piece => ",{piece}").join("")
  expect sprites_in(guarded_row([name, "{width}", "{height}"])) == [Sprite { name, width, height }]
}

test "numbers in a quoted name never move the words after it" (
  pieces: [u8],
  width: Side,
  height: Side,
) {
  name = "walk" + pieces.map(piece => " {piece}").join("")
  layout = each("N W H", `N "W" "H"`, "name w h pad\nN W H", "h,name,w,notes\nH N W")
  list = layout.replace("W", "{width}").replace("H", "{height}").replace("N", "\"{name}\"")
  expect sprites_in(list) == [Sprite { name, width, height }]
}

// A byte order mark begins a line wherever two of Excel's files were joined, and a table that's
// copied from a web page has no-break spaces.
test "an unseen space around a cell changes nothing" {
  list = each(
    "_rotate,w,h / yes,4,5",
    "name,w,h,_pad_ / _b_,4,5,2",
    "_b,_4_,5,_",
    `_"b, c",4,5`,
    "_# old 4x4",
    "name,w,h / _#b,4,5",
  )
  unseen = each("\u{feff}", "\u{a0}")
  expect outcome("a 1x1 / {list.replace("_", unseen)}")
    == outcome("a 1x1 / {list.replace("_", "")}")
}

test "a row whose note goes on to a second line isn't read without its later cells" {
  expect outcome(`name,w,h,notes,pad / a,4,5,"see bug / #12",3 / b,6,7,,1`)
    == "b 6x7 pad 1; skip 2; skip 3"
}

test "a row with a line break in a cell is reported, whatever the order of its columns" (
  row: Row,
  seed: u32,
) {
  layout = Arrangement { seed, has_padding: true, has_rotation: true, has_notes: true }
  cell = each("\"old\n#12\"", "\"\nwas 8x8\"", "\"the \"\"old\"\"\none\"")
  list = table_of(row, layout, spoiled: ("{each("notes", "name")}", "{cell}"))
  expect read_list(list, Defaults {}).problems.first()?.line == 2
}
