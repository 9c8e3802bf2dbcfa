import ./helpers { png }
import ./reading/sprite_list { read_list }
import ./rect { Side }
import ./sprite { Defaults, Sprite }

// Each of these has a meaning in a list.
table Piece | text: Str {
  hash      | "#"
  comment   | "# old"
  comma     | ","
  size      | "16x16"
  digit     | "7"
  titles    | "w h"
  option    | "x4"
}

test "a PNG's line reads back as its name and its size, under any heading" (
  first: Piece,
  rest: [Piece],
  width: Side,
  height: Side,
) {
  name = first.text + rest.map(piece => piece.text).join("")
  line = png_line("{name}.png", png(u32(width), u32(height))) else panic("it's a PNG")
  heading = each("", "name,h,w", "w\th", "id,pad,w,h,name", "name,size")
  expect read_list("{heading}\n{line}", Defaults {}).sprites == [Sprite { name, width, height }]
}

expect png_line("\"a\tb\r\n.png", png(4, 5)) == "a_b__, 4x5"
