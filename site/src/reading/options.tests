import ./list_helpers { problem_with, sprites_in }
import ./sprite_list { read_list }
import ../sprite { Defaults, Sprite }

test "a line's own options override the defaults" {
  reading = read_list("a 1x2\nb 1x2 pad 0 fixed", Defaults { padding: 3, may_rotate: true })
  expect reading.sprites.map(sprite => (sprite.padding, sprite.may_rotate))
    == [(3, true), (0, false)]
}

expect problem_with("a 4x4 pad -1") == "Padding must be from 0 to 16,384 pixels."

expect problem_with(each("a 4x4 pad", "a 4x4 pad rotate")) == "Put a number after pad."

expect problem_with(each("a 4x4 x0", "a 4x4 x99999999999")) == "Ask for 1 to 1,000 copies."

expect problem_with("a 4x4 spin") == "“spin” isn't an option. Try pad 2, rotate, fixed or x4."

expect problem_with("a 4x4 pad 2 1") == "The padding is given twice."

// If the last word won, this would permit just what it means to forbid.
expect problem_with("a 4x4 no rotate") == "The rotation is given twice."

test "a 1 among the options after hero 8x9 is a padding, and permits nothing" {
  sprite = sprites_in(each("hero 8x9, x2, 1", "hero 8x9, pad, 1", "hero 8x9, fixed, 1"))[0]
  expect sprite.padding == 1 and not sprite.may_rotate
}

const numbered_permission =
  "Write rotate or fixed alone, with no number after it. For a padding, write pad 2."

test "a number straight after a permission is refused, and isn't taken for a padding" {
  line = each(
    "hero 64x96 rotate 0",
    "hero 64x96 rotate 90",
    "hero 64x96 fixed 1",
    "hero 64 96 ROTATE 0",
    "hero 64x96, rotate 0",
    "hero 64x96 pad 2 no 1",
    "hero 48 80 yes 2",
    "hero 8 9 fixed 0",
    "name,w,h\nhero 64 96 rotate 0",
    "name,w,h,rotate,pad\nhero 64x96 yes 2",
  )
  expect problem_with(line) == numbered_permission
}

test "a number may still come before a permission, after pad, in its own cell or in a name" {
  line = each(
    "hero 64x96 2 rotate",
    "hero 64x96 rotate pad 2",
    "hero,64,96,2,1",
    "hero 64x96 rotate, 2",
    "hero\t64x96\trotate, 2",
    "name,w,h,rotate,pad\nhero 64 96 yes 2",
  )
  expect sprites_in(line)
    == [Sprite { name: "hero", width: 64, height: 96, padding: 2, may_rotate: true }]
  expect sprites_in(each("rotate 2 16x16", "rotate 2,16,16"))
    == [Sprite { name: "rotate 2", width: 16, height: 16 }]
}

test "after a size of two bare numbers, quotes or an unseen space can hide a rotate 0" {
  expect problem_with(`a 4 5 "x y" rotate 0`) == numbered_permission
  expect problem_with(`a 4 5 rotate 0 "x y"`).starts_with("“x y” isn't an option")
  expect sprites_in("a 4 5 rotate\u{a0} 0")
    == [Sprite { name: "a", width: 4, height: 5, may_rotate: true }]
}

table Permission | text: Str | allows: Bool {
  rotate         | "rotate"  | true
  yes            | "Yes"     | true
  upper_true     | "TRUE"    | true
  fixed          | "FIXED"   | false
  no             | "no"      | false
  lower_false    | "false"   | false
}

test "a number that could be a permission's value is never a padding, and any other is" (
  permission: Permission,
  number: Padding,
  defaults: Defaults,
) {
  set_time_limit(120s)
  start = each("N 8x9 ", "N 8 x 9 ", "N 8x9|", "N|8x9 ", "N|8x9|", "N|8|9|", "N 8x9 x1 ")
  (options, is_value) =
    each(("P V", true), ("P   V", true), ("P|V", false), ("P pad V", false), ("pad V P", false))
  name = each("hero", "no 2")
  line = "{start}{options}"
    .replace("V", "{number}")
    .replace("N", name)
    .replace("P", permission.text)
    .replace("|", each(",", "\t"))
  if is_value {
    expect problem_with(line) == numbered_permission
  } else if start is "N|8x9|" | "N|8|9|" and options == "P|V" and number <= 1 {
    // This 0 or 1 is in the permission's own cell.
    expect problem_with(line) == "The rotation is given twice."
  } else {
    expect read_list(line, defaults).sprites.map(sprite => (sprite.padding, sprite.may_rotate))
      == [(number, permission.allows)]
  }
}
