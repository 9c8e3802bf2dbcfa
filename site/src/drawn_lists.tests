// Generated lists that mix every kind of line, each with what a person would expect of it.
import random
import ./sprite { Defaults, Sprite }

// Each of these could be changed on its way through a list, a CSV file or JSON.
pub table Name | text: Str {
  plain        | "Old Door"
  with_comma   | "hero, big"
  with_cross   | "close×"
  foreign      | "épée 🗡"
  path         | `ui\new`
  formula      | "=A1"
  brackets     | `{a: [b]}`
}

pub type Length = Int where 1 <= it <= 24
pub type Few = Int where 0 <= it <= 3

pub data Drawn {
  name: Name,
  version: Few,
  width: Length,
  height: Length,
  padding: Few?,
  may_rotate: Bool?,
}

pub type Line =
  | words(Drawn, copies: Few, has_cross: Bool)
  | row(Drawn)
  | heading(seed: u32, has_tabs: Bool)
  | comment(Drawn)
  | blank
  | nonsense

pub data DrawnList { text: Text = "", sprites: List<Sprite> = [], skipped_lines: List<Int> = [] }

const titles: List<Text> = ["name", "width", "height", "padding", "rotate"]

pub fn drawn_list(lines: [Line], defaults: Defaults, line_ending: Str) -> DrawnList {
  var list = DrawnList {}, order: List<Int> = [0, 1, 2, 3, 4], separator = ","
  for index, line in lines {
    var written = "", sprites = List<Sprite>()
    match line {
      :words(drawn, copies, has_cross) => {
        written = as_words(drawn, if has_cross { "×" } else { "x" })
        sprite = sprite_of(drawn, defaults)
        if copies == 0 { sprites.push(sprite) } else { written.add(" x{copies}") }
        for number in 1..=copies {
          sprites.push(Sprite { ..sprite, name: "{sprite.name}_{number}" })
        }
      }
      :row(drawn) => {
        cells = as_cells(drawn)
        written = order.map(at => cells[at]).join(separator)
        sprites.push(sprite_of(drawn, defaults))
      }
      :heading(seed, has_tabs) => {
        var rng = random.new(seed)
        rng.shuffle(edit order)
        separator = if has_tabs { "\t" } else { "," }
        written = order.map(at => titles[at]).join(separator)
      }
      :comment(drawn) => written = "# {as_words(drawn, "x")}"
      :blank => written = " "
      :nonsense => written = "oops"
    }

    list.text.add("{written}{line_ending}")
    is_repeat = sprites.any(sprite => list.sprites.any(earlier => earlier.name == sprite.name))
    if is_repeat or line is :nonsense {
      list.skipped_lines.push(index + 1)
    } else {
      list.sprites.append(sprites)
    }
  }

  list
}

fn sprite_of(drawn: Drawn, defaults: Defaults) -> Sprite {
  Sprite {
    name: "{drawn.name.text}{drawn.version}",
    width: drawn.width,
    height: drawn.height,
    padding: drawn.padding else defaults.padding,
    may_rotate: drawn.may_rotate else defaults.may_rotate,
  }
}

fn written_name(drawn: Drawn) -> Text {
  name = "{drawn.name.text}{drawn.version}"
  if name.has(',') { "\"{name}\"" } else { name }
}

fn as_words(drawn: Drawn, cross: Str) -> Text {
  var line = "{written_name(drawn)} {drawn.width}{cross}{drawn.height}"
  if drawn.padding is some(padding) { line.add(" pad {padding}") }
  if drawn.may_rotate is some(may_rotate) {
    line.add(if may_rotate { " rotate" } else { " fixed" })
  }

  line
}

fn as_cells(drawn: Drawn) -> List<Text> {
  [
    written_name(drawn),
    "{drawn.width}",
    "{drawn.height}",
    drawn.padding.map(padding => "{padding}") else "",
    drawn.may_rotate.map(may_rotate => "{may_rotate}") else "",
  ]
}
