// Reads a row under a heading, where each cell means what its title says.
import ./cell_values { BadLine, name_for, padding_of, permission_in, side_of }
import ./cells { is_number, quoted_words_of }
import ./free_line { read_free_line }
import ./heading { Column, Layout, Titles, is_usual_order }
import ./options { refuse_number_after_permission }
import ../sprite { Defaults, Sprite }

// Whether the sprite is as one of its row's cells says.
spec fn obeys(sprite: Sprite, column: Column, cell: Str, defaults: Defaults) -> Bool {
  match column {
    :name => cell.is_empty() or sprite.name == cell
    :width => cell.to_int() == some(sprite.width)
    :height => cell.to_int() == some(sprite.height)
    :padding if cell.is_empty() => sprite.padding == defaults.padding
    :padding => cell.to_int() == some(sprite.padding)
    :rotation if cell.is_empty() => sprite.may_rotate == defaults.may_rotate
    :rotation if sprite.may_rotate => cell == "1" or cell.lower_ascii() is "rotate" | "yes" | "true"
    :rotation => cell == "0" or cell.lower_ascii() is "fixed" | "no" | "false"
    :ignored => true
  }
}

pub spec fn obeys_row(sprite: Sprite, layout: Layout, cells: [Text], defaults: Defaults) -> Bool {
  (layout.columns.has(:padding) or sprite.padding == defaults.padding)
    and (layout.columns.has(:rotation) or sprite.may_rotate == defaults.may_rotate)
    and every at, column in layout.columns {
      obeys(sprite, column, cells.get(at) else "", defaults)
    }
}

pub fn read_row(titles: Titles, cells: [Text], line_number: Int, defaults: Defaults) -> Sprite {
  claim if succeeds { obeys_row(result, titles.layout, cells, defaults) }

  layout = titles.layout

  // A cell too many may be the only sign that a comma has split another.
  if cells.find_last_where(cell => not cell.is_empty()) is some(last)
      and last >= layout.columns.size {
    fail BadLine { message: "This row has more cells than its heading has titles." }
  }

  width = layout.cell(cells, :width) else ""
  height = layout.cell(cells, :height) else ""
  padding = layout.cell(cells, :padding) else ""
  rotation = layout.cell(cells, :rotation) else ""
  if width.is_empty() or height.is_empty() {
    fail BadLine { message: "Give a width and a height." }
  }

  Sprite {
    name: name_for(layout.cell(cells, :name) else "", line_number),
    width: side_of(width),
    height: side_of(height),
    padding: if padding.is_empty() { defaults.padding } else { padding_of(padding) },
    may_rotate: if rotation.is_empty() { defaults.may_rotate } else { permission_in(rotation) },
  }
}

// In the usual order, a row of words may also end in options, as in "coin 8 8 pad 1 x4".
pub fn read_row_of_words(
  titles: Titles,
  line: Str,
  line_number: Int,
  defaults: Defaults,
) -> List<Sprite> {
  claim if succeeds {
    not result.is_empty() and result.all_distinct(sprite => sprite.name)
  }

  cells = spaced_cells(titles.layout, quoted_words_of(line))
  sprite = read_row(titles, cells, line_number, defaults) catch bad {
    if not is_usual_order(titles.layout.columns) { fail bad }
    if cells.size > 3 { refuse_number_after_permission(cells[3..]) }
    if has_stray_number(titles.layout, cells) { fail bad }
    return read_free_line(line, line_number, defaults)
  }

  [sprite]
}

// Each word is a cell, except that a name in the first column runs up to the next number.
fn spaced_cells(layout: Layout, words: [Text]) -> List<Text> {
  if layout.columns[0] != :name { return words }
  at = words.find_where(word => is_number(word)) else return words
  if at == 0 { words } else { [words[..at].join(" ")] + words[at..] }
}

// Among options any bare number is a padding, but under a heading it needs a column for that.
fn has_stray_number(layout: Layout, cells: [Text]) -> Bool {
  for at in 1..cells.size {
    if layout.columns.get(at) is some(:width | :height | :padding) { continue }
    if is_number(cells[at]) and cells[at - 1].lower_ascii() != "pad" { return true }
  }

  false
}
