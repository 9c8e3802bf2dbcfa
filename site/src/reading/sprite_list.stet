// Reads a pasted list of sprites. A line looks like one of these:
//
//     hero 64x96
//     gold coin 16 x 16 pad 1 rotate x8
//     door,48,80,2,no
//
// Under a heading, a row's cells mean what their titles say.
import unicode
import ./cell_values { BadLine, name_for, padding_of, permission_in, side_of }
import ./cells { cells_of, has_comma_or_tab, has_unclosed_cell, is_number, quoted_words_of }
import ./free_line { read_free_line, refuse_two_readings }
import ./heading {
  Column, Heading, Layout, Titles, heading_in, is_usual_order, unrecognized_heading_in,
  unrecognized_message, usual_order,
}
import ./options { refuse_number_after_permission }
import ./sizes { find_bare_size, size_alone_in, size_anywhere_in }
import ../sprite { Defaults, Sprite, max_sprites }

// Lines count from 1. A line with a problem adds no sprites.
pub data Problem { key line: Size, message: Text }

pub data Reading { sprites: List<Sprite>, problems: List<Problem>, ignored_columns: List<Text> }

// What a line holds, if it's neither blank nor a comment.
type Entry = heading(Heading) | sprites(List<Sprite>) | unreadable(message: Text)

pub fn read_list(text: Str, defaults: Defaults) -> Reading {
  // Each line gives its sprites, is reported once, or is a blank, a comment or a heading.
  spec lines = text.lines()
  claim result.sprites == sprites_before(lines, lines.size, defaults)
  claim result.problems.map(problem => problem.line - 1)
    == range_list(0, lines.size).filter(index => is_refused(lines, index, defaults))
  claim result.sprites.all_distinct(sprite => sprite.name) and result.sprites.size <= 1000

  var by_name = Map<Text, Sprite>(), problems = List<Problem>()
  var heading: Heading? = none, ignored = Set<Text>()
  for index, line in text.lines() {
    invariant heading == heading_above(lines, index, defaults)
    invariant by_name.values() == sprites_before(lines, index, defaults)
    invariant by_name.size <= max_sprites and every name, sprite in by_name { sprite.name == name }
    invariant problems.map(problem => problem.line - 1)
      == range_list(0, index).filter(earlier => is_refused(lines, earlier, defaults))

    entry = entry_in(line, index + 1, heading, defaults) else continue
    match entry {
      :heading(next) => {
        match next {
          :usable(titles) => for title in titles.ignored { ignored.add(title) }
          :faulty(_, message) => problems.push(Problem { line: index + 1, message })
          :unrecognized => problems.push(Problem { line: index + 1, message: unrecognized_message })
        }

        heading = next
      }
      :sprites(sprites) => add_all(edit by_name, sprites) catch bad {
        problems.push(Problem { line: index + 1, message: bad.message })
      }
      :unreadable(message) => problems.push(Problem { line: index + 1, message })
    }
  }

  Reading { sprites: by_name.values(), problems, ignored_columns: ignored.keys() }
}

spec fn heading_above(lines: [Str], index: Int, defaults: Defaults) -> Heading? {
  require 0 <= index <= lines.size

  if index == 0 { return none }
  above = heading_above(lines, index - 1, defaults)
  if entry_in(lines[index - 1], index, above, defaults) is some(:heading(next)) {
    next
  } else {
    above
  }
}

spec fn entry_at(lines: [Str], index: Int, defaults: Defaults) -> Entry? {
  require 0 <= index < lines.size

  entry_in(lines[index], index + 1, heading_above(lines, index, defaults), defaults)
}

// A line gives either all of its sprites or none.
spec fn sprites_before(lines: [Str], index: Int, defaults: Defaults) -> [Sprite] {
  require 0 <= index <= lines.size

  if index == 0 { return [] }
  earlier = sprites_before(lines, index - 1, defaults)
  match entry_at(lines, index - 1, defaults) {
    some(:sprites(more)) if is_allowed(earlier + more) => earlier + more
    else => earlier
  }
}

// The owner's limit is written out, so that a slip in max_sprites can't change the claims too.
spec fn is_allowed(sprites: [Sprite]) -> Bool {
  sprites.size <= 1000 and sprites.all_distinct(sprite => sprite.name)
}

spec fn is_refused(lines: [Str], index: Int, defaults: Defaults) -> Bool {
  0 <= index < lines.size and match entry_at(lines, index, defaults) {
    none => false
    some(:heading(heading)) => heading is not :usable(_)
    some(:sprites(more)) => not is_allowed(sprites_before(lines, index, defaults) + more)
    some(:unreadable(_)) => true
  }
}

fn entry_in(line: Str, line_number: Int, above: Heading?, defaults: Defaults) -> Entry? {
  claim match result {
    none => line.is_blank() or unicode.trim(line).starts_with("#")
    some(:heading(next)) =>
      heading_in(line) == next or (heading_in(line) is none and next is :unrecognized)
    some(:sprites(sprites)) =>
      not sprites.is_empty() and sprites.all_distinct(sprite => sprite.name)
    some(:unreadable(_)) => true
  }

  // Under a usable heading, a row of cells gives the one sprite that its titles say.
  claim if above is some(:usable(titles)) and result is some(:sprites(sprites)) {
    cells = titles.layout.split(line)
    if cells.size > 1 and not may_get_round(titles.layout, cells) {
      sprites is [only] and obeys_row(only, titles.layout, cells, defaults)
    }
  }

  // Under a faulty heading, no row gives a sprite.
  claim if above is some(:faulty(layout, _)) and result is some(:sprites(_)) {
    may_get_round(layout, layout.split(line))
  }

  // Under a heading that isn't recognized, no cell but a size after a name is given a meaning.
  claim if above is some(:unrecognized) and result is some(:sprites(_)) {
    cells = cells_of(line)
    (cells is [only] and size_anywhere_in(only) is not none)
      or (cells is [_, size] and size_alone_in(size) is not none)
  }

  // A row that has numbers under the width and the height is never lost by passing for a heading.
  claim if result is some(:heading(_)) {
    match above {
      some(:usable(titles)) => not titles.layout.has_both_sides(titles.layout.split(line))
      some(:faulty(layout, _)) => not layout.has_both_sides(layout.split(line))
      some(:unrecognized) | none => not usual_order.has_both_sides(cells_of(line))
    }
  }

  // No line with a digit, and no heading, passes for a comment unless its # has a space after it.
  claim if result is none and not line.is_blank() and not unicode.trim(line).starts_with("# ") {
    heading_in(line) is none and every byte in line.bytes { not ('0' <= byte <= '9') }
  }

  // A # and a space always begin a comment.
  claim if unicode.trim(line).starts_with("# ") { result is none }

  if line.is_blank() or is_comment(line, above) { return none }
  if next_heading(line, above) is some(next) { return :heading(next) }
  sprites = read_sprites(line, line_number, above, defaults) catch bad {
    return :unreadable(bad.message)
  }

  :sprites(sprites)
}

// Only a line with its size in one piece gets round a heading's titles. With a number under the
// width or the height, only a line of just a name and a size does.
spec fn may_get_round(layout: Layout, cells: [Text]) -> Bool {
  has_size_in_one_piece(cells, layout)
    and if has_number_under(:width, layout, cells) or has_number_under(:height, layout, cells) {
      cells.size <= 1 or (cells is [_, size] and size_alone_in(size) is not none)
    }
}

spec fn has_number_under(column: Column, layout: Layout, cells: [Text]) -> Bool {
  layout.columns.find(column) is some(at) and at < cells.size and is_number(cells[at])
}

fn add_all(edit by_name: Map<Text, Sprite>, sprites: [Sprite]) {
  proved require every name, sprite in by_name { sprite.name == name }
  proved require sprites.all_distinct(sprite => sprite.name)
  claim every name, sprite in by_name { sprite.name == name }
  claim succeeds == is_allowed((old by_name).values() + sprites)
  claim if succeeds {
    by_name.values() == (old by_name).values() + sprites
  } else {
    identical(by_name, old by_name)
  }

  if by_name.size + sprites.size > max_sprites {
    fail BadLine { message: "A list can have at most {max_sprites.with_commas()} sprites." }
  }

  if sprites.first_where(sprite => by_name.has(sprite.name)) is some(repeated) {
    fail BadLine { message: "There's already a sprite called {repeated.name}." }
  }

  for sprite in sprites { by_name[sprite.name] = sprite }
}

fn is_comment(line: Str, above: Heading?) -> Bool {
  trimmed = unicode.trim(line)
  if not trimmed.starts_with("#") { return false }
  if trimmed.starts_with("# ") { return true }
  if line.bytes.any(byte => byte.is_digit()) or heading_in(line) is not none { return false }
  not may_begin_with_hash(line, above)
}

// A row may, if its first column isn't the names. That column could have colors such as "#ff0000".
fn may_begin_with_hash(line: Str, above: Heading?) -> Bool {
  heading = above else return false
  layout = heading.layout() else return false
  layout.columns[0] != :name and layout.sides(layout.split(line)) is not none
}

fn next_heading(line: Str, above: Heading?) -> Heading? {
  next = heading_in(line) else try unrecognized_heading_in(line)
  is_row = match above {
    none => is_row_under(usual_order, line)
    some(:usable(titles)) => is_row_under(titles.layout, line)
    some(:faulty(layout, _)) => is_row_under(layout, line)
    some(:unrecognized) => is_row_of_unknown_columns(line)
  }

  if is_row { none } else { next }
}

// With half of a size it's a row that has to be reported, unless it has the title "name".
fn is_row_under(layout: Layout, line: Str) -> Bool {
  cells = layout.split(line)
  gives_a_size(layout, line, cells) or (layout.has_either_side(cells) and not has_name_title(cells))
}

// A line is a row if it would give a size with no heading, and half of a size may be in any cell.
fn is_row_of_unknown_columns(line: Str) -> Bool {
  cells = cells_of(line)
  has_number = cells.any(cell => is_number(cell) or size_alone_in(cell) is not none)
  gives_a_size(usual_order, line, cells) or (has_number and not has_name_title(cells))
}

fn has_name_title(cells: [Text]) -> Bool { cells.any(cell => cell.lower_ascii() == "name") }

// A line that gives a size is no heading, even if its name and its notes are "w" and "h".
fn gives_a_size(layout: Layout, line: Str, cells: [Text]) -> Bool {
  layout.has_both_sides(cells)
    or has_size_in_one_piece(cells, layout)
    or (cells.size == 1 and find_bare_size(quoted_words_of(line)) is not none)
}

// A name or a note may look like a size too, as in "icon 16x16,32,16", and then it doesn't count.
fn has_size_in_one_piece(cells: [Text], layout: Layout) -> Bool {
  if cells.filter(cell => not cell.is_empty()) is [only] {
    return size_anywhere_in(only) is not none
  }

  [first, second, ..] = cells else return false
  if size_alone_in(second) is not none {
    return layout.columns[1] is not :name | :ignored or not layout.has_both_sides(cells)
  }

  is_row =
    layout.sides(cells) is some(sides) and sides.all(side => side.is_empty() or is_number(side))
  if is_row or usual_order.has_both_sides(cells) { return false }
  if size_anywhere_in(first) is not none { return true }
  found = size_anywhere_in(second) else return false
  found.words_before == 0 or (cells.size == 2 and not is_number(first))
}

fn read_sprites(line: Str, line_number: Int, above: Heading?, defaults: Defaults) -> List<Sprite> {
  if has_unclosed_cell(line) {
    fail BadLine { message: "Close the quotes. A cell can't go on to a second line." }
  }

  // There's no telling whether this is a name, or a line that was commented out.
  if unicode.trim(line).starts_with("#") and not may_begin_with_hash(line, above) {
    fail BadLine { message: "Put a space after the # of a comment, or quotes around a name." }
  }

  heading = above else {
    refuse_two_readings(line.trim())
    return read_free_line(line, line_number, defaults)
  }

  match shape_under(heading, line) {
    :free_line => read_free_line(line, line_number, defaults)
    :row(cells) => {
      :usable(titles) = heading
        else fail BadLine { message: "The heading above can't be followed." }
      if cells.size > 1 {
        [read_row(titles, cells, line_number, defaults)]
      } else {
        read_row_of_words(titles, line, line_number, defaults)
      }
    }
    :spoiled_row => fail BadLine {
      message: "This row doesn't follow its heading. Put each side under its title, or use only spaces, as in hero 64x96 pad 2.",
    }
  }
}

// A spoiled row has a size in one piece, and also a number under the width or the height. As a free
// line, it would get that side for a padding.
type Shape = free_line | row(cells: List<Text>) | spoiled_row

fn shape_under(heading: Heading, line: Str) -> Shape {
  layout = heading.layout() else {
    cells = cells_of(line)
    return if needs_no_titles(line, cells) { :free_line } else { :row(cells) }
  }

  cells = layout.split(line)
  if not has_size_in_one_piece(cells, layout) { return :row(cells) }
  if is_name_and_size(cells) or not layout.has_either_side(cells) {
    :free_line
  } else {
    :spoiled_row
  }
}

// A dropped PNG's line is like this, and its name may be a number.
fn is_name_and_size(cells: [Text]) -> Bool {
  cells is [_, size] and size_alone_in(size) is not none
}

// A line of one cell may have options too, unless a comma or a tab suggests that they're columns.
fn needs_no_titles(line: Str, cells: [Text]) -> Bool {
  [only] = cells else return is_name_and_size(cells)
  size_anywhere_in(only) is some(found) and (found.words_after == 0 or not has_comma_or_tab(line))
}

// In the usual order, a row of words may also end in options, as in "coin 8 8 pad 1 x4".
fn read_row_of_words(
  titles: Titles,
  line: Str,
  line_number: Int,
  defaults: Defaults,
) -> List<Sprite> {
  claim if succeeds {
    not result.is_empty() and result.all_distinct(sprite => sprite.name)
  }

  cells = spaced_cells(titles.layout, quoted_words_of(line))
  sprite = read_row(titles, cells, line_number, defaults) catch bad {
    if not is_usual_order(titles.layout.columns) { fail bad }
    if cells.size > 3 { refuse_number_after_permission(cells[3..]) }
    if has_stray_number(titles.layout, cells) { fail bad }
    return read_free_line(line, line_number, defaults)
  }

  [sprite]
}

// Among options any bare number is a padding, but under a heading it needs a column for that.
fn has_stray_number(layout: Layout, cells: [Text]) -> Bool {
  for at in 1..cells.size {
    if layout.columns.get(at) is some(:width | :height | :padding) { continue }
    if is_number(cells[at]) and cells[at - 1].lower_ascii() != "pad" { return true }
  }

  false
}

// Each word is a cell, except that a name in the first column runs up to the next number.
fn spaced_cells(layout: Layout, words: [Text]) -> List<Text> {
  if layout.columns[0] != :name { return words }
  at = words.find_where(word => is_number(word)) else return words
  if at == 0 { words } else { [words[..at].join(" ")] + words[at..] }
}

// Whether the sprite is as one of its row's cells says.
spec fn obeys(sprite: Sprite, column: Column, cell: Str, defaults: Defaults) -> Bool {
  match column {
    :name => cell.is_empty() or sprite.name == cell
    :width => cell.to_int() == some(sprite.width)
    :height => cell.to_int() == some(sprite.height)
    :padding if cell.is_empty() => sprite.padding == defaults.padding
    :padding => cell.to_int() == some(sprite.padding)
    :rotation if cell.is_empty() => sprite.may_rotate == defaults.may_rotate
    :rotation if sprite.may_rotate => cell == "1" or cell.lower_ascii() is "rotate" | "yes" | "true"
    :rotation => cell == "0" or cell.lower_ascii() is "fixed" | "no" | "false"
    :ignored => true
  }
}

spec fn obeys_row(sprite: Sprite, layout: Layout, cells: [Text], defaults: Defaults) -> Bool {
  (layout.columns.has(:padding) or sprite.padding == defaults.padding)
    and (layout.columns.has(:rotation) or sprite.may_rotate == defaults.may_rotate)
    and every at, column in layout.columns {
      obeys(sprite, column, cells.get(at) else "", defaults)
    }
}

fn read_row(titles: Titles, cells: [Text], line_number: Int, defaults: Defaults) -> Sprite {
  claim if succeeds { obeys_row(result, titles.layout, cells, defaults) }

  layout = titles.layout

  // A cell too many may be the only sign that a comma has split another.
  if cells.find_last_where(cell => not cell.is_empty()) is some(last)
      and last >= layout.columns.size {
    fail BadLine { message: "This row has more cells than its heading has titles." }
  }

  width = layout.cell(cells, :width) else ""
  height = layout.cell(cells, :height) else ""
  padding = layout.cell(cells, :padding) else ""
  rotation = layout.cell(cells, :rotation) else ""
  if width.is_empty() or height.is_empty() {
    fail BadLine { message: "Give a width and a height." }
  }

  Sprite {
    name: name_for(layout.cell(cells, :name) else "", line_number),
    width: side_of(width),
    height: side_of(height),
    padding: if padding.is_empty() { defaults.padding } else { padding_of(padding) },
    may_rotate: if rotation.is_empty() { defaults.may_rotate } else { permission_in(rotation) },
  }
}
