// Decides what one line of the list is, given the heading above it: a comment, the next heading, a
// row that follows its heading, or a free line that follows none.
import unicode
import ./cell_values { BadLine }
import ./cells { cells_of, has_comma_or_tab, has_unclosed_cell, is_number, quoted_words_of }
import ./free_line { read_free_line, refuse_two_readings }
import ./heading { Column, Heading, Layout, heading_in, unrecognized_heading_in, usual_order }
import ./row { obeys_row, read_row, read_row_of_words }
import ./sizes { find_bare_size, size_alone_in, size_anywhere_in }
import ../sprite { Defaults, Sprite }

// What a line holds, if it's neither blank nor a comment.
pub type Entry = heading(Heading) | sprites(List<Sprite>) | unreadable(message: Text)

pub fn entry_in(line: Str, line_number: Int, above: Heading?, defaults: Defaults) -> Entry? {
  claim match result {
    none => line.is_blank() or unicode.trim(line).starts_with("#")
    some(:heading(next)) =>
      heading_in(line) == next or (heading_in(line) is none and next is :unrecognized)
    some(:sprites(sprites)) =>
      not sprites.is_empty() and sprites.all_distinct(sprite => sprite.name)
    some(:unreadable(_)) => true
  }

  // Under a usable heading, a row of cells gives the one sprite that its titles say.
  claim if above is some(:usable(titles)) and result is some(:sprites(sprites)) {
    cells = titles.layout.split(line)
    if cells.size > 1 and not may_get_round(titles.layout, cells) {
      sprites is [only] and obeys_row(only, titles.layout, cells, defaults)
    }
  }

  // Under a faulty heading, no row gives a sprite.
  claim if above is some(:faulty(layout, _)) and result is some(:sprites(_)) {
    may_get_round(layout, layout.split(line))
  }

  // Under a heading that isn't recognized, no cell but a size after a name is given a meaning.
  claim if above is some(:unrecognized) and result is some(:sprites(_)) {
    cells = cells_of(line)
    (cells is [only] and size_anywhere_in(only) is not none)
      or (cells is [_, size] and size_alone_in(size) is not none)
  }

  // A row that has numbers under the width and the height is never lost by passing for a heading.
  claim if result is some(:heading(_)) {
    match above {
      some(:usable(titles)) => not titles.layout.has_both_sides(titles.layout.split(line))
      some(:faulty(layout, _)) => not layout.has_both_sides(layout.split(line))
      some(:unrecognized) | none => not usual_order.has_both_sides(cells_of(line))
    }
  }

  // No line with a digit, and no heading, passes for a comment unless its # has a space after it.
  claim if result is none and not line.is_blank() and not unicode.trim(line).starts_with("# ") {
    heading_in(line) is none and every byte in line.bytes { not ('0' <= byte <= '9') }
  }

  // A # and a space always begin a comment.
  claim if unicode.trim(line).starts_with("# ") { result is none }

  if line.is_blank() or is_comment(line, above) { return none }
  if next_heading(line, above) is some(next) { return :heading(next) }
  sprites = read_sprites(line, line_number, above, defaults) catch bad {
    return :unreadable(bad.message)
  }

  :sprites(sprites)
}

// Only a line with its size in one piece gets round a heading's titles. With a number under the
// width or the height, only a line of just a name and a size does.
spec fn may_get_round(layout: Layout, cells: [Text]) -> Bool {
  has_size_in_one_piece(cells, layout)
    and if has_number_under(:width, layout, cells) or has_number_under(:height, layout, cells) {
      cells.size <= 1 or (cells is [_, size] and size_alone_in(size) is not none)
    }
}

spec fn has_number_under(column: Column, layout: Layout, cells: [Text]) -> Bool {
  layout.columns.find(column) is some(at) and at < cells.size and is_number(cells[at])
}

fn is_comment(line: Str, above: Heading?) -> Bool {
  trimmed = unicode.trim(line)
  if not trimmed.starts_with("#") { return false }
  if trimmed.starts_with("# ") { return true }
  if line.bytes.any(byte => byte.is_digit()) or heading_in(line) is not none { return false }
  not may_begin_with_hash(line, above)
}

// A row may, if its first column isn't the names. That column could have colors such as "#ff0000".
fn may_begin_with_hash(line: Str, above: Heading?) -> Bool {
  heading = above else return false
  layout = heading.layout() else return false
  layout.columns[0] != :name and layout.sides(layout.split(line)) is not none
}

fn next_heading(line: Str, above: Heading?) -> Heading? {
  next = heading_in(line) else try unrecognized_heading_in(line)
  is_row = match above {
    none => is_row_under(usual_order, line)
    some(:usable(titles)) => is_row_under(titles.layout, line)
    some(:faulty(layout, _)) => is_row_under(layout, line)
    some(:unrecognized) => is_row_of_unknown_columns(line)
  }

  if is_row { none } else { next }
}

// With half of a size it's a row that has to be reported, unless it has the title "name".
fn is_row_under(layout: Layout, line: Str) -> Bool {
  cells = layout.split(line)
  gives_a_size(layout, line, cells) or (layout.has_either_side(cells) and not has_name_title(cells))
}

// A line is a row if it would give a size with no heading, and half of a size may be in any cell.
fn is_row_of_unknown_columns(line: Str) -> Bool {
  cells = cells_of(line)
  has_number = cells.any(cell => is_number(cell) or size_alone_in(cell) is not none)
  gives_a_size(usual_order, line, cells) or (has_number and not has_name_title(cells))
}

fn has_name_title(cells: [Text]) -> Bool { cells.any(cell => cell.lower_ascii() == "name") }

// A line that gives a size is no heading, even if its name and its notes are "w" and "h".
fn gives_a_size(layout: Layout, line: Str, cells: [Text]) -> Bool {
  layout.has_both_sides(cells)
    or has_size_in_one_piece(cells, layout)
    or (cells.size == 1 and find_bare_size(quoted_words_of(line)) is not none)
}

fn read_sprites(line: Str, line_number: Int, above: Heading?, defaults: Defaults) -> List<Sprite> {
  if has_unclosed_cell(line) {
    fail BadLine { message: "Close the quotes. A cell can't go on to a second line." }
  }

  // There's no telling whether this is a name, or a line that was commented out.
  if unicode.trim(line).starts_with("#") and not may_begin_with_hash(line, above) {
    fail BadLine { message: "Put a space after the # of a comment, or quotes around a name." }
  }

  heading = above else {
    refuse_two_readings(line.trim())
    return read_free_line(line, line_number, defaults)
  }

  match shape_under(heading, line) {
    :free_line => read_free_line(line, line_number, defaults)
    :row(cells) => {
      :usable(titles) = heading
        else fail BadLine { message: "The heading above can't be followed." }
      if cells.size > 1 {
        [read_row(titles, cells, line_number, defaults)]
      } else {
        read_row_of_words(titles, line, line_number, defaults)
      }
    }
    :spoiled_row => fail BadLine {
      message: "This row doesn't follow its heading. Put each side under its title, or use only spaces, as in hero 64x96 pad 2.",
    }
  }
}

// A spoiled row has a size in one piece, and also a number under the width or the height. As a free
// line, it would get that side for a padding.
type Shape = free_line | row(cells: List<Text>) | spoiled_row

fn shape_under(heading: Heading, line: Str) -> Shape {
  layout = heading.layout() else {
    cells = cells_of(line)
    return if needs_no_titles(line, cells) { :free_line } else { :row(cells) }
  }

  cells = layout.split(line)
  if not has_size_in_one_piece(cells, layout) { return :row(cells) }
  if is_name_and_size(cells) or not layout.has_either_side(cells) {
    :free_line
  } else {
    :spoiled_row
  }
}

// A name or a note may look like a size too, as in "icon 16x16,32,16", and then it doesn't count.
fn has_size_in_one_piece(cells: [Text], layout: Layout) -> Bool {
  if cells.filter(cell => not cell.is_empty()) is [only] {
    return size_anywhere_in(only) is not none
  }

  [first, second, ..] = cells else return false
  if size_alone_in(second) is not none {
    return layout.columns[1] is not :name | :ignored or not layout.has_both_sides(cells)
  }

  is_row =
    layout.sides(cells) is some(sides) and sides.all(side => side.is_empty() or is_number(side))
  if is_row or usual_order.has_both_sides(cells) { return false }
  if size_anywhere_in(first) is not none { return true }
  found = size_anywhere_in(second) else return false
  found.words_before == 0 or (cells.size == 2 and not is_number(first))
}

// A dropped PNG's line is like this, and its name may be a number.
fn is_name_and_size(cells: [Text]) -> Bool {
  cells is [_, size] and size_alone_in(size) is not none
}

// A line of one cell may have options too, unless a comma or a tab suggests that they're columns.
fn needs_no_titles(line: Str, cells: [Text]) -> Bool {
  [only] = cells else return is_name_and_size(cells)
  size_anywhere_in(only) is some(found) and (found.words_after == 0 or not has_comma_or_tab(line))
}
