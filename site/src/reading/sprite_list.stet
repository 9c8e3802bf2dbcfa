// Reads a pasted list of sprites. A line looks like one of these:
//
//     hero 64x96
//     gold coin 16 x 16 pad 1 rotate x8
//     door,48,80,2,no
//
// Under a heading, a row's cells mean what their titles say.
import unicode
import ./cell_values { BadLine, name_for, padding_of, permission_in, side_of }
import ./cells { cells_of, has_comma_or_tab, has_unclosed_cell, is_number, quoted_words_of }
import ./free_line { read_free_line, refuse_two_readings }
import ./heading {
  Column, Heading, heading_in, is_usual_order, unrecognized_heading_in, usual_order,
}
import ./options { refuse_number_after_permission }
import ./sizes { find_bare_size, size_alone_in, size_anywhere_in }
import ../sprite { Defaults, Sprite, max_sprites }

// Lines count from 1. A line with a problem adds no sprites.
pub data Problem { key line: Size, message: Text }

pub data Reading { sprites: List<Sprite>, problems: List<Problem>, ignored_columns: List<Text> }

// What a line holds, if it's neither blank nor a comment.
type Entry = heading(Heading) | sprites(List<Sprite>) | unreadable(message: Text)

pub fn read_list(text: Str, defaults: Defaults) -> Reading {
  // Each line gives its sprites, is reported once, or is a blank, a comment or a heading.
  spec lines = text.lines()
  claim result.sprites == sprites_before(lines, lines.size, defaults)
  claim result.problems.map(problem => problem.line - 1)
    == range_list(0, lines.size).filter(index => is_refused(lines, index, defaults))
  claim result.sprites.all_distinct(sprite => sprite.name) and result.sprites.size <= 1000

  var by_name = Map<Text, Sprite>(), problems = List<Problem>()
  var heading: Heading? = none, ignored = Set<Text>()
  for index, line in text.lines() {
    invariant heading == heading_above(lines, index, defaults)
    invariant by_name.values() == sprites_before(lines, index, defaults)
    invariant by_name.size <= max_sprites and every name, sprite in by_name { sprite.name == name }
    invariant problems.map(problem => problem.line - 1)
      == range_list(0, index).filter(earlier => is_refused(lines, earlier, defaults))

    entry = entry_in(line, index + 1, heading, defaults) else continue
    match entry {
      :heading(next) => {
        if next.fault is some(message) {
          problems.push(Problem { line: index + 1, message })
        } else {
          for title in next.ignored { ignored.add(title) }
        }

        heading = next
      }
      :sprites(sprites) => add_all(edit by_name, sprites) catch bad {
        problems.push(Problem { line: index + 1, message: bad.message })
      }
      :unreadable(message) => problems.push(Problem { line: index + 1, message })
    }
  }

  Reading { sprites: by_name.values(), problems, ignored_columns: ignored.keys() }
}

spec fn heading_above(lines: [Str], index: Int, defaults: Defaults) -> Heading? {
  require 0 <= index <= lines.size

  if index == 0 { return none }
  above = heading_above(lines, index - 1, defaults)
  if entry_in(lines[index - 1], index, above, defaults) is some(:heading(next)) {
    next
  } else {
    above
  }
}

spec fn entry_at(lines: [Str], index: Int, defaults: Defaults) -> Entry? {
  require 0 <= index < lines.size

  entry_in(lines[index], index + 1, heading_above(lines, index, defaults), defaults)
}

// A line gives either all of its sprites or none.
spec fn sprites_before(lines: [Str], index: Int, defaults: Defaults) -> [Sprite] {
  require 0 <= index <= lines.size

  if index == 0 { return [] }
  earlier = sprites_before(lines, index - 1, defaults)
  match entry_at(lines, index - 1, defaults) {
    some(:sprites(more)) if is_allowed(earlier + more) => earlier + more
    else => earlier
  }
}

// The owner's limit is written out, so that a slip in max_sprites can't change the claims too.
spec fn is_allowed(sprites: [Sprite]) -> Bool {
  sprites.size <= 1000 and sprites.all_distinct(sprite => sprite.name)
}

spec fn is_refused(lines: [Str], index: Int, defaults: Defaults) -> Bool {
  0 <= index < lines.size and match entry_at(lines, index, defaults) {
    none => false
    some(:heading(heading)) => heading.fault is not none
    some(:sprites(more)) => not is_allowed(sprites_before(lines, index, defaults) + more)
    some(:unreadable(_)) => true
  }
}

fn entry_in(line: Str, line_number: Int, above: Heading?, defaults: Defaults) -> Entry? {
  claim match result {
    none => line.is_blank() or unicode.trim(line).starts_with("#")
    some(:heading(next)) => heading_in(line) == next
      or (heading_in(line) is none and not next.is_recognized and next.fault is not none)
    some(:sprites(sprites)) =>
      not sprites.is_empty() and sprites.all_distinct(sprite => sprite.name)
    some(:unreadable(_)) => true
  }

  // Under a heading, only a line with its size in one piece gets round the titles.
  claim if above is some(heading) and result is some(:sprites(sprites)) {
    cells = heading.split(line)
    has_size_in_one_piece(cells, heading)
      or (heading.fault is none
        and if cells.size > 1 {
          sprites is [only] and obeys_row(only, heading, cells, defaults)
        })
  }

  // With a number under the width or the height, only a line of just a name and a size does.
  claim if above is some(heading) and result is some(:sprites(sprites)) {
    cells = heading.split(line)
    if (has_number_under(:width, heading, cells) or has_number_under(:height, heading, cells))
        and cells.size > 1
        and not (cells is [_, size] and size_alone_in(size) is not none) {
      heading.fault is none and sprites is [only] and obeys_row(only, heading, cells, defaults)
    }
  }

  // Under a heading that isn't recognized, no cell but a size after a name is given a meaning.
  claim if above is some(heading) and not heading.is_recognized and result is some(:sprites(_)) {
    cells = cells_of(line)
    (cells is [only] and size_anywhere_in(only) is not none)
      or (cells is [_, size] and size_alone_in(size) is not none)
  }

  // A row that has numbers under the width and the height is never lost by passing for a heading.
  claim if above is some(heading) and result is some(:heading(_)) {
    not heading.finds_size_in(heading.split(line))
  }

  // No line with a digit, and no heading, passes for a comment unless its # has a space after it.
  claim if result is none and not line.is_blank() and not unicode.trim(line).starts_with("# ") {
    heading_in(line) is none and every byte in line.bytes { not ('0' <= byte <= '9') }
  }

  // A # and a space always begin a comment.
  claim if unicode.trim(line).starts_with("# ") { result is none }

  if line.is_blank() or is_comment(line, above) { return none }
  if next_heading(line, above else usual_order) is some(next) { return :heading(next) }
  if has_unclosed_cell(line) {
    return :unreadable("Close the quotes. A cell can't go on to a second line.")
  }

  sprites = read_under(above, line, line_number, defaults) catch bad {
    return :unreadable(bad.message)
  }

  :sprites(sprites)
}

fn add_all(edit by_name: Map<Text, Sprite>, sprites: [Sprite]) {
  proved require every name, sprite in by_name { sprite.name == name }
  proved require sprites.all_distinct(sprite => sprite.name)
  claim every name, sprite in by_name { sprite.name == name }
  claim succeeds == is_allowed((old by_name).values() + sprites)
  claim if succeeds {
    by_name.values() == (old by_name).values() + sprites
  } else {
    identical(by_name, old by_name)
  }

  if by_name.size + sprites.size > max_sprites {
    fail BadLine { message: "A list can have at most {max_sprites.with_commas()} sprites." }
  }

  if sprites.first_where(sprite => by_name.has(sprite.name)) is some(repeated) {
    fail BadLine { message: "There's already a sprite called {repeated.name}." }
  }

  for sprite in sprites { by_name[sprite.name] = sprite }
}

fn is_comment(line: Str, above: Heading?) -> Bool {
  trimmed = unicode.trim(line)
  if not trimmed.starts_with("#") { return false }
  if trimmed.starts_with("# ") { return true }
  if line.bytes.any(byte => byte.is_digit()) or heading_in(line) is not none { return false }
  not may_begin_with_hash(line, above)
}

// A row may, if its first column isn't the names. That column could have colors such as "#ff0000".
fn may_begin_with_hash(line: Str, above: Heading?) -> Bool {
  heading = above else return false
  heading.columns[0] != :name and heading.sides(heading.split(line)) is not none
}

// A line that gives a size is no heading, even if its name and its notes are "w" and "h".
fn next_heading(line: Str, above: Heading) -> Heading? {
  next = heading_in(line) else try unrecognized_heading_in(line)
  cells = above.split(line)
  if above.finds_size_in(cells) or has_size_in_one_piece(cells, above) { return none }
  if cells.size == 1 and find_bare_size(quoted_words_of(line)) is not none { return none }
  if cells.any(cell => cell.lower_ascii() == "name") { return next }

  // With half of a size, it's a row that has to be reported. If the columns are unknown, that may
  // be in any cell.
  has_number = cells.any(cell => is_number(cell) or size_alone_in(cell) is not none)
  if above.finds_side_in(cells) or (has_number and not above.is_recognized) { none } else { next }
}

// A name or a note may look like a size too, as in "icon 16x16,32,16", and then it doesn't count.
fn has_size_in_one_piece(cells: [Text], heading: Heading) -> Bool {
  if cells.filter(cell => not cell.is_empty()) is [only] {
    return size_anywhere_in(only) is not none
  }

  [first, second, ..] = cells else return false
  if size_alone_in(second) is not none {
    return heading.columns[1] is not :name | :ignored or not heading.finds_size_in(cells)
  }

  is_row =
    heading.sides(cells) is some(sides) and sides.all(side => side.is_empty() or is_number(side))
  if is_row or usual_order.finds_size_in(cells) { return false }
  if size_anywhere_in(first) is not none { return true }
  found = size_anywhere_in(second) else return false
  found.words_before == 0 or (cells.size == 2 and not is_number(first))
}

fn read_under(above: Heading?, line: Str, line_number: Int, defaults: Defaults) -> List<Sprite> {
  // There's no telling whether this is a name, or a line that was commented out.
  if unicode.trim(line).starts_with("#") and not may_begin_with_hash(line, above) {
    fail BadLine { message: "Put a space after the # of a comment, or quotes around a name." }
  }

  heading = above else {
    refuse_two_readings(line.trim())
    return read_free_line(line, line_number, defaults)
  }

  cells = heading.split(line)
  if has_size_in_one_piece(cells, heading) and (heading.is_recognized or needs_no_titles(line)) {
    // A spoiled row's side mustn't become a padding, but a PNG's name may be a number.
    if heading.finds_side_in(cells)
        and not (cells is [_, size] and size_alone_in(size) is not none) {
      fail BadLine {
        message: "This row doesn't follow its heading. Put each side under its title, or use only spaces, as in hero 64x96 pad 2.",
      }
    }

    return read_free_line(line, line_number, defaults)
  }

  if heading.fault is not none {
    fail BadLine { message: "The heading above can't be followed." }
  }

  if cells.size > 1 { return [read_row(heading, cells, line_number, defaults)] }

  // In the usual order, a row of words may also end in options, as in "coin 8 8 pad 1 x4".
  spaced = spaced_cells(heading, quoted_words_of(line))
  sprite = read_row(heading, spaced, line_number, defaults) catch bad {
    if not is_usual_order(heading.columns) { fail bad }
    if spaced.size > 3 { refuse_number_after_permission(spaced[3..]) }
    if has_stray_number(heading, spaced) { fail bad }
    return read_free_line(line, line_number, defaults)
  }

  [sprite]
}

// That's a name and a size alone, or a line with no commas or tabs and its size in one piece.
fn needs_no_titles(line: Str) -> Bool {
  match cells_of(line) {
    [only] => size_anywhere_in(only) is some(found)
      and (found.words_after == 0 or not has_comma_or_tab(line))
    [_, size] => size_alone_in(size) is not none
    else => false
  }
}

// Among options any bare number is a padding, but under a heading it needs a column for that.
fn has_stray_number(heading: Heading, cells: [Text]) -> Bool {
  for at in 1..cells.size {
    if heading.columns.get(at) is some(:width | :height | :padding) { continue }
    if is_number(cells[at]) and cells[at - 1].lower_ascii() != "pad" { return true }
  }

  false
}

// Each word is a cell, except that a name in the first column runs up to the next number.
fn spaced_cells(heading: Heading, words: [Text]) -> List<Text> {
  if heading.columns[0] != :name { return words }
  at = words.find_where(word => is_number(word)) else return words
  if at == 0 { words } else { [words[..at].join(" ")] + words[at..] }
}

spec fn has_number_under(column: Column, heading: Heading, cells: [Text]) -> Bool {
  heading.columns.find(column) is some(at) and at < cells.size and is_number(cells[at])
}

// Whether the sprite is as one of its row's cells says.
spec fn obeys(sprite: Sprite, column: Column, cell: Str, defaults: Defaults) -> Bool {
  match column {
    :name => cell.is_empty() or sprite.name == cell
    :width => cell.to_int() == some(sprite.width)
    :height => cell.to_int() == some(sprite.height)
    :padding if cell.is_empty() => sprite.padding == defaults.padding
    :padding => cell.to_int() == some(sprite.padding)
    :rotation if cell.is_empty() => sprite.may_rotate == defaults.may_rotate
    :rotation if sprite.may_rotate => cell == "1" or cell.lower_ascii() is "rotate" | "yes" | "true"
    :rotation => cell == "0" or cell.lower_ascii() is "fixed" | "no" | "false"
    :ignored => true
  }
}

spec fn obeys_row(sprite: Sprite, heading: Heading, cells: [Text], defaults: Defaults) -> Bool {
  (heading.columns.has(:padding) or sprite.padding == defaults.padding)
    and (heading.columns.has(:rotation) or sprite.may_rotate == defaults.may_rotate)
    and every at, column in heading.columns {
      obeys(sprite, column, cells.get(at) else "", defaults)
    }
}

fn read_row(heading: Heading, cells: [Text], line_number: Int, defaults: Defaults) -> Sprite {
  proved require heading.fault is none
  claim if succeeds { obeys_row(result, heading, cells, defaults) }

  // A cell too many may be the only sign that a comma has split another.
  if cells.find_last_where(cell => not cell.is_empty()) is some(last)
      and last >= heading.columns.size {
    fail BadLine { message: "This row has more cells than its heading has titles." }
  }

  width = heading.cell(cells, :width) else ""
  height = heading.cell(cells, :height) else ""
  padding = heading.cell(cells, :padding) else ""
  rotation = heading.cell(cells, :rotation) else ""
  if width.is_empty() or height.is_empty() {
    fail BadLine { message: "Give a width and a height." }
  }

  Sprite {
    name: name_for(heading.cell(cells, :name) else "", line_number),
    width: side_of(width),
    height: side_of(height),
    padding: if padding.is_empty() { defaults.padding } else { padding_of(padding) },
    may_rotate: if rotation.is_empty() { defaults.may_rotate } else { permission_in(rotation) },
  }
}
