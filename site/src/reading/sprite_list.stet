// Reads a pasted list of sprites. A line looks like one of these:
//
//     hero 64x96
//     gold coin 16 x 16 pad 1 rotate x8
//     door,48,80,2,no
//
// Under a heading, a row's cells mean what their titles say.
import unicode
import ./cells {
  cells_of, has_comma_or_tab, has_unclosed_cell, is_number, is_whole_number, quoted_words_of,
  words_of,
}
import ./heading {
  Column, Heading, heading_in, is_usual_order, unrecognized_heading_in, usual_order,
}
import ../rect { Side }
import ../sprite { Defaults, Padding, Sprite, max_sprites }

// Lines count from 1. A line with a problem adds no sprites.
pub data Problem { key line: Size, message: Text }

pub data Reading { sprites: List<Sprite>, problems: List<Problem>, ignored_columns: List<Text> }

type BadLine { message: Text }

data Options { padding: Padding? = none, may_rotate: Bool? = none, copies: Int? = none }

// What a line holds, if it's neither blank nor a comment.
type Entry = heading(Heading) | sprites(List<Sprite>) | unreadable(message: Text)

pub fn read_list(text: Str, defaults: Defaults) -> Reading {
  // Each line gives its sprites, is reported once, or is a blank, a comment or a heading.
  spec lines = text.lines()
  claim result.sprites == sprites_before(lines, lines.size, defaults)
  claim result.problems.map(problem => problem.line - 1)
    == range_list(0, lines.size).filter(index => is_refused(lines, index, defaults))
  claim result.sprites.all_distinct(sprite => sprite.name) and result.sprites.size <= 1000

  var by_name = Map<Text, Sprite>(), problems = List<Problem>()
  var heading: Heading? = none, ignored = Set<Text>()
  for index, line in text.lines() {
    invariant heading == heading_above(lines, index, defaults)
    invariant by_name.values() == sprites_before(lines, index, defaults)
    invariant by_name.size <= max_sprites and every name, sprite in by_name { sprite.name == name }
    invariant problems.map(problem => problem.line - 1)
      == range_list(0, index).filter(earlier => is_refused(lines, earlier, defaults))

    entry = entry_in(line, index + 1, heading, defaults) else continue
    match entry {
      :heading(next) => {
        if next.fault is some(message) {
          problems.push(Problem { line: index + 1, message })
        } else {
          for title in next.ignored { ignored.add(title) }
        }

        heading = next
      }
      :sprites(sprites) => add_all(edit by_name, sprites) catch bad {
        problems.push(Problem { line: index + 1, message: bad.message })
      }
      :unreadable(message) => problems.push(Problem { line: index + 1, message })
    }
  }

  Reading { sprites: by_name.values(), problems, ignored_columns: ignored.keys() }
}

spec fn heading_above(lines: [Str], index: Int, defaults: Defaults) -> Heading? {
  require 0 <= index <= lines.size

  if index == 0 { return none }
  above = heading_above(lines, index - 1, defaults)
  if entry_in(lines[index - 1], index, above, defaults) is some(:heading(next)) {
    next
  } else {
    above
  }
}

spec fn entry_at(lines: [Str], index: Int, defaults: Defaults) -> Entry? {
  require 0 <= index < lines.size

  entry_in(lines[index], index + 1, heading_above(lines, index, defaults), defaults)
}

// A line gives either all of its sprites or none.
spec fn sprites_before(lines: [Str], index: Int, defaults: Defaults) -> [Sprite] {
  require 0 <= index <= lines.size

  if index == 0 { return [] }
  earlier = sprites_before(lines, index - 1, defaults)
  match entry_at(lines, index - 1, defaults) {
    some(:sprites(more)) if is_allowed(earlier + more) => earlier + more
    else => earlier
  }
}

// The owner's limit is written out, so that a slip in max_sprites can't change the claims too.
spec fn is_allowed(sprites: [Sprite]) -> Bool {
  sprites.size <= 1000 and sprites.all_distinct(sprite => sprite.name)
}

spec fn is_refused(lines: [Str], index: Int, defaults: Defaults) -> Bool {
  0 <= index < lines.size and match entry_at(lines, index, defaults) {
    none => false
    some(:heading(heading)) => heading.fault is not none
    some(:sprites(more)) => not is_allowed(sprites_before(lines, index, defaults) + more)
    some(:unreadable(_)) => true
  }
}

fn entry_in(line: Str, line_number: Int, above: Heading?, defaults: Defaults) -> Entry? {
  claim match result {
    none => line.is_blank() or unicode.trim(line).starts_with("#")
    some(:heading(next)) => heading_in(line) == next
      or (heading_in(line) is none and not next.is_recognized and next.fault is not none)
    some(:sprites(sprites)) =>
      not sprites.is_empty() and sprites.all_distinct(sprite => sprite.name)
    some(:unreadable(_)) => true
  }

  // Under a heading, only a line with its size in one piece gets round the titles.
  claim if above is some(heading) and result is some(:sprites(sprites)) {
    cells = heading.split(line)
    has_size_in_one_piece(cells, heading)
      or (heading.fault is none
        and if cells.size > 1 {
          sprites is [only] and obeys_row(only, heading, cells, defaults)
        })
  }

  // With a number under the width or the height, only a line of just a name and a size does.
  claim if above is some(heading) and result is some(:sprites(sprites)) {
    cells = heading.split(line)
    if (has_number_under(:width, heading, cells) or has_number_under(:height, heading, cells))
        and cells.size > 1
        and not (cells is [_, size] and size_in(size) is not none) {
      heading.fault is none and sprites is [only] and obeys_row(only, heading, cells, defaults)
    }
  }

  // Under a heading that isn't recognized, no cell but a size after a name is given a meaning.
  claim if above is some(heading) and not heading.is_recognized and result is some(:sprites(_)) {
    cells = cells_of(line)
    (cells is [only] and size_among(only) is not none)
      or (cells is [_, size] and size_in(size) is not none)
  }

  // A row that has numbers under the width and the height is never lost by passing for a heading.
  claim if above is some(heading) and result is some(:heading(_)) {
    not heading.finds_size_in(heading.split(line))
  }

  // No line with a digit, and no heading, passes for a comment unless its # has a space after it.
  claim if result is none and not line.is_blank() and not unicode.trim(line).starts_with("# ") {
    heading_in(line) is none and every byte in line.bytes { not ('0' <= byte <= '9') }
  }

  // A # and a space always begin a comment.
  claim if unicode.trim(line).starts_with("# ") { result is none }

  if line.is_blank() or is_comment(line, above) { return none }
  if next_heading(line, above else usual_order) is some(next) { return :heading(next) }
  if has_unclosed_cell(line) {
    return :unreadable("Close the quotes. A cell can't go on to a second line.")
  }

  sprites = read_under(above, line, line_number, defaults) catch bad {
    return :unreadable(bad.message)
  }

  :sprites(sprites)
}

fn add_all(edit by_name: Map<Text, Sprite>, sprites: [Sprite]) {
  proved require every name, sprite in by_name { sprite.name == name }
  proved require sprites.all_distinct(sprite => sprite.name)
  claim every name, sprite in by_name { sprite.name == name }
  claim succeeds == is_allowed((old by_name).values() + sprites)
  claim if succeeds {
    by_name.values() == (old by_name).values() + sprites
  } else {
    identical(by_name, old by_name)
  }

  if by_name.size + sprites.size > max_sprites {
    fail BadLine { message: "A list can have at most {max_sprites.with_commas()} sprites." }
  }

  if sprites.first_where(sprite => by_name.has(sprite.name)) is some(repeated) {
    fail BadLine { message: "There's already a sprite called {repeated.name}." }
  }

  for sprite in sprites { by_name[sprite.name] = sprite }
}

fn is_comment(line: Str, above: Heading?) -> Bool {
  trimmed = unicode.trim(line)
  if not trimmed.starts_with("#") { return false }
  if trimmed.starts_with("# ") { return true }
  if line.bytes.any(byte => byte.is_digit()) or heading_in(line) is not none { return false }
  not may_begin_with_hash(line, above)
}

// A row may, if its first column isn't the names. That column could have colors such as "#ff0000".
fn may_begin_with_hash(line: Str, above: Heading?) -> Bool {
  heading = above else return false
  heading.columns[0] != :name and heading.sides(heading.split(line)) is not none
}

// A line that gives a size is no heading, even if its name and its notes are "w" and "h".
fn next_heading(line: Str, above: Heading) -> Heading? {
  next = heading_in(line) else try unrecognized_heading_in(line)
  cells = above.split(line)
  if above.finds_size_in(cells) or has_size_in_one_piece(cells, above) { return none }
  if cells.size == 1 and around_numbers(quoted_words_of(line)) is not none { return none }
  if cells.any(cell => cell.lower_ascii() == "name") { return next }

  // With half of a size, it's a row that has to be reported. If the columns are unknown, that may
  // be in any cell.
  has_number = cells.any(cell => is_number(cell) or size_in(cell) is not none)
  if above.finds_side_in(cells) or (has_number and not above.is_recognized) { none } else { next }
}

// A name or a note may look like a size too, as in "icon 16x16,32,16", and then it doesn't count.
fn has_size_in_one_piece(cells: [Text], heading: Heading) -> Bool {
  if cells.filter(cell => not cell.is_empty()) is [only] { return size_among(only) is not none }
  [first, second, ..] = cells else return false
  if size_in(second) is not none {
    return heading.columns[1] is not :name | :ignored or not heading.finds_size_in(cells)
  }

  is_row =
    heading.sides(cells) is some(sides) and sides.all(side => side.is_empty() or is_number(side))
  if is_row or usual_order.finds_size_in(cells) { return false }
  if size_among(first) is not none { return true }
  found = size_among(second) else return false
  found.name.is_empty() or (cells.size == 2 and not is_number(first))
}

fn read_under(above: Heading?, line: Str, line_number: Int, defaults: Defaults) -> List<Sprite> {
  // There's no telling whether this is a name, or a line that was commented out.
  if unicode.trim(line).starts_with("#") and not may_begin_with_hash(line, above) {
    fail BadLine { message: "Put a space after the # of a comment, or quotes around a name." }
  }

  heading = above else {
    refuse_two_readings(line.trim())
    return read_line(line, line_number, defaults)
  }

  cells = heading.split(line)
  if has_size_in_one_piece(cells, heading) and (heading.is_recognized or needs_no_titles(line)) {
    // A spoiled row's side mustn't become a padding, but a PNG's name may be a number.
    if heading.finds_side_in(cells) and not (cells is [_, size] and size_in(size) is not none) {
      fail BadLine {
        message: "This row doesn't follow its heading. Put each side under its title, or use only spaces, as in hero 64x96 pad 2.",
      }
    }

    return read_line(line, line_number, defaults)
  }

  if heading.fault is not none {
    fail BadLine { message: "The heading above can't be followed." }
  }

  if cells.size > 1 { return [read_row(heading, cells, line_number, defaults)] }

  // In the usual order, a row of words may also end in options, as in "coin 8 8 pad 1 x4".
  spaced = spaced_cells(heading, quoted_words_of(line))
  sprite = read_row(heading, spaced, line_number, defaults) catch bad {
    if not is_usual_order(heading.columns) { fail bad }
    if spaced.size > 3 and has_numbered_permission(spaced[3..]) { fail number_after_permission }
    if has_stray_number(heading, spaced) { fail bad }
    return read_line(line, line_number, defaults)
  }

  [sprite]
}

// That's a name and a size alone, or a line with no commas or tabs and its size in one piece.
fn needs_no_titles(line: Str) -> Bool {
  match cells_of(line) {
    [only] =>
      size_among(only) is some(found) and (found.options.is_empty() or not has_comma_or_tab(line))
    [_, size] => size_in(size) is not none
    else => false
  }
}

// With no heading, nothing says which numbers are the size in "walk 2 32 16" or "sword 80x20,2,1".
fn refuse_two_readings(line: Str) {
  cells = cells_of(line)
  if cells is [only] and has_three_numbers(quoted_words_of(line)) and size_among(only) is none {
    fail BadLine {
      message: "Three numbers in a row have two readings. Write the size with an x, as in walk 2 32x16 or coin 8x8 pad 1.",
    }
  }

  [first, second, third, ..] = cells else return
  if third.to_int() == 1 and is_number(second) and size_among(first) is not none {
    fail BadLine {
      message: "The 1 could be a height or a rotation. Give the size its own cell, as in sword,80x20,2,1 or icon 16x16,32x1.",
    }
  }
}

// The first word is left out, since it can only be a name.
fn has_three_numbers(words: [Text]) -> Bool {
  for at in 1..words.size - 2 {
    if words[at..at + 3].all(word => word.to_int() is not none) { return true }
  }

  false
}

// Among options any bare number is a padding, but under a heading it needs a column for that.
fn has_stray_number(heading: Heading, cells: [Text]) -> Bool {
  for at in 1..cells.size {
    if heading.columns.get(at) is some(:width | :height | :padding) { continue }
    if is_number(cells[at]) and cells[at - 1].lower_ascii() != "pad" { return true }
  }

  false
}

// Each word is a cell, except that a name in the first column runs up to the next number.
fn spaced_cells(heading: Heading, words: [Text]) -> List<Text> {
  if heading.columns[0] != :name { return words }
  at = words.find_where(word => is_number(word)) else return words
  if at == 0 { words } else { [words[..at].join(" ")] + words[at..] }
}

spec fn has_number_under(column: Column, heading: Heading, cells: [Text]) -> Bool {
  heading.columns.find(column) is some(at) and at < cells.size and is_number(cells[at])
}

// Whether the sprite is as one of its row's cells says.
spec fn obeys(sprite: Sprite, column: Column, cell: Str, defaults: Defaults) -> Bool {
  match column {
    :name => cell.is_empty() or sprite.name == cell
    :width => cell.to_int() == some(sprite.width)
    :height => cell.to_int() == some(sprite.height)
    :padding if cell.is_empty() => sprite.padding == defaults.padding
    :padding => cell.to_int() == some(sprite.padding)
    :rotation if cell.is_empty() => sprite.may_rotate == defaults.may_rotate
    :rotation if sprite.may_rotate => cell == "1" or cell.lower_ascii() is "rotate" | "yes" | "true"
    :rotation => cell == "0" or cell.lower_ascii() is "fixed" | "no" | "false"
    :ignored => true
  }
}

spec fn obeys_row(sprite: Sprite, heading: Heading, cells: [Text], defaults: Defaults) -> Bool {
  (heading.columns.has(:padding) or sprite.padding == defaults.padding)
    and (heading.columns.has(:rotation) or sprite.may_rotate == defaults.may_rotate)
    and every at, column in heading.columns {
      obeys(sprite, column, cells.get(at) else "", defaults)
    }
}

fn read_row(heading: Heading, cells: [Text], line_number: Int, defaults: Defaults) -> Sprite {
  proved require heading.fault is none
  claim if succeeds { obeys_row(result, heading, cells, defaults) }

  // A cell too many may be the only sign that a comma has split another.
  if cells.find_last_where(cell => not cell.is_empty()) is some(last)
      and last >= heading.columns.size {
    fail BadLine { message: "This row has more cells than its heading has titles." }
  }

  width = heading.cell(cells, :width) else ""
  height = heading.cell(cells, :height) else ""
  padding = heading.cell(cells, :padding) else ""
  rotation = heading.cell(cells, :rotation) else ""
  if width.is_empty() or height.is_empty() {
    fail BadLine { message: "Give a width and a height." }
  }

  Sprite {
    name: name_for(heading.cell(cells, :name) else "", line_number),
    width: side_of(width),
    height: side_of(height),
    padding: if padding.is_empty() { defaults.padding } else { padding_of(padding) },
    may_rotate: if rotation.is_empty() { defaults.may_rotate } else { permission_in(rotation) },
  }
}

fn name_for(given: Str, line_number: Int) -> Text {
  if given.is_empty() { "sprite_{line_number}" } else { given }
}

data Parts { name: Text, width: Text, height: Text, options: List<Text> }

fn parts_of(line: Str) -> Parts? {
  cells = cells_of(line)
  if in_cells(cells) is some(found) { return found }

  // A size with an "x" in it is preferred to two bare numbers, which may be part of a name.
  if around_cross(words_of_row(cells)) is some(found) { return found }
  if cells.size == 1 { around_numbers(quoted_words_of(line)) } else { none }
}

// As words alone, "sword 80x20,,0" would lose the empty cell that makes its 0 a permission.
fn words_of_row(cells: [Text]) -> List<Text> {
  if cells.find_where(cell => size_among(cell) is not none) is some(at)
      and cells.get(at + 1) == "" {
    return words_of(cells[..at + 1]) + options_in(cells[at + 1..])
  }

  words_of(cells)
}

// The whole of a row's first cell is its name. Its size has either one cell or two.
fn in_cells(cells: [Text]) -> Parts? {
  [name, second, ..] = cells else return none
  if size_in(second) is some(size) {
    return Parts { ..size, name, options: options_in(cells[2..]) }
  }

  // In "64,32,2", there's no telling whether the 64 is a name or a width.
  if cells.size < 3 or is_number(name) { return none }
  found = try parts([name], second, cells[2], [])
  Parts { ..found, options: options_in(cells[3..]) }
}

fn size_among(cell: Str) -> Parts? { around_cross(words_of([cell])) }

// This is none unless the cell has a size in one piece, and nothing else.
fn size_in(cell: Str) -> Parts? {
  found = try size_among(cell)
  if found.name.is_empty() and found.options.is_empty() { found } else { none }
}

// The two cells after a row's size are its padding and its permission to rotate.
fn options_in(cells: [Text]) -> List<Text> {
  var options: List<Text> = copy cells
  if cells is [padding, rotation, ..] {
    if rotation is "1" | "0" or (padding.is_empty() and is_number(rotation)) {
      options[1] = if permission_in(rotation) { "yes" } else { "no" }
    }

    if padding.is_empty() and cells[2..].first_where(cell => is_number(cell)) is some(stray) {
      fail BadLine { message: "“{stray}” is past the cells for the padding and the rotation." }
    }
  }

  words_of(options)
}

fn around_cross(words: [Text]) -> Parts? {
  for at, word in words {
    lower = plain_spelling(word)
    if lower.cut('x') is (width, some(height)) {
      if parts(words[..at], width, height, words[at + 1..]) is some(found) { return found }
    } else if words[at..] is [width, "x" | "×", height, ..] {
      if parts(words[..at], width, height, words[at + 3..]) is some(found) { return found }
    }
  }

  none
}

// This is only for sizes and options. A name has to be exported as it was written.
fn plain_spelling(word: Str) -> Text { word.lower_ascii().replace("×", "x") }

fn around_numbers(words: [Text]) -> Parts? {
  at = try words.find_where(word => is_number(word))
  if at == 0 or at + 1 == words.size { return none }
  parts(words[..at], words[at], words[at + 1], words[at + 2..])
}

fn parts(name: [Text], width: Str, height: Str, options: [Text]) -> Parts? {
  if not (is_whole_number(width) and is_whole_number(height)) { return none }
  Parts { name: name.join(" "), width, height, options }
}

// Reads a line with no regard to any heading.
fn read_line(line: Str, line_number: Int, defaults: Defaults) -> List<Sprite> {
  claim if succeeds {
    not result.is_empty() and result.all_distinct(sprite => sprite.name)
  }

  found = parts_of(line.trim())
    else fail BadLine { message: "Give a name and a size, as in hero 64x96." }

  // The first test is only for speed, since it saves splitting most lines into cells again.
  if has_numbered_permission(found.options)
      and options_by_cell(line.trim(), found.options.size)
        .any(words => has_numbered_permission(words)) {
    fail number_after_permission
  }

  options = read_options(found.options)
  sprite = Sprite {
    name: name_for(found.name, line_number),
    width: side_of(found.width),
    height: side_of(found.height),
    padding: options.padding else defaults.padding,
    may_rotate: options.may_rotate else defaults.may_rotate,
  }

  copies = options.copies else return [sprite]
  copies_of(sprite, copies)
}

fn copies_of(sprite: Sprite, count: Int) -> List<Sprite> {
  claim result.size == count and result.all_distinct(one => one.name)

  List.filled_by(count, index => Sprite { ..sprite, name: "{sprite.name}_{index + 1}" })
}

fn side_of(cell: Str) -> Side {
  Side.of(number_in(cell)) else fail BadLine { message: "A side must be from 1 to 16,384 pixels." }
}

fn padding_of(cell: Str) -> Padding {
  Padding.of(number_in(cell))
    else fail BadLine { message: "Padding must be from 0 to 16,384 pixels." }
}

fn number_in(cell: Str) -> Int {
  refuse_comma(cell)
  cell.to_int() else fail BadLine { message: "“{cell}” isn't a whole number." }
}

// "1,024" is over a thousand in some countries, and just over one in others.
fn refuse_comma(cell: Str) {
  if cell.has(',') and is_number(cell) {
    fail BadLine { message: "Leave the comma out of “{cell}”." }
  }
}

// A line's options are its last `count` words. This begins with the last cell's.
fn options_by_cell(line: Str, count: Size) -> List<List<Text>> {
  var groups = List<List<Text>>(), left = count
  for cell in reverse cells_of(line) {
    words = words_of([cell])
    taken = min(left, words.size)
    groups.push(words[words.size - taken..])
    left -= taken
  }

  groups
}

// The 0 in "rotate 0" could be a padding, a refusal or an angle.
fn has_numbered_permission(words: [Text]) -> Bool {
  for at in 1..words.size {
    if permission(words[at - 1].lower_ascii()) is not none and is_number(words[at]) { return true }
  }

  false
}

const number_after_permission = BadLine {
  message: "Write rotate or fixed alone, with no number after it. For a padding, write pad 2.",
}

fn read_options(words: [Text]) -> Options {
  claim if succeeds and result.copies is some(copies) { copies >= 1 }

  var options = Options {}
  for at, word in words {
    // One cell may list several options, as in "rotate, x4".
    lower = plain_spelling(word.strip_suffix(",") else word)
    if lower == "pad" {
      if at + 1 == words.size or not is_whole_number(words[at + 1]) {
        fail BadLine { message: "Put a number after pad." }
      }
    } else if permission(lower) is some(may_rotate) {
      set_once(edit options.may_rotate, may_rotate, "rotation")
    } else if is_whole_number(word) {
      set_once(edit options.padding, padding_of(word), "padding")
    } else if lower.strip_prefix("x") is some(count) and is_whole_number(count) {
      copies = number_in(count)
      if not (1 <= copies <= max_sprites) {
        fail BadLine { message: "Ask for 1 to {max_sprites.with_commas()} copies." }
      }

      set_once(edit options.copies, copies, "number of copies")
    } else {
      fail BadLine { message: "“{word}” isn't an option. Try pad 2, rotate, fixed or x4." }
    }
  }

  options
}

table permission(word: Str) -> Bool? {
  "rotate" or "yes" or "true" => true
  "fixed" or "no" or "false"  => false
  else                        => none
}

fn permission_in(cell: Str) -> Bool {
  refuse_comma(cell)
  if cell is "1" | "0" { return cell == "1" }
  permission(cell.lower_ascii())
    else fail BadLine { message: "“{cell}” isn't a rotation. Try yes, no, 1 or 0." }
}

fn set_once<T>(edit option: T?, take value: T, what: Str) {
  if option is not none { fail BadLine { message: "The {what} is given twice." } }
  option = value
}
