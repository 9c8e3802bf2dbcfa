// Reads a *free line*, which is one that follows no heading. It has a name, a size and then any
// options, in words or in cells:
//
//     hero 64x96
//     gold coin 16 x 16 pad 1 rotate x8
//     door,48,80,2,no
import ./cell_values { BadLine, name_for, permission_in, side_of }
import ./cells { cells_of, is_number, is_whole_number, quoted_words_of, words_of }
import ./options { has_number_after_permission, read_options }
import ./sizes { find_bare_size, find_one_piece_size, size_alone_in, size_anywhere_in }
import ../sprite { Defaults, Sprite }

// `options` has a list of words for each cell.
data Parts { name: Text, width: Text, height: Text, options: List<List<Text>> }

pub fn read_free_line(line: Str, line_number: Int, defaults: Defaults) -> List<Sprite> {
  claim if succeeds {
    not result.is_empty() and result.all_distinct(sprite => sprite.name)
  }

  parts = parts_of(line.trim())
    else fail BadLine { message: "Give a name and a size, as in hero 64x96." }
  given = read_options(parts.options)
  sprite = Sprite {
    name: name_for(parts.name, line_number),
    width: side_of(parts.width),
    height: side_of(parts.height),
    padding: given.padding else defaults.padding,
    may_rotate: given.may_rotate else defaults.may_rotate,
  }

  copies = given.copies else return [sprite]
  copies_of(sprite, copies)
}

fn copies_of(sprite: Sprite, count: Int) -> List<Sprite> {
  claim result.size == count and result.all_distinct(one => one.name)

  List.filled_by(count, index => Sprite { ..sprite, name: "{sprite.name}_{index + 1}" })
}

// A size in one piece is preferred to two bare numbers, which may be part of a name.
fn parts_of(line: Str) -> Parts? {
  cells = cells_of(line)
  if parts_by_cell(cells) is some(parts) { return parts }
  if parts_around_one_piece_size(cells) is some(parts) { return parts }
  if cells is [only] { parts_around_bare_size(line, only) } else { none }
}

// The whole of the first cell is the name. The size has either one cell or two.
fn parts_by_cell(cells: [Text]) -> Parts? {
  [name, second, ..] = cells else return none
  if size_alone_in(second) is some(size) {
    return Parts { name, width: size.width, height: size.height, options: options_in(cells[2..]) }
  }

  // In "64,32,2", there's no telling whether the 64 is a name or a width.
  if cells.size < 3 or is_number(name) { return none }
  if not (is_whole_number(second) and is_whole_number(cells[2])) { return none }
  Parts { name, width: second, height: cells[2], options: options_in(cells[3..]) }
}

fn parts_around_one_piece_size(cells: [Text]) -> Parts? {
  // As words alone, "sword 80x20,,0" would lose the empty cell that makes its 0 a permission.
  by_cell = if cells.size > 1
      and cells.find_where(cell => size_anywhere_in(cell) is not none) is some(at)
      and cells.get(at + 1) == "" {
    cells[..at + 1].map(cell => words_of(cell)) + options_in(cells[at + 1..])
  } else {
    cells.map(cell => words_of(cell))
  }

  words = by_cell.flat_map(cell => cell)
  size = try find_one_piece_size(words)
  Parts {
    name: words[..size.words_before].join(" "),
    width: size.width,
    height: size.height,
    options: last_words(by_cell, size.words_after),
  }
}

// Only here do quotes keep words together.
fn parts_around_bare_size(line: Str, only_cell: Str) -> Parts? {
  words = quoted_words_of(line)
  size = try find_bare_size(words)
  rest: List<Text> = words[words.size - size.words_after..]

  // Quotes or an unseen space can make these differ from the cell's plain words. A number is
  // straight after a permission only if it's so in both, and otherwise each word stands by itself.
  is_together = has_number_after_permission(rest)
    and has_number_after_permission(last_words([words_of(only_cell)], rest.size)[0])
  Parts {
    name: words[..size.words_before].join(" "),
    width: size.width,
    height: size.height,
    options: if is_together { [rest] } else { rest.map(word => [word]) },
  }
}

// Keeps just the last `count` words, each still in its cell.
fn last_words(by_cell: [List<Text>], count: Size) -> List<List<Text>> {
  var to_drop = max(by_cell.sum(words => words.size) - count, 0), rest = List<List<Text>>()
  for words in by_cell {
    dropped = min(to_drop, words.size)
    rest.push(words[dropped..])
    to_drop -= dropped
  }

  rest
}

// The two cells after a size are the padding and the permission to rotate.
fn options_in(cells: [Text]) -> List<List<Text>> {
  var by_cell = cells.map(cell => words_of(cell))
  if cells is [padding, rotation, ..] {
    if rotation is "1" | "0" or (padding.is_empty() and is_number(rotation)) {
      by_cell[1] = [if permission_in(rotation) { "yes" } else { "no" }]
    }

    if padding.is_empty() and cells[2..].first_where(cell => is_number(cell)) is some(stray) {
      fail BadLine { message: "“{stray}” is past the cells for the padding and the rotation." }
    }
  }

  by_cell
}

// With no heading, nothing says which numbers are the size in "walk 2 32 16" or "sword 80x20,2,1".
pub fn refuse_two_readings(line: Str) {
  cells = cells_of(line)
  if cells is [only]
      and has_three_numbers(quoted_words_of(line))
      and size_anywhere_in(only) is none {
    fail BadLine {
      message: "Three numbers in a row have two readings. Write the size with an x, as in walk 2 32x16 or coin 8x8 pad 1.",
    }
  }

  [first, second, third, ..] = cells else return
  if third.to_int() == 1 and is_number(second) and size_anywhere_in(first) is not none {
    fail BadLine {
      message: "The 1 could be a height or a rotation. Give the size its own cell, as in sword,80x20,2,1 or icon 16x16,32x1.",
    }
  }
}

// The first word is left out, since it can only be a name.
fn has_three_numbers(words: [Text]) -> Bool {
  for at in 1..words.size - 2 {
    if words[at..at + 3].all(word => word.to_int() is not none) { return true }
  }

  false
}
