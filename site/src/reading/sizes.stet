// Finds a size among words. It's either *in one piece*, as "64x96" and "64 x 96" are, or two bare
// numbers.
import ./cells { is_number, is_whole_number, plain_spelling, words_of }

// The sides are still as they were written. The counts are of the words on either side of the size.
pub data FoundSize { width: Text, height: Text, words_before: Size, words_after: Size }

pub fn find_one_piece_size(words: [Text]) -> FoundSize? {
  for at, word in words {
    lower = plain_spelling(word)
    if lower.cut('x') is (width, some(height)) {
      if size_of(width, height, at, words.size - at - 1) is some(found) { return found }
    } else if words[at..] is [width, "x" | "×", height, ..] {
      if size_of(width, height, at, words.size - at - 3) is some(found) { return found }
    }
  }

  none
}

// The width is the first number, and has to come after a name.
pub fn find_bare_size(words: [Text]) -> FoundSize? {
  at = try words.find_where(word => is_number(word))
  if at == 0 or at + 1 == words.size { return none }
  size_of(words[at], words[at + 1], at, words.size - at - 2)
}

fn size_of(width: Str, height: Str, words_before: Size, words_after: Size) -> FoundSize? {
  if not (is_whole_number(width) and is_whole_number(height)) { return none }
  FoundSize { width, height, words_before, words_after }
}

// A size in one piece, whatever other words the cell has.
pub fn size_anywhere_in(cell: Str) -> FoundSize? { find_one_piece_size(words_of(cell)) }

// A size in one piece that's the whole of the cell.
pub fn size_alone_in(cell: Str) -> FoundSize? {
  found = try size_anywhere_in(cell)
  if found.words_before == 0 and found.words_after == 0 { found } else { none }
}
