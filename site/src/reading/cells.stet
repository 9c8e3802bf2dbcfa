// Splits a line of the list into cells and words. Unlike in strict CSV, quotes may be around any
// of a line's words, and a stray quote is dropped.
import unicode

// A tab at either end of a line may only be an indent, or a slip.
pub fn is_tab_separated(line: Str) -> Bool { split_cells(line.trim(), '\t').size > 1 }

pub fn has_comma_or_tab(line: Str) -> Bool { line.has(',') or line.has('\t') }

fn separator_in(line: Str) -> u8 {
  if is_tab_separated(line) { '\t' } else { ',' }
}

pub fn cells_of(line: Str) -> List<Text> { split_cells(line, separator_in(line)) }

// This is how a row ends when a spreadsheet has a line break in one of its cells.
pub fn has_unclosed_cell(line: Str) -> Bool {
  cells_as_written(line, separator_in(line))
    .any(cell => cell.starts_with("\"") and closing_quote(cell, 0) is none)
}

pub fn words_of(cell: Str) -> List<Text> { cell.words().list().map(word => "{word}") }

// This is for a line of one cell. Quotes keep words together, unless they're around them all.
pub fn quoted_words_of(line: Str) -> List<Text> {
  words = split_cells(line, ' ').filter(word => not word.is_empty())
  if words.size == 1 { words_of(words[0]) } else { words }
}

// This is only for sizes and options. A name has to be exported as it was written.
pub fn plain_spelling(word: Str) -> Text { word.lower_ascii().replace("×", "x") }

// Commas are overlooked here, so that "1,024" is refused as a number and never taken for a name.
pub fn is_number(cell: Str) -> Bool { cell.replace(",", "").to_float() is not none }

pub fn is_whole_number(cell: Str) -> Bool { cell.replace(",", "").to_int() is not none }

pub fn split_cells(line: Str, separator: u8) -> List<Text> {
  cells_as_written(line, separator).map(cell => tidy(cell))
}

fn cells_as_written(line: Str, separator: u8) -> List<Str> {
  var cells = List<Str>(), start = 0, at = 0
  while at < line.size {
    if line[at] == separator {
      cells.push(unicode.trim(line[start..at]))
      start = at + 1
    } else if line[at] == '"' and (line[start..at].is_blank() or line[at - 1].is_space()) {
      at = closing_quote(line, at) else at
    }

    at += 1
  }

  cells.push(unicode.trim(line[start..]))
  cells
}

// A doubled quote doesn't close anything.
fn closing_quote(line: Str, opening: Int) -> Int? {
  var at = opening + 1
  while at < line.size {
    if line[at] == '"' {
      if line.bytes.get(at + 1) != '"' { return at }
      at += 1
    }

    at += 1
  }

  none
}

fn tidy(cell: Str) -> Text {
  plain = cell.replace("\"", "")
  unicode.trim(plain)
}
