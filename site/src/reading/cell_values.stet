// Reads one cell or word as a name, a side, a padding or a permission to rotate.
import ./cells { is_number }
import ../rect { Side }
import ../sprite { Padding }

// Why a line gives no sprites, in the words that the page shows.
pub data BadLine { message: Text }

pub fn name_for(given: Str, line_number: Int) -> Text {
  if given.is_empty() { "sprite_{line_number}" } else { given }
}

pub fn side_of(cell: Str) -> Side {
  Side.of(number_in(cell)) else fail BadLine { message: "A side must be from 1 to 16,384 pixels." }
}

pub fn padding_of(cell: Str) -> Padding {
  Padding.of(number_in(cell))
    else fail BadLine { message: "Padding must be from 0 to 16,384 pixels." }
}

pub fn number_in(cell: Str) -> Int {
  refuse_comma(cell)
  cell.to_int() else fail BadLine { message: "“{cell}” isn't a whole number." }
}

pub fn permission_in(cell: Str) -> Bool {
  refuse_comma(cell)
  if cell is "1" | "0" { return cell == "1" }
  permission_named(cell.lower_ascii())
    else fail BadLine { message: "“{cell}” isn't a rotation. Try yes, no, 1 or 0." }
}

pub table permission_named(word: Str) -> Bool? {
  "rotate" or "yes" or "true" => true
  "fixed" or "no" or "false"  => false
  else                        => none
}

// "1,024" is over a thousand in some countries, and just over one in others.
fn refuse_comma(cell: Str) {
  if cell.has(',') and is_number(cell) {
    fail BadLine { message: "Leave the comma out of “{cell}”." }
  }
}
