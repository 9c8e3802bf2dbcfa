// Generated tables of a heading and one row, with their columns in any order.
import random
import ./list_helpers { RotationCell }
import ../rect { Side }
import ../sprite { Padding }

// Each of these names and notes could be mistaken for another part of a list.
pub table Label | text: Str {
  plain         | "old door"
  digits        | "1001"
  size          | "16x16"
  with_size     | "icon 16x16"
  with_comma    | "hero, big"
  width         | "w"
  height        | "H"
  option        | "rotate"
  copies        | "x4"
}

pub data Row {
  name: Label,
  width: Side,
  height: Side,
  padding: Padding?,
  rotation: RotationCell,
  note: Label?,
}

// The seed picks the order of the columns and the spelling of their titles.
pub data Arrangement { seed: u32, has_padding: Bool, has_rotation: Bool, has_notes: Bool }

// Writes a heading and one row. `spoiled` has a title, and a cell to put in that column instead.
pub fn table_of(row: Row, layout: Arrangement, spoiled: (Text, Text)? = none) -> Text {
  var columns: List<(Text, Text)> = [
    ("name|Name", "{row.name.text}"),
    ("width|w|WIDTH", "{row.width}"),
    ("height|H|Height", "{row.height}"),
  ]
  if layout.has_padding {
    columns.push(("padding|Pad", row.padding.map(pixels => "{pixels}") else ""))
  }

  if layout.has_rotation {
    columns.push(("rotate|rotation|May Rotate", "{row.rotation.text}"))
  }

  if layout.has_notes { columns.push(("notes|count|", "{row.note?.text else ""}")) }

  var rng = random.new(layout.seed), titles = List<Text>(), values = List<Text>()
  rng.shuffle(edit columns)
  separator = each(",", ", ", "\t")
  for (choices, cell) in columns {
    spellings = choices.split('|').list()
    titles.push(spellings[rng.below(spellings.size)])
    value = if spoiled is some((title, bad)) and title == spellings[0] { bad } else { cell }
    values.push(if value.has(',') and separator != "\t" { "\"{value}\"" } else { value })
  }

  "{titles.join(separator)}\n{values.join(separator)}"
}
