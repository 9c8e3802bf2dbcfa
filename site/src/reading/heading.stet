// A heading is a row of titles, which says what each cell means in the rows below it.
import ./cells { cells_of, has_comma_or_tab, is_number, is_tab_separated, split_cells, words_of }

pub type Column = name | width | height | padding | rotation | ignored

// A heading with a fault can't be followed. Any other names each column at most once.
pub type Heading {
  pub readonly columns: List<Column>,
  pub readonly ignored: List<Text> = [],
  has_tabs: Bool = false,
  pub readonly fault: Text? = none,
  pub readonly is_recognized: Bool = true,
}
  claim @is_recognized or @fault is not none
  claim if @fault is none {
    every at, column in @columns { column == :ignored or not @columns[..at].has(column) }
  }

pub const usual_order = Heading { columns: [:name, :width, :height, :padding, :rotation] }

table column_titled(title: Str) -> Column {
  "name"                                 => :name
  "width" or "w"                         => :width
  "height" or "h"                        => :height
  "padding" or "pad"                     => :padding
  "rotate" or "rotation" or "may rotate" => :rotation
  else                                   => :ignored
}

// This is none unless the line has titles for a width and a height.
pub fn heading_in(line: Str) -> Heading? {
  cells = cells_of(line)
  is_spaced = cells.count(cell => not cell.is_empty()) == 1
  titles = if is_spaced { spaced_titles(cells) } else { cells }
  var columns = titles.map(title => column_titled(title.lower_ascii()))
  if not (columns.has(:width) and columns.has(:height)) { return none }
  if columns[0] == :ignored and not columns.has(:name) { columns[0] = :name }

  var ignored = List<Text>()
  for at, title in titles {
    if columns[at] != :ignored { continue }
    ignored.push(if title.is_empty() { "untitled column {at + 1}" } else { title })
  }

  Heading {
    columns,
    ignored,
    has_tabs: is_tab_separated(line),
    fault: fault_in(columns, is_spaced),
  }
}

// This is for a line that `heading_in` doesn't take, but that was plainly meant as a heading. Its
// columns are unknown, so the usual ones stand in, to tell its rows from the next heading.
pub fn unrecognized_heading_in(line: Str) -> Heading? {
  if not has_comma_or_tab(line) or line.bytes.any(byte => byte.is_digit()) { return none }
  lower = line.lower_ascii()
  names_sides = lower.contains("width") and lower.contains("height")
  if not (names_sides or cells_of(lower).has("name")) { return none }
  Heading {
    ..usual_order,
    fault: "This heading can't be followed. Use the titles name, width, height, padding and rotate.",
    is_recognized: false,
  }
}

fn spaced_titles(cells: [Text]) -> List<Text> {
  words_of(words_of(cells.join(" ")).join(" ").lower_ascii().replace(" may rotate", " rotate"))
}

fn fault_in(columns: [Column], is_spaced: Bool) -> Text? {
  for at, column in columns {
    if column != :ignored and columns[..at].has(column) {
      return "This heading names the {column.name} column twice."
    }
  }

  if is_spaced and not is_usual_order(columns) {
    return "Put commas or tabs between the titles, or order them name width height padding rotate."
  }

  none
}

pub fn is_usual_order(columns: [Column]) -> Bool {
  columns.size <= usual_order.columns.size and columns == usual_order.columns[..columns.size]
}

// Where the heading has tabs, even a tab at the end of a row marks an empty cell.
pub fn Heading.split(self, row: Str) -> List<Text> {
  if @has_tabs and row.has('\t') { split_cells(row, '\t') } else { cells_of(row) }
}

// This is none if the heading has no such column, or the row stops short of it.
pub fn Heading.cell(self, cells: [Text], column: Column) -> Text? {
  cells.get(try @columns.find(column))
}

// The cells under the width and the height, if the row reaches both.
pub fn Heading.sides(self, cells: [Text]) -> List<Text>? {
  [try @cell(cells, :width), try @cell(cells, :height)]
}

pub fn Heading.finds_size_in(self, cells: [Text]) -> Bool {
  @sides(cells) is some(sides) and sides.all(side => is_number(side))
}

// The row may stop short of the other side.
pub fn Heading.finds_side_in(self, cells: [Text]) -> Bool {
  is_number(@cell(cells, :width) else "") or is_number(@cell(cells, :height) else "")
}
