// A heading is a row of titles, which says what each cell means in the rows below it.
import ./cells { cells_of, has_comma_or_tab, is_number, is_tab_separated, split_cells, words_of }

pub type Column = name | width | height | padding | rotation | ignored

// Where a heading puts its columns.
pub type Layout { pub readonly columns: List<Column>, has_tabs: Bool = false }

// A heading that can be followed, which names each column at most once.
pub type Titles { pub readonly layout: Layout, pub readonly ignored: List<Text> }
  claim every at, column in @layout.columns {
    column == :ignored or not @layout.columns[..at].has(column)
  }

// A faulty heading can't be followed, but still says where its rows have their sides. Of an
// unrecognized one, all that's known is that it was meant as a heading.
pub type Heading = usable(Titles) | faulty(Layout, message: Text) | unrecognized

// This is how a row is laid out if there's no heading.
pub const usual_order = Layout { columns: [:name, :width, :height, :padding, :rotation] }

pub const unrecognized_message =
  "This heading can't be followed. Use the titles name, width, height, padding and rotate."

table column_titled(title: Str) -> Column {
  "name"                                 => :name
  "width" or "w"                         => :width
  "height" or "h"                        => :height
  "padding" or "pad"                     => :padding
  "rotate" or "rotation" or "may rotate" => :rotation
  else                                   => :ignored
}

// This is none unless the line has titles for a width and a height.
pub fn heading_in(line: Str) -> Heading? {
  cells = cells_of(line)
  is_spaced = cells.count(cell => not cell.is_empty()) == 1
  titles = if is_spaced { spaced_titles(cells) } else { cells }
  var columns = titles.map(title => column_titled(title.lower_ascii()))
  if not (columns.has(:width) and columns.has(:height)) { return none }
  if columns[0] == :ignored and not columns.has(:name) { columns[0] = :name }

  layout = Layout { columns, has_tabs: is_tab_separated(line) }
  if fault_in(columns, is_spaced) is some(message) { return :faulty(layout, message) }

  var ignored = List<Text>()
  for at, title in titles {
    if columns[at] != :ignored { continue }
    ignored.push(if title.is_empty() { "untitled column {at + 1}" } else { title })
  }

  :usable(Titles { layout, ignored })
}

// This is for a line that `heading_in` doesn't take, but that was plainly meant as a heading.
pub fn unrecognized_heading_in(line: Str) -> Heading? {
  if not has_comma_or_tab(line) or line.bytes.any(byte => byte.is_digit()) { return none }
  lower = line.lower_ascii()
  names_sides = lower.contains("width") and lower.contains("height")
  if names_sides or cells_of(lower).has("name") { :unrecognized } else { none }
}

fn spaced_titles(cells: [Text]) -> List<Text> {
  single_spaced = words_of(cells.join(" ")).join(" ")
  words_of(single_spaced.lower_ascii().replace(" may rotate", " rotate"))
}

fn fault_in(columns: [Column], is_spaced: Bool) -> Text? {
  claim if result is none {
    every at, column in columns { column == :ignored or not columns[..at].has(column) }
  }

  for at, column in columns {
    if column != :ignored and columns[..at].has(column) {
      return "This heading names the {column.name} column twice."
    }
  }

  if is_spaced and not is_usual_order(columns) {
    return "Put commas or tabs between the titles, or order them name width height padding rotate."
  }

  none
}

pub fn is_usual_order(columns: [Column]) -> Bool {
  columns.size <= usual_order.columns.size and columns == usual_order.columns[..columns.size]
}

pub fn Heading.layout(self) -> read Layout? {
  match self {
    :usable(titles) => titles.layout
    :faulty(layout, _) => layout
    :unrecognized => none
  }
}

// Where the heading has tabs, even a tab at the end of a row marks an empty cell.
pub fn Layout.split(self, row: Str) -> List<Text> {
  if @has_tabs and row.has('\t') { split_cells(row, '\t') } else { cells_of(row) }
}

// This is none if the heading has no such column, or the row stops short of it.
pub fn Layout.cell(self, cells: [Text], column: Column) -> Text? {
  cells.get(try @columns.find(column))
}

// The cells under the width and the height, if the row reaches both.
pub fn Layout.sides(self, cells: [Text]) -> List<Text>? {
  [try @cell(cells, :width), try @cell(cells, :height)]
}

// Whether there's a number under the width, and one under the height.
pub fn Layout.has_both_sides(self, cells: [Text]) -> Bool {
  @sides(cells) is some(sides) and sides.all(side => is_number(side))
}

// Whether there's a number under either. The row may stop short of the other.
pub fn Layout.has_either_side(self, cells: [Text]) -> Bool {
  is_number(@cell(cells, :width) else "") or is_number(@cell(cells, :height) else "")
}
