// Places a schema's tables for its diagram. Each goes to the right of the one that it was split
// from, in a band of its own, so that no two overlap.
import ./schema { Schema, Table }

pub const title_height = 30
pub const line_height = 21
pub const longest_label = 24
const char_width = 8
const column_gap = 44
const row_gap = 18

// `table` is a position in the schema.
pub data Place { table: Size, x: Int, y: Int, width: Int, height: Int }

pub data Layout { places: List<Place>, width: Int, height: Int }

// The places are in the order of the schema's tables.
pub fn arrange(schema: Schema) -> Layout {
  var places = List<Place>()
  height = place_branch(edit places, schema, schema.tables.size - 1, 0, 0)
  places.sort_by(place => place.table)
  Layout { places, width: places.map(place => place.x + place.width).max() else 0, height }
}

// Places a table and those that were split from it, and returns where their band ends.
fn place_branch(edit places: List<Place>, schema: Schema, at: Size, x: Int, y: Int) -> Int {
  table = schema.tables[at]
  width = box_width(schema, table)
  height = title_height + line_count(table) * line_height + 6
  places.push(Place { table: at, x, y, width, height })

  children = table.links.filter(link => parent(schema, link) == at)
  var bottom = y + height, next_y = y
  for child in children.sorted_by(link => line_of(table, schema.tables[link].key[0])) {
    end = place_branch(edit places, schema, child, x + width + column_gap, next_y)
    bottom = max(bottom, end)
    next_y = end + row_gap
  }

  bottom
}

// The table that has this one's key for its own sake.
fn parent(schema: Schema, child: Size) -> Size? {
  key = schema.tables[child].key
  schema.tables.find_where(
    table => table.links.has(child) and key.any(column => not table.key.has(column))
  )
}

// There's room for the longest name, with a key before it and a type after.
fn box_width(schema: Schema, table: Table) -> Int {
  labels = schema.names_of(table.columns) + [copy table.name]
  longest = labels.map(label => label.char_count()).max() else 0
  longest.clamp(8, longest_label) * char_width + 92
}

// The main table's first line is its id.
fn line_count(table: Table) -> Int {
  table.columns.size + if table.is_main() { 1 } else { 0 }
}

pub fn line_of(table: Table, column: Size) -> Int {
  at = table.columns.find(column) else panic("the table has the column")
  at + if table.is_main() { 1 } else { 0 }
}

// How far the middle of a line is from the top of its table.
pub fn line_middle(line: Int) -> Int { title_height + 3 + line * line_height + line_height / 2 }

// An SVG path from a table's foreign key to the key that it refers to.
pub fn link_path(schema: Schema, from: Place, to: Place) -> Text {
  column = schema.tables[to.table].key[0]
  from_y = from.y + line_middle(line_of(schema.tables[from.table], column))
  to_y = to.y + line_middle(0)
  right = from.x + from.width
  if to.x > right {
    middle = (right + to.x) / 2
    return "M{right} {from_y}C{middle} {from_y} {middle} {to_y} {to.x} {to_y}"
  }

  // A link to a table that isn't further right goes round by the right of both.
  end = to.x + to.width
  outside = max(right, end) + column_gap
  "M{right} {from_y}C{outside} {from_y} {outside} {to_y} {end} {to_y}"
}
