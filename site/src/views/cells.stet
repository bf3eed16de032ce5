// What the sheet and the finished tables share, to be drawn by extra/data_table.
import fields
import extra/data_table
import ../rules/schema { Schema }
import ../rules/sheet { Row }

// A column's width is judged from this many of its cells.
pub const rows_measured = 200

// A sheet's columns aren't known until the page runs, so a table can't have a field for each. Its
// cells are looked up by the row's number, which counts from 1, and `text` is there to be searched.
pub data NumberedRow { number: Int, text: Text }
pub NumberedRow is fields.Fields

pub fn numbered(at: Int, row: Row) -> NumberedRow {
  NumberedRow { number: at + 1, text: row.join(" ") }
}

// The position of the cell that a column of the table shows, or none for the row's number.
pub fn position(field: Str) -> Size? { Size.of(try (try field.strip_prefix("cells.")).to_int()) }

pub fn number_column(label: Str) -> data_table.Column {
  data_table.column(
    "number",
    label,
    sortable: false,
    width: 64,
    cell_class: "row-number",
    also_shows: ["text"],
  )
}

// A column for each of the sheet's columns that these rows have.
pub fn columns_for(design: Schema, columns: [Size], rows: [Row]) -> List<data_table.Column> {
  List.filled_by(columns.size, at => {
    label = design.column_names[columns[at]]
    longest = rows.first_items(rows_measured).map(row => row[at].char_count()).max() else 0
    data_table.column(
      "cells.{at}",
      label,
      width: (max(longest, label.char_count()) * 8 + 28).clamp(56, 320),
      numeric: design.kinds[columns[at]] is :integer | :decimal | :decimal_comma,
      cell_class: "tint-{tint(design.home(columns[at]).color)}",
      has_data: false,
    )
  })
}

// A header in its column's tint.
pub view Heading(column: data_table.Column) {
  <th
    scope="col"
    class={column.cell_class}
    class.numeric={column.numeric}
    style.width="{column.width else 0}px"
  >
    {column.label}
  </th>
}

// The style sheet has a gray for the main table, and six tints that the others take in turn.
pub fn tint(color: Size) -> Int {
  if color == 0 { 0 } else { (color - 1) % 6 + 1 }
}
