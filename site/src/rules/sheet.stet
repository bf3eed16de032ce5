// A spreadsheet, as a rectangle of text. An empty cell is "", which becomes NULL in a database.
import csv

pub type Row = List<Text>

pub type Sheet { pub readonly headers: List<Text>, pub readonly rows: List<Row> }
  claim every row in @rows { row.size == @headers.size }

// Returns none unless every row has one cell for each header.
pub fn Sheet.of(take headers: List<Text>, take rows: List<Row>) -> Sheet? {
  claim if result is some(sheet) { sheet.headers == headers and sheet.rows == rows }

  if rows.any(row => row.size != headers.size) { return none }
  Sheet { headers, rows }
}

pub fn Sheet.empty() -> Sheet { Sheet { headers: [], rows: [] } }

pub fn Sheet.width(self) -> Size { @headers.size }

pub fn Sheet.all_columns(self) -> List<Size> { List.filled_by(@headers.size, at => Size(at)) }

// One column's cells, from top to bottom.
pub fn Sheet.column(self, column: Size) -> List<Text> {
  require column < @headers.size

  @rows.map(row => row[column])
}

// The sheet with just these columns.
pub fn Sheet.only(self, columns: [Size]) -> Sheet {
  claim result.headers == cells_in(@headers, columns) and result.rows.size == @rows.size
  claim every at, row in @rows { result.rows[at] == cells_in(row, columns) }

  Sheet { headers: pick(@headers, columns), rows: @rows.map(row => pick(row, columns)) }
}

// Writes every cell exactly as it is, with no marks for a spreadsheet's sake.
pub fn Sheet.to_csv(self) -> Text {
  var writer = csv.Writer.for_programs(',')
  writer.write_row(@headers)
  for row in @rows { writer.write_row(row) }
  writer.take_text()
}

// The cells that a row has in some of its columns.
pub spec fn cells_in(row: [Text], columns: [Size]) -> [Text] {
  claim result.size == columns.size
  claim every at, column in columns {
    result[at] == if column < row.size { row[column] } else { "" }
  }

  columns.map(column => if column < row.size { row[column] } else { "" })
}

pub fn pick(row: [Text], columns: [Size]) -> Row {
  claim result == cells_in(row, columns)

  columns.map(column => copy row[column])
}
