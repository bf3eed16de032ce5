import csv

test "tabs, commas and semicolons all separate cells" {
  separator = each("\t", ",", ";")
  sheet = read("Name{separator}Zip\r\nAda{separator}02134\r\n").sheet
  expect sheet.headers == ["Name", "Zip"]
  expect sheet.rows == [["Ada", "02134"]]
}

test "a quoted cell keeps its commas, quotes and line breaks" {
  sheet = read("Name,Address\nAda,\"1 Mill Rd,\r\n\"\"The Barn\"\"\"").sheet
  expect sheet.rows == [["Ada", "1 Mill Rd,\n\"The Barn\""]]
}

test "a stray quote is part of its cell" {
  sheet = read("Item\tSize\nPipe\t12\" long\n\"Chef\" knife\t8").sheet
  expect sheet.rows == [["Pipe", "12\" long"], ["\"Chef\" knife", "8"]]
}

test "short rows are padded, and empty rows and trailing columns are left out" {
  reading = read("a,b,c,,\n1,2,3,,\n,,,,\n4\n")
  expect reading.sheet.rows == [["1", "2", "3"], ["4", "", ""]]
  expect (reading.blank_rows, reading.short_rows) == (1, 1)
}

test "a column with no name is numbered" {
  expect read("a,,c\n1,2,3").sheet.headers == ["a", "Column 2", "c"]

  sheet = read("1,2\n3,4", has_headers: false).sheet
  expect sheet.headers == ["Column 1", "Column 2"] and sheet.rows.size == 2
}

expect read(" \n\n") fails :empty
expect read("a,b\n") fails :no_rows
expect read("a,b\n1,\u{0}") fails :not_text
expect read("a,b\n1,2\n\n3,4,5") fails :long_row(4, 3, 2)
expect read("a,b\n1,2\n3,\"4") fails :bad_quote(3)
expect read("{"a,".repeat(200)}a\n1,2") fails :too_wide(201)

test "what a spreadsheet writes is read back" (cells: List<(Text, Text)>) {
  rows: List<Row> = cells.map(((a, b)) => ["x{plain(a)}", plain(b)])
  var writer = csv.Writer.for_programs('\t')
  writer.write_row(["First", "Second"])
  for row in rows { writer.write_row(row) }
  if not rows.is_empty() { expect read(writer.take_text()).sheet.rows == rows }
}

test "any text is read or refused" (text: Text) {
  _ = read(text) catch _ { return }
}

// A NUL is refused, and a CR becomes a line feed. Other tests cover both.
fn plain(text: Str) -> Text { text.replace("\u{0}", "").replace("\r", "") }

test "cells that were copied with tabs are split there, however many commas they have" {
  sheet = read("Last, First\tCity, State, Zip\nLee, Sam\tBoston, MA, 02134").sheet
  expect sheet.rows == [["Lee, Sam", "Boston, MA, 02134"]]
}

expect read("\u{feff}\"a\",b\n1,2").sheet.headers == ["a", "b"]

const awkward_cells: List<Text> = [
  "", "007", " a ", "#1", "--", "=1+1", "a,b", "1,2,3,4", "a;b;c;d", "a|b", "a\tb", "a\nb", "\"",
  "'",
]

type Awkward = Size where it < awkward_cells.size

test "no cell is lost or changed, whatever separates them" (drawn: List<[Awkward; 3]>) {
  separator: csv.Separator = each('\t', ',', ';', '|')
  rows: List<Row> = drawn.map(row => row.map(at => copy awkward_cells[at]))
  var writer = csv.Writer.for_programs(separator)
  writer.write_row(["x", "y", "z"])
  writer.write_row(["1", "2", "3"])
  for row in rows { writer.write_row(row) }

  reading = read(writer.take_text())
  expect reading.sheet.rows[1..] == rows.filter(row => row != ["", "", ""])
  expect reading.blank_rows == rows.count(row => row == ["", "", ""])
}

test "a last column that has cells but no name is kept" {
  sheet = read("a,b,\n1,2,\n3,4,5").sheet
  expect sheet.headers == ["a", "b", "Column 3"] and sheet.rows[1] == ["3", "4", "5"]
}

table Copied | text: Str {
  nothing    | ""
  word       | "a"
  ditto      | "\""
  opening    | "\"a"
  inches     | "12\""
  nickname   | "\"a\" b"
}

// A spreadsheet doesn't quote a cell for its quotation marks alone.
test "every copied row is read, or she's told why not" (drawn: List<[Copied; 3]>) {
  lines = drawn.map(row => row.map(cell => Text(cell.text)).join("\t"))
  reading = read("x\ty\tz\n1\t2\t3\n{lines.join("\n")}") catch :bad_quote(..) | :long_row(..) {
    return
  }

  is_whole = reading.sheet.rows.size + reading.blank_rows == 1 + lines.size
  expect is_whole == (reading.run_on_line is none)
}

test "a copied row that has all its cells keeps each in its column, unless she's told" (
  drawn: List<[Copied; 4]>,
) {
  rows: List<Row> = drawn.map(row => row.map(cell => Text(cell.text)))
  for row in rows {
    text = "w\tx\ty\tz\n\"1\n1\"\t2\t3\t4\n\n{row.join("\t")}\n5\t6\t7\t8"
    reading = read(text) catch :bad_quote(..) { continue }
    expected: List<Row> = [["1\n1", "2", "3", "4"], row, ["5", "6", "7", "8"]]
    expect reading.sheet.rows == expected.filter(it => it != ["", "", "", ""])
    expect reading.short_rows == 0
  }
}

test "ditto marks keep their columns in a row that has nothing else, or a cell of several lines" {
  rows: List<Row> = [["\"", "\"", ""], ["\"", "", "\""], ["\"", "\"", "\"a\nb\""]]
  lines = rows.map(row => row.join("\t"))
  for (header, spare) in [("x\ty\tz", ""), ("\u{feff}\n\"x\nx\"\ty\tz", ""), ("x\ty\tz\t", "\t")] {
    reading = read("{header}\r\n{lines.join("{spare}\r\n")}{spare}")
    expect reading.sheet.rows == rows and (reading.short_rows, reading.run_on_line) == (0, none)
  }
}

test "other quotation marks still hold a cell together" {
  cases: List<(Text, Row)> = [
    ("x\ty\tz\n\"a\"\t\"b\"\"\"\tc", ["a", "b\"", "c"]),
    ("x\ty\tz\n\"a\tb\"\tc\td", ["a\tb", "c", "d"]),
    ("x\ty\tz\n\"a\tb\"", ["a\tb", "", ""]),
    ("x\ty\tz\n\"a\tb\tc\"\td", ["a\tb\tc", "d", ""]),
    ("x\ty\tz\na\t\"b\nc\td\"", ["a", "b\nc\td", ""]),
    ("x,y,z\na,\",\"", ["a", ",", ""]),
    ("x;y;z\n\"a\tb\tc\";d", ["a\tb\tc", "d", ""]),
  ]
  for (text, row) in cases { expect read(text).sheet.rows == [row] }
}

test "a cell's own line breaks aren't taken for rows that ran together" {
  expect read("\"Full\nname\"\tAddress\nAda\t\"1 Mill Rd\nAyr\n\nUK\"").run_on_line is none
}

test "an empty line before the copied cells doesn't get them split at their commas" {
  sheet = read("\nName\tCity, State, Zip\nSam\tBoston, MA, 02134").sheet
  expect sheet.rows == [["Sam", "Boston, MA, 02134"]]
}

type Gap = empty_line | spaces | empty_row

test "empty lines before a sheet change nothing, whatever its cells and headers hold" (
  gaps: List<Gap>,
  drawn: List<[Awkward; 2]>,
) {
  separator: csv.Separator = each('\t', ',', ';', '|')
  var writer = csv.Writer.for_programs(separator)
  headers: Row = ["x", each("y", "y, z, w", "y;z;w")]
  writer.write_row(headers)
  writer.write_row(["1", "2, 3, 4"])
  for row in drawn { writer.write_row(row.map(at => copy awkward_cells[at])) }
  text = writer.take_text()

  lead = gaps.map(gap => match gap {
    :empty_line => Text("\n")
    :spaces => "  \r\n"
    :empty_row => "{Char(separator)}\n"
  })

  // A header such as "x;y, z, w" splits either way, and an empty row may change the guess.
  is_in_doubt = separator != '\t' and headers[1] != "y" and not headers[1].has(separator)
  if is_in_doubt and gaps.has(:empty_row) { return }
  expect sheet_in(lead.join("") + text) == sheet_in(text)
}

fn sheet_in(text: Str) -> Sheet? {
  (read(text) catch _ { return none }).sheet
}

test "a file with semicolons is read, though its addresses have commas and line breaks" {
  sheet = read("Name;Address;Price{"\nSam;\"Flat 2, Mill Rd\nAyr\";4,50".repeat(12)}").sheet
  expect sheet.rows == List.filled(12, ["Sam", "Flat 2, Mill Rd\nAyr", "4,50"])
}

test "a separator that's only in the cells is never chosen, however many rows have it" {
  separator: csv.Separator = each('\t', ',', ';', '|')
  for one in awkward_cells[1..] {
    for other in awkward_cells {
      rows: List<Row> = List.filled(12, [copy one, copy other, copy one])
      var writer = csv.Writer.for_programs(separator)
      writer.write_row(["x", "y", "z"])
      for row in rows { writer.write_row(row) }
      expect sheet_in(writer.take_text())?.rows == rows
    }
  }
}

// A title isn't mistaken for the names of two columns.
expect read("Orders, 2026\na;b;c\n1;2;3\n4;5;6") fails :long_row(2, 3, 1)
