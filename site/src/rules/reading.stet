// Turns pasted text into a sheet.
import csv
import ./sheet { Row, Sheet }

// Finding groups compares every pair of columns, so a much wider sheet would stall the page.
pub const max_columns = 200

pub type Problem =
  | empty
  | no_rows
  | not_text
  | too_wide(columns: Int)
  | bad_quote(line: Int)
  | long_row(line: Int, cells: Int, expected: Int)

pub fn Problem.message(self) -> Text {
  match self {
    :empty => "There's nothing here yet. Paste a sheet, or try a sample."
    :no_rows => "That's only one line. A sheet needs its column names, and then some rows."
    :not_text => "That isn't plain text. Copy the cells from your spreadsheet, or save it as CSV."
    :too_wide(columns) => "That has {columns} columns, and this page takes up to {max_columns}."
    :bad_quote(line) => "Line {line} has a quotation mark that isn't closed where its cell ends."
    :long_row(line, cells, expected) => "Line {line} has {cells} cells, but the first line has {expected}. A cell that contains the separator needs quotation marks round it."
  }
}

// A sheet, and what had to be done to make it a rectangle. `run_on_line` is the first line where
// several rows seem to have been read as one.
pub data Reading {
  sheet: Sheet,
  blank_rows: Int = 0,
  short_rows: Int = 0,
  run_on_line: Int? = none,
}

data Line { number: Int, cells: Row }

// Reads cells that are separated by tabs, commas, semicolons or bars.
pub fn read(text: Str, has_headers: Bool = true) -> Reading fails Problem {
  if text.has(0) { fail Problem.not_text }

  var lines = split_lines(text)
  line_count = lines.size
  run_on_line = find_run_on(lines)
  lines.retain(line => used_width(line.cells) > 0)
  first = lines.first() else fail Problem.empty
  if has_headers and lines.size == 1 { fail Problem.no_rows }

  // A spreadsheet often exports empty columns after the last real one.
  width = min(first.cells.size, lines.map(line => used_width(line.cells)).max() else 0)
  if width > max_columns { fail Problem.too_wide(width) }

  body = lines[if has_headers { 1 } else { 0 }..]
  headers = List.filled_by(width, column => {
    header = first.cells[column].trim()
    if has_headers and not header.is_empty() { Text(header) } else { "Column {column + 1}" }
  })

  Reading {
    sheet: Sheet.of(headers, body.map(line => fit(line, width))) else panic("each row was fitted"),
    blank_rows: line_count - lines.size,
    short_rows: body.count(line => line.cells.size < width),
    run_on_line,
  }
}

fn split_lines(text: Str) -> List<Line> fails Problem {
  // A text field makes the same change, so a file reads just as its pasted text would.
  plain = text.replace("\r\n", "\n").replace("\r", "\n")

  separator = separator_of(plain)
  leniency = csv.Leniency { quotes: :allow_stray, trim_around_quotes: separator != '\t' }
  repaired = csv.repair(plain, separator, leniency)

  var reader = csv.reader(repaired, separator), lines = List<Line>()
  while (reader.next() catch error { fail Problem.bad_quote(error.line) }) {
    lines.push(Line { number: reader.line, cells: reader.row })
  }

  if separator == '\t' { split_at_hidden_tabs(edit lines, plain) }
  lines
}

// Two ditto marks in one row read as quotes, and hide the tabs between them. That shows as a row
// that's short, though it has just enough tabs.
fn split_at_hidden_tabs(edit lines: List<Line>, text: Str) {
  first = lines.find_where(line => used_width(line.cells) > 0) else return
  width = lines[first].cells.size
  written = text.lines()
  for edit line in lines[first + 1..] {
    if line.cells.size >= width { continue }

    // Marks that are on different lines aren't ditto marks of one row.
    if line.cells.any(cell => cell.has('\t') and cell.has('\n')) { continue }

    last = line.number + line.cells.sum(cell => cell.count("\n"))
    whole = written[line.number - 1..last].join("\n")
    cells: Row = whole.split('\t').list().map(cell => Text(cell))
    if cells.size == width { line.cells = cells }
  }
}

// A line that has only spaces says nothing about the separator.
fn separator_of(text: Str) -> csv.Separator {
  lines = text.lines().filter(line => line.bytes.any(c => c != ' '))

  // A spreadsheet copies its cells with tabs between them, and doesn't quote their commas.
  if lines.first() is some(first) and first.has('\t') { return '\t' }

  rest = lines.map(line => Text(line)).join("\n")
  guess = csv.guess_separator(rest)
  if first_widths(rest, guess).first() != 1 { return guess }

  // The guess took the first line for a title, and may have counted the lines of a cell as rows.
  separators: List<csv.Separator> = ['\t', ',', ';', '|']
  separators.first_where(other => first_widths(rest, other) is [one, two] and one == two > 1)
    else guess
}

// How many cells the first two rows have, as far as they can be read.
fn first_widths(text: Str, separator: csv.Separator) -> List<Size> {
  var reader = csv.reader(text, separator), widths = List<Size>()
  while widths.size < 2 and (reader.next() catch _ { false }) { widths.push(reader.row.size) }
  widths
}

// Two ditto marks read just as the quotes round a cell of several lines do. But then the row has
// the tabs of more than one.
fn find_run_on(lines: [Line]) -> Int? {
  first = try lines.first_where(line => used_width(line.cells) > 0)
  lines.first_where(line => {
    line.cells.any(cell => cell.has('\n')) and line.cells.join("\t").count("\t") >= first.cells.size
  })?.number
}

// How many cells there are, leaving out the blank ones at the end.
fn used_width(cells: [Text]) -> Int {
  last = cells.find_last_where(cell => not cell.is_blank()) else return 0
  last + 1
}

// Pads a short row. A long one is refused, since cutting it would lose data.
fn fit(line: Line, width: Int) -> Row fails Problem {
  used = used_width(line.cells)
  if used > width { fail Problem.long_row(line.number, used, width) }
  List.filled_by(width, column => Text(line.cells.get(column) else ""))
}
