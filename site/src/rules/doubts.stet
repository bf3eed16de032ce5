// Finds what a column's cells can't settle about how it's read. It goes by the cells that were
// pasted, so no fix raises a doubt or removes one.
import unicode
import ./kinds { Doubt, Kind, fits, has_ambiguous_dates, type_column }
import ./numbers { has_currency }
import ./sheet { Sheet }

// Each column's doubts.
pub fn in_sheet(pasted: Sheet) -> List<List<Doubt>> {
  pasted.all_columns().map(column => in_column(pasted.column(column)))
}

// A cell such as n/a is passed over, since she may yet empty it.
pub fn in_column(pasted: [Text]) -> List<Doubt> {
  cells: List<Text> = pasted.map(cell => Text(unicode.trim(cell)))
  about_numbers = if cells.any(cell => has_currency(cell) and is_number(cell)) {
    thousands(cells)
  } else {
    last_zero(cells, '.', :decimal) else last_zero(cells, ',', :decimal_comma)
  }

  [about_numbers, first_zero(cells)].filter_map(doubt => copy doubt)
}

fn reads(cell: Str, kind: Kind) -> Bool { fits([Text(cell)], kind) }

fn is_number(cell: Str) -> Bool { reads(cell, :decimal) or reads(cell, :decimal_comma) }

// Padding 1.1 to the length of 1.10 would make one code of two.
fn last_zero(cells: [Text], point: Ascii, kind: Kind) -> Doubt? {
  decimals = cells.filter(cell => cell.has(point) and reads(cell, kind))
  fewest = try decimals.map(cell => places(cell, point)).min()
  example = try decimals.first_where(cell => cell.ends_with("0") and places(cell, point) > fewest)
  Doubt { issue: :decimal_or_code, example, readings: [kind] }
}

fn places(cell: Str, point: Ascii) -> Int { (cell.cut(point).1 else "").size }

// A part number such as 01-15-2100 would lose its zero as a date.
fn first_zero(cells: [Text]) -> Doubt? {
  readings: List<Kind> = [:date_day_first, :date_month_first]
  example = try cells.first_where(cell => {
    cell.starts_with("0") and cell.has('-') and readings.any(kind => reads(cell, kind))
  })

  Doubt { issue: :date_or_code, example, readings }
}

// 1.200 € is 1.2 or twelve hundred, unless a cell such as 2.50 € only reads one way.
fn thousands(cells: [Text]) -> Doubt? {
  if cells.any(cell => reads(cell, :decimal) != reads(cell, :decimal_comma)) { return none }
  example = try cells.first_where(cell => cell.has('.') and is_number(cell))
  Doubt { issue: :decimals_or_thousands, example, readings: [:decimal, :decimal_comma] }
}

// A doubt that keeps a column as text until she chooses, with the kinds that she's offered.
pub data Question { doubt: Doubt, answers: List<Kind> }

// `written` has the column's cells with her fixes, which decide what it could be read as.
pub fn question(doubts: [Doubt], written: [Text]) -> Question? {
  if doubts.is_empty() { return none }

  likeliest = if has_ambiguous_dates(written) { Kind.date } else { type_column(written, none).kind }
  doubt = try doubts.first_where(it => it.issue.concerns(likeliest))

  // Her fixes may have ruled out a reading, and she still needs a choice.
  var answers = doubt.readings.filter(kind => fits(written, kind))
  if answers.is_empty() { answers.push(likeliest) }
  if doubt.issue != :decimals_or_thousands or answers.size == 1 { answers.push(:text) }
  Question { doubt, answers }
}
