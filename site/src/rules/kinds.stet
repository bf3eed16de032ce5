// Works out what kind of value a column holds, and respells its cells as a database gives them
// back.
import json { Json }
import ./dates
import ./numbers

pub table Kind     | label: Str              | short: Str  | noun: Str {
  integer          | "Whole number"          | "integer"   | "whole numbers"
  decimal          | "Decimal"               | "decimal"   | "numbers"
  decimal_comma    | "Decimal, with a comma" | "decimal"   | "numbers"
  boolean          | "Yes or no"             | "boolean"   | "yes or no"
  date             | "Date"                  | "date"      | "dates"
  date_day_first   | "Date, day first"       | "date"      | "dates"
  date_month_first | "Date, month first"     | "date"      | "dates"
  timestamp        | "Date and time"         | "timestamp" | "dates with times"
  text             | "Text"                  | "text"      | "text"
}

pub Kind is Json

// A code such as 007 or 02134, which a number would strip of its zeros.
pub fn is_code(cell: Str) -> Bool {
  claim result == (cell.size > 1 and cell[0] == '0' and every c in cell.bytes { '0' <= c <= '9' })

  cell.size > 1 and cell[0] == '0' and cell.bytes.all(c => c.is_digit())
}

// A column's cells as values of one kind.
pub data Typed { kind: Kind, cells: List<Text> }

// Reads a column as the chosen kind if every cell fits that, and otherwise as the likeliest one.
pub fn type_column(cells: [Text], chosen: Kind?) -> Typed {
  claim result.cells.size == cells.size
  claim if result.kind == :text { result.cells == cells }

  // Codes with leading zeros are kept as text, whatever was chosen.
  claim if any cell in cells { is_code(cell) } { result.kind == :text }

  if cells.any(cell => is_code(cell)) { return Typed { kind: :text, cells } }
  if chosen is some(kind) and read_as(cells, kind) is some(typed) { return typed }
  read_as(cells, infer(cells)) else Typed { kind: :text, cells }
}

fn read_as(cells: [Text], kind: Kind) -> Typed? { Typed { kind, cells: try respell(cells, kind) } }

pub fn fits(cells: [Text], kind: Kind) -> Bool { respell(cells, kind) is not none }

fn infer(cells: [Text]) -> Kind {
  if cells.all(cell => cell.is_empty()) or has_ambiguous_dates(cells) { return :text }

  kind = Kind.all.first_where(kind => fits(cells, kind)) else Kind.text

  // A column that only ever says NO may be about Norway.
  if kind == :boolean and not has_both_answers(cells) { return :text }
  kind
}

// Whether the dates all make sense both day first and month first, with different meanings. Only
// the sheet's owner can settle that.
pub fn has_ambiguous_dates(cells: [Text]) -> Bool {
  day_first = respell(cells, :date_day_first) else return false
  month_first = respell(cells, :date_month_first) else return false
  day_first != month_first
}

fn has_both_answers(cells: [Text]) -> Bool {
  ["true", "false"].all(answer => cells.any(cell => read_boolean(cell) == answer))
}

fn respell(cells: [Text], kind: Kind) -> List<Text>? {
  claim if result is some(respelled) { respelled.size == cells.size }
  claim if kind == :text { result is some(same) and same == cells }

  match kind {
    :integer => numbers.respell(cells, '.', are_whole: true)
    :decimal => numbers.respell(cells, '.', are_whole: false)
    :decimal_comma => numbers.respell(cells, ',', are_whole: false)
    :boolean => respell_each(cells, cell => read_boolean(cell))
    :date => respell_each(cells, cell => dates.read_iso(cell))
    :date_day_first => respell_each(cells, cell => dates.read_local(cell, is_day_first: true))
    :date_month_first => respell_each(cells, cell => dates.read_local(cell, is_day_first: false))
    :timestamp => respell_each(cells, cell => dates.read_timestamp(cell))
    :text => cells.list()
  }
}

fn respell_each(cells: [Text], read: fn(Str) -> Text?) -> List<Text>? {
  var respelled = List<Text>()
  for cell in cells {
    respelled.push(if cell.is_empty() { "" } else { try read(cell) })
  }

  respelled
}

fn read_boolean(cell: Str) -> Text? {
  match cell.lower_ascii() {
    "true" | "yes" | "y" => "true"
    "false" | "no" | "n" => "false"
    else => none
  }
}
