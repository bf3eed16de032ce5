// Works out what kind of value a column holds, and respells its cells as a database gives them
// back.
import json { Json }
import ./amounts { has_leading_zero }
import ./dates
import ./numbers

pub table Kind     | label: Str              | short: Str  | noun: Str {
  integer          | "Whole number"          | "integer"   | "whole numbers"
  decimal          | "Decimal"               | "decimal"   | "numbers"
  decimal_comma    | "Decimal, with a comma" | "decimal"   | "numbers"
  boolean          | "Yes or no"             | "boolean"   | "yes or no"
  date             | "Date"                  | "date"      | "dates"
  date_day_first   | "Date, day first"       | "date"      | "dates"
  date_month_first | "Date, month first"     | "date"      | "dates"
  timestamp        | "Date and time"         | "timestamp" | "dates with times"
  text             | "Text"                  | "text"      | "text"
}

pub Kind is Json

// A code such as 007 or 02134, which a number would strip of its zeros.
pub fn is_code(cell: Str) -> Bool {
  claim result == (cell.size > 1 and cell[0] == '0' and every c in cell.bytes { '0' <= c <= '9' })

  cell.size > 1 and cell[0] == '0' and cell.bytes.all(c => c.is_digit())
}

// The cell is empty, or it's in the one form that a database takes for this kind.
pub spec fn is_spelled(cell: Str, kind: Kind) -> Bool {
  cell == "" or match kind {
    :integer => amounts.is_plain_integer(cell)
    :decimal | :decimal_comma => amounts.is_plain_decimal(cell)
    :boolean => cell == "true" or cell == "false"
    :date | :date_day_first | :date_month_first => dates.is_plain_date(cell)
    :timestamp => dates.is_plain_timestamp(cell)
    :text => true
  }
}

// `plain` says what `written` does, when that's read as this kind.
pub spec fn is_same_value(written: Str, kind: Kind, plain: Str) -> Bool {
  if written == "" or plain == "" { return plain == written }
  match kind {
    :integer | :decimal => amounts.is_same_amount(written, '.', plain)
    :decimal_comma => amounts.is_same_amount(written, ',', plain)
    :boolean => is_same_answer(written.lower_ascii(), plain)
    :date_day_first => plain == written or dates.is_same_day(written, true, plain)
    :date_month_first => plain == written or dates.is_same_day(written, false, plain)
    :timestamp => dates.is_same_moment(written, plain)
    :date | :text => plain == written
  }
}

spec fn is_same_answer(word: [u8], plain: Str) -> Bool {
  if plain == "true" {
    word == "true" or word == "yes" or word == "y"
  } else {
    word == "false" or word == "no" or word == "n"
  }
}

// The only cells that may lose a leading zero are dates such as 01/02/2026.
pub spec fn may_lose_zeros(kind: Kind) -> Bool {
  kind == :date_day_first or kind == :date_month_first
}

// All that respelling a cell has to keep to.
pub spec fn is_faithful(written: Str, kind: Kind, plain: Str) -> Bool {
  is_spelled(plain, kind)
    and is_same_value(written, kind, plain)
    and if has_leading_zero(written) { kind == :text or may_lose_zeros(kind) }
}

// Her choice of a decimal mark, or of an order for dates, isn't swapped for the other. Nor is text
// respelled, which would make one code of 1.1 and 1.10.
pub spec fn heeds(kind: Kind, chosen: Kind?) -> Bool {
  match chosen {
    some(:integer | :decimal) => kind != :decimal_comma
    some(:decimal_comma) => kind != :integer and kind != :decimal
    some(:date_day_first) => kind != :date_month_first
    some(:date_month_first) => kind != :date_day_first
    some(:text) => kind == :text
    else => true
  }
}

pub type Issue = decimal_or_code | date_or_code | decimals_or_thousands

pub fn Issue.concerns(self, kind: Kind) -> Bool {
  match self {
    :date_or_code => kind is :date | :date_day_first | :date_month_first
    :decimal_or_code | :decimals_or_thousands => kind is :integer | :decimal | :decimal_comma
  }
}

// Something that a column's cells can't settle, with a cell that shows it. `readings` are the kinds
// that the column may have, apart from text.
pub data Doubt { issue: Issue, example: Text, readings: List<Kind> }

// Until she chooses, a column isn't given a kind that's in doubt.
pub spec fn waits_for_her(kind: Kind, chosen: Kind?, doubts: [Doubt]) -> Bool {
  chosen is not none or every doubt in doubts { not doubt.issue.concerns(kind) }
}

// A column's cells as values of one kind.
pub data Typed { kind: Kind, cells: List<Text> }

// Reads a column as the chosen kind if every cell fits that, and otherwise as the likeliest one.
// It stays text if that one would read the other cells against her choice, or if it's in doubt and
// she hasn't chosen.
pub fn type_column(cells: [Text], chosen: Kind?, doubts: [Doubt] = []) -> Typed {
  claim result.cells.size == cells.size
  claim every at, cell in cells { is_faithful(cell, result.kind, result.cells[at]) }

  // Codes with leading zeros are kept as text, whatever was chosen.
  claim if any cell in cells { is_code(cell) } { result.kind == :text }

  claim heeds(result.kind, chosen)
  claim waits_for_her(result.kind, chosen, doubts)

  if cells.any(cell => is_code(cell)) { return Typed { kind: :text, cells } }
  if chosen is some(kind) and read_as(cells, kind) is some(typed) { return typed }

  likeliest = infer(cells)
  if chosen is some(kind) and are_at_odds(kind, likeliest) { return Typed { kind: :text, cells } }
  if chosen is none and doubts.any(doubt => doubt.issue.concerns(likeliest)) {
    return Typed { kind: :text, cells }
  }

  read_as(cells, likeliest) else Typed { kind: :text, cells }
}

// Whether some cell, such as 1,200 or 3/4/2026, means one thing as each.
table are_at_odds(one: Kind, other: Kind) -> Bool {
  :integer or :decimal | :decimal_comma       => true
  :decimal_comma       | :integer or :decimal => true
  :date_day_first      | :date_month_first    => true
  :date_month_first    | :date_day_first      => true
  _                    | _                    => false
}

fn read_as(cells: [Text], kind: Kind) -> Typed? { Typed { kind, cells: try respell(cells, kind) } }

pub fn fits(cells: [Text], kind: Kind) -> Bool { respell(cells, kind) is not none }

fn infer(cells: [Text]) -> Kind {
  if cells.all(cell => cell.is_empty()) or has_ambiguous_dates(cells) { return :text }

  kind = Kind.all.first_where(kind => fits(cells, kind)) else Kind.text

  // A column that only ever says NO may be about Norway.
  if kind == :boolean and not has_both_answers(cells) { return :text }
  kind
}

// Whether the dates all make sense both day first and month first, with different meanings. Only
// the sheet's owner can settle that.
pub fn has_ambiguous_dates(cells: [Text]) -> Bool {
  reads_both_ways(cells, :date_day_first, :date_month_first)
}

fn reads_both_ways(cells: [Text], one: Kind, other: Kind) -> Bool {
  as_one = respell(cells, one) else return false
  as_other = respell(cells, other) else return false
  as_one != as_other
}

// Whether a column that was read as one kind now has the other decimal mark or order of dates, and
// has a cell whose value depends on that.
pub fn turns_round(cells: [Text], was: Kind, now: Kind) -> Bool {
  are_at_odds(was, now) and cells.any(cell => reads_both_ways([copy cell], was, now))
}

fn has_both_answers(cells: [Text]) -> Bool {
  ["true", "false"].all(answer => cells.any(cell => read_boolean(cell) == answer))
}

fn respell(cells: [Text], kind: Kind) -> List<Text>? {
  claim if result is some(respelled) { respelled.size == cells.size }
  claim if kind == :text { result is some(same) and same == cells }
  claim if result is some(respelled) {
    every at, cell in cells { is_faithful(cell, kind, respelled[at]) }
  }

  match kind {
    :integer => numbers.respell(cells, '.', are_whole: true)
    :decimal => numbers.respell(cells, '.', are_whole: false)
    :decimal_comma => numbers.respell(cells, ',', are_whole: false)
    :text => cells.list()
    else => respell_each(cells, kind)
  }
}

fn respell_each(cells: [Text], kind: Kind) -> List<Text>? {
  proved require kind is not :integer | :decimal | :decimal_comma | :text
  claim if result is some(respelled) {
    respelled.size == cells.size
      and every at, cell in cells { is_faithful(cell, kind, respelled[at]) }
  }

  var respelled = List<Text>()
  for cell in cells {
    respelled.push(if cell.is_empty() { "" } else { try respell_cell(cell, kind) })
  }

  respelled
}

fn respell_cell(cell: Str, kind: Kind) -> Text? {
  proved require kind is not :integer | :decimal | :decimal_comma | :text
  claim if result is some(plain) { is_faithful(cell, kind, plain) }

  match kind {
    :boolean => read_boolean(cell)
    :date => dates.read_iso(cell)
    :date_day_first => dates.read_local(cell, is_day_first: true)
    :date_month_first => dates.read_local(cell, is_day_first: false)
    :timestamp => dates.read_timestamp(cell)
    :integer | :decimal | :decimal_comma | :text => panic("those are respelled as a whole column")
  }
}

fn read_boolean(cell: Str) -> Text? {
  claim if result is some(plain) { is_faithful(cell, :boolean, plain) }

  match cell.lower_ascii() {
    "true" | "yes" | "y" => "true"
    "false" | "no" | "n" => "false"
    else => none
  }
}
