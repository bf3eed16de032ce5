// A column's type and its values, as they're written in SQL.
import ./amounts { fraction_of, whole_of }
import ./kinds { Kind, is_spelled }
import ./sql { Dialect }

part proofs/sql_values

// Leaves room for larger amounts than the sheet has so far.
const min_precision = 12

// A column that's declared like this takes the cell, without rounding it or cutting it short. This
// follows the databases' manuals: an integer has 32 bits in Postgres, and 64 in SQLite.
pub spec fn has_room(declared: Str, dialect: Dialect, cell: Str, kind: Kind) -> Bool {
  (whole, places) = (whole_of(cell, '.').size, fraction_of(cell, '.').size)
  match kind {
    :integer if declared == "integer" => whole <= if dialect == :postgres { 9 } else { 18 }
    :integer => declared == "bigint" and whole <= 18
    :decimal | :decimal_comma => any precision in 1..=1000 {
      any scale in places..=precision - whole { declared == "numeric({precision}, {scale})" }
    }
    :boolean => declared == "boolean"
    :date | :date_day_first | :date_month_first if dialect == :postgres => declared == "date"
    :timestamp if dialect == :postgres => declared == "timestamp"
    else => declared == "text"
  }
}

pub fn column_type(kind: Kind, cells: [Text], dialect: Dialect) -> Text {
  proved require every cell in cells { is_spelled(cell, kind) }
  claim every cell in cells { has_room(result, dialect, cell, kind) }

  match kind {
    :integer if dialect == :postgres and cells.any(cell => cell.size > 9) => "bigint"
    :decimal | :decimal_comma => numeric_type(cells)
    // SQLite has no types for these, and sorts them properly as text.
    :date | :date_day_first | :date_month_first | :timestamp if dialect == :sqlite => "text"
    else => kind.short
  }
}

fn numeric_type(cells: [Text]) -> Text {
  proved require every cell in cells { is_spelled(cell, :decimal) }
  claim every cell in cells { has_room(result, :postgres, cell, :decimal) }

  var whole_digits = 0, places = 0
  for done, cell in cells {
    invariant 0 <= whole_digits <= 15 and 0 <= places <= 15
    invariant every earlier in cells[..done] {
      whole_of(earlier, '.').size <= whole_digits and fraction_of(earlier, '.').size <= places
    }

    (whole, fraction) = cell.trim_prefix("-").cut('.')
    whole_digits = max(whole_digits, whole.size)
    places = max(places, fraction?.size else 0)
  }

  "numeric({max(whole_digits + places, min_precision)}, {places})"
}

// The text is one SQL value and nothing more, and it's the cell's. Only an empty cell is NULL.
pub spec fn stands_for(text: [u8], cell: Str, kind: Kind) -> Bool {
  if cell == "" { return text == "NULL" }
  match kind {
    :integer | :decimal | :decimal_comma => text == cell and amounts.is_numeral(text, '.')
    :boolean => (text == "TRUE" and cell == "true") or (text == "FALSE" and cell == "false")
    else => text.size > 0 and text[0] == '\'' and rest_of_string(text[1..]) == some(cell.bytes)
  }
}

// Reads a string from just after its opening quote, as a database does. It's none unless the text
// ends where the string does.
spec fn rest_of_string(text: [u8]) -> [u8]? {
  first = try text.first()
  if first != '\'' { return [first] + try rest_of_string(text[1..]) }
  if text.size == 1 { return some([]) }
  if text[1] != '\'' { return none }
  [first] + try rest_of_string(text[2..])
}

pub fn literal(cell: Str, kind: Kind) -> Text {
  proved require is_spelled(cell, kind)
  claim stands_for(result, cell, kind)

  if cell.is_empty() { return "NULL" }
  match kind {
    :integer | :decimal | :decimal_comma => cell
    :boolean => cell.upper_ascii()
    else => {
      proof doubled_quotes_read_back(cell)
      "'{cell.replace("'", "''")}'"
    }
  }
}
