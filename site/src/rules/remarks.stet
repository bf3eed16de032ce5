// What's worth telling someone about how a column was read.
import ./doubts { Question, question }
import ./kinds { Doubt, Kind, fits, has_ambiguous_dates, is_code, type_column }

// A column with more odd cells than one in this many is just text.
const cells_per_misfit = 5

pub type Remark =
  | plain(example: Text)
  | empty
  | codes(example: Text)
  | ambiguous_dates(example: Text)
  | question(Question)
  | misfits(kind: Kind, rows: List<Size>)
  | respelled(count: Int, before: Text, after: Text)

// `written` has the column's cells before they were respelled as `kind`, and `corrected` after.
pub fn remark_on(
  written: [Text],
  corrected: [Text],
  kind: Kind,
  chosen: Kind?,
  doubts: [Doubt],
) -> Remark {
  example = written.first_where(cell => not cell.is_empty()) else return :empty
  if kind == :text {
    if written.first_where(cell => is_code(cell)) is some(code) { return :codes(code) }
    if question(doubts, written) is some(asked) {
      return if chosen is none { :question(asked) } else { :plain(example) }
    }

    if has_ambiguous_dates(written) {
      return :ambiguous_dates(
        written.first_where(cell => has_ambiguous_dates([copy cell])) else example
      )
    }

    return find_misfits(written) else :plain(example)
  }

  changed = List.filled_by(written.size, row => row).filter(row => written[row] != corrected[row])
  first = changed.first() else return :plain(example)
  :respelled(changed.size, written[first], corrected[first])
}

// Finds the fewest cells, such as "n/a", that keep a column from having a better kind than text.
fn find_misfits(cells: [Text]) -> Remark? {
  allowed = cells.count(cell => not cell.is_empty()) / cells_per_misfit
  candidates = Kind.all.filter_map(kind => rows_unlike(cells, kind, allowed))
  for rows in candidates.sorted_by(rows => rows.size) {
    var rest = cells.list()
    for row in rows { rest[row] = "" }
    kind = type_column(rest, none).kind

    // If the odd cells are numbers too, they're more than slips.
    if not rows.is_empty() and kind != :text and not rows.any(row => is_number(cells[row])) {
      return :misfits(kind, rows)
    }
  }

  none
}

// An odd cell with a digit in it, such as ($40.00) or 12 kg, needs correcting and not emptying.
pub fn may_empty(cells: [Text]) -> Bool { cells.all(cell => not cell.bytes.any(c => c.is_digit())) }

fn is_number(cell: Str) -> Bool { cell.to_float() is not none }

fn rows_unlike(cells: [Text], kind: Kind, allowed: Int) -> List<Size>? {
  var rows = List<Size>()
  for row in 0..cells.size {
    if not fits(cells[row..row + 1], kind) { rows.push(row) }
    if rows.size > allowed { return none }
  }

  rows
}

// The kinds that a person may choose from. A column of codes only has text.
pub fn choices(cells: [Text]) -> List<Kind> {
  Kind.all.filter(
    kind => kind == :text or (not cells.any(cell => is_code(cell)) and fits(cells, kind))
  )
}
