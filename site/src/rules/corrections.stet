// Makes the corrected sheet: the pasted one, with its owner's fixes, and each column spelled as
// its kind is. That's the sheet that is split, and that a join gives back.
import json { Json }
import unicode
import ./amounts { has_leading_zero }
import ./kinds {
  Doubt, Kind, heeds, is_code, is_same_value, is_spelled, may_lose_zeros, type_column,
  waits_for_her,
}
import ./sheet { Row, Sheet }

// A new value for one cell. A later fix to the same cell replaces an earlier one.
pub data Fix is Json { row: Size, column: Size, value: Text }

// What a cell says after these fixes: the last that was made to it, or else what was pasted.
pub spec fn after_fixes(pasted: Str, row: Int, column: Int, fixes: [Fix]) -> Str {
  claim if every fix in fixes { fix.row != row or fix.column != column } { result == pasted }

  last = fixes.last() else return pasted
  if last.row == row and last.column == column { return last.value }
  after_fixes(pasted, row, column, fixes[..fixes.size - 1])
}

pub fn with_fixes(sheet: Sheet, fixes: [Fix], trims: Bool) -> Sheet {
  claim result.headers == sheet.headers and result.rows.size == sheet.rows.size
  claim every at, row in sheet.rows {
    every column, cell in row {
      fixed = after_fixes(cell, at, column, fixes)
      result.rows[at][column] == if trims { unicode.trim(fixed) } else { fixed }
    }
  }

  var rows = copy sheet.rows
  for done, fix in fixes {
    invariant every at, row in sheet.rows {
      rows[at].size == row.size and every column, cell in row {
        rows[at][column] == after_fixes(cell, at, column, fixes[..done])
      }
    }

    rows[fix.row][fix.column] = fix.value
  }

  if trims { rows = rows.map(row => trimmed(row)) }
  Sheet.of(copy sheet.headers, rows) else panic("no row changed its length")
}

fn trimmed(row: [Text]) -> Row {
  claim result.size == row.size
  claim every column, cell in row { result[column] == unicode.trim(cell) }

  row.map(cell => Text(unicode.trim(cell)))
}

// How many cells in these columns begin or end with a space.
pub fn count_untrimmed(sheet: Sheet, columns: [Size]) -> Int {
  sheet.rows.sum(row => columns.count(at => unicode.trim(row[at]).size != row[at].size))
}

// Only `with_kinds` makes one, so the SQL can rely on how its cells are spelled.
pub type TypedSheet { pub readonly sheet: Sheet, pub readonly kinds: List<Kind> }
  claim @kinds.size == @sheet.headers.size
  claim every row in @sheet.rows {
    every column, cell in row { is_spelled(cell, @kinds[column]) }
  }

// `chosen` has a kind for each column, or none to have it inferred unless it's in `doubts`.
pub fn with_kinds(sheet: Sheet, chosen: [Kind?], doubts: [List<Doubt>]) -> TypedSheet {
  require chosen.size == sheet.headers.size and doubts.size == sheet.headers.size
  claim result.sheet.headers == sheet.headers and result.sheet.rows.size == sheet.rows.size
  claim every column, kind in result.kinds { heeds(kind, chosen[column]) }
  claim every column, kind in result.kinds { waits_for_her(kind, chosen[column], doubts[column]) }

  // The brief's rule: codes with leading zeros are kept as text, and come through unchanged.
  claim every at, row in sheet.rows {
    every column, cell in row {
      if is_code(cell) {
        result.kinds[column] == :text and result.sheet.rows[at][column] == cell
      }
    }
  }

  // Every cell keeps its value, text stays just as it is, and only an empty cell is empty.
  claim every at, row in sheet.rows {
    every column, cell in row {
      is_same_value(cell, result.kinds[column], result.sheet.rows[at][column])
    }
  }

  // Any other cell with a leading zero, such as -007 or 01.10, comes through unchanged as text
  // too, unless it's a date such as 01/02/2026.
  claim every at, row in sheet.rows {
    every column, cell in row {
      if has_leading_zero(cell) and not may_lose_zeros(result.kinds[column]) {
        result.kinds[column] == :text and result.sheet.rows[at][column] == cell
      }
    }
  }

  columns = List.filled_by(sheet.width(), at => {
    type_column(sheet.column(Size(at)), chosen[at], doubts: doubts[at])
  })

  rows = List.filled_by(sheet.rows.size, at => columns.map(column => copy column.cells[at]))
  TypedSheet {
    sheet: Sheet.of(sheet.headers, rows) else panic("each row has every column"),
    kinds: columns.map(column => column.kind),
  }
}

// A cell that differs between two versions of a sheet.
pub data Change { row: Size, column: Size, before: Text, after: Text }

// The fixed cells that no longer have what was pasted, from top to bottom.
pub fn changes(pasted: Sheet, fixes: [Fix]) -> List<Change> {
  Map
    .of(fixes, fix => ((fix.row, fix.column), copy fix.value))
    .map(((row, column), after) => Change { row, column, before: pasted.rows[row][column], after })
    .filter(change => change.before != change.after)
    .sorted_by(change => (change.row, change.column))
}
