// Turns a merge of keys into fixes.
import ./corrections { Fix }
import ./sheet { Row, cells_in, pick }
import ./stages { Stages }

// Each key that's to go, with the key that's kept in its place.
pub type Merges = Map<Row, Row>

// The fix is to a key cell of a row that has a merged key, and is from a row that has the kept one.
spec fn is_asked_for(fix: Fix, stages: Stages, columns: [Size], merges: Merges) -> Bool {
  rows = stages.corrected.rows
  columns.has(fix.column) and fix.row < rows.size and any source, written in stages.written.rows {
    source < rows.size
      and merges.get(cells_in(rows[fix.row], columns)) == some(cells_in(rows[source], columns))
      and written.get(fix.column) == some(fix.value)
  }
}

// Each of a row's key cells is fixed, unless it's the kept key's already.
spec fn is_taken_along(row: Int, cells: Row, columns: [Size], kept: [Text], fixes: [Fix]) -> Bool {
  every at, column in columns {
    cells.get(column) == kept.get(at)
      or any fix in fixes { fix.row == row and fix.column == column }
  }
}

// The kept key is copied from `written`, so that a column of dates or prices keeps to one style.
pub fn merge(stages: Stages, columns: [Size], merges: Merges) -> List<Fix> {
  claim every fix in result { is_asked_for(fix, stages, columns, merges) }
  claim every row, cells in stages.corrected.rows {
    if merges.get(cells_in(cells, columns)) is some(key) {
      is_taken_along(row, cells, columns, key, result)
    }
  }

  rows = stages.corrected.rows
  first_rows = first_row_of_each(rows, columns)
  var fixes = List<Fix>()
  for row, cells in rows {
    invariant every earlier in 0..row {
      if merges.get(cells_in(rows[earlier], columns)) is some(key) {
        is_taken_along(earlier, rows[earlier], columns, key, fixes)
      }
    }

    kept = first_rows[merges.get(pick(cells, columns)) else continue]
    fixes.append(rekey(stages, columns, row, kept))
  }

  fixes
}

// Gives one row the key that another has.
fn rekey(stages: Stages, columns: [Size], row: Size, source: Size) -> List<Fix> {
  claim every fix in result {
    fix.row == row
      and columns.has(fix.column)
      and source < stages.written.rows.size
      and stages.written.rows[source].get(fix.column) == some(fix.value)
  }

  claim every column in columns {
    stages.corrected.rows[row][column] == stages.corrected.rows[source][column]
      or any fix in result { fix.column == column }
  }

  var fixes = List<Fix>()
  for column in columns {
    if stages.corrected.rows[row][column] != stages.corrected.rows[source][column] {
      fixes.push(Fix { row, column, value: stages.written.rows[source][column] })
    }
  }

  fixes
}

fn first_row_of_each(rows: [Row], columns: [Size]) -> Map<Row, Size> {
  claim every key, at in result { at < rows.size and cells_in(rows[at], columns) == key }

  var first_rows = Map<Row, Size>()
  for at, row in rows {
    key = pick(row, columns)
    if not first_rows.has(key) { first_rows[key] = at }
  }

  first_rows
}
