// Turns a merge of keys into fixes, and chooses the merges that "Merge all" makes.
import unicode
import ./corrections { Fix }
import ./exceptions { Stages }
import ./kinds { Kind }
import ./sheet { Row, cells_in, pick }
import ./table_keys { Apart, TableKey, gists }

// Each key that's to go, with the key that's kept in its place.
pub type Merges = Map<Row, Row>

// The fix is to a key cell of a row that has a merged key, and is from a row that has the kept one.
spec fn is_asked_for(fix: Fix, stages: Stages, columns: [Size], merges: Merges) -> Bool {
  rows = stages.corrected.rows
  columns.has(fix.column) and fix.row < rows.size and any source, written in stages.written.rows {
    source < rows.size
      and merges.get(cells_in(rows[fix.row], columns)) == some(cells_in(rows[source], columns))
      and written.get(fix.column) == some(fix.value)
  }
}

// Each of a row's key cells is fixed, unless it's the kept key's already.
spec fn is_taken_along(row: Int, cells: Row, columns: [Size], kept: [Text], fixes: [Fix]) -> Bool {
  every at, column in columns {
    cells.get(column) == kept.get(at)
      or any fix in fixes { fix.row == row and fix.column == column }
  }
}

// The kept key is copied from `written`, so that a column of dates or prices keeps to one style.
pub fn merge(stages: Stages, columns: [Size], merges: Merges) -> List<Fix> {
  claim every fix in result { is_asked_for(fix, stages, columns, merges) }
  claim every row, cells in stages.corrected.rows {
    if merges.get(cells_in(cells, columns)) is some(key) {
      is_taken_along(row, cells, columns, key, result)
    }
  }

  rows = stages.corrected.rows
  first_rows = first_row_of_each(rows, columns)
  var fixes = List<Fix>()
  for row, cells in rows {
    invariant every earlier in 0..row {
      if merges.get(cells_in(rows[earlier], columns)) is some(key) {
        is_taken_along(earlier, rows[earlier], columns, key, fixes)
      }
    }

    kept = first_rows[merges.get(pick(cells, columns)) else continue]
    fixes.append(rekey(stages, columns, row, kept))
  }

  fixes
}

// Gives one row the key that another has.
fn rekey(stages: Stages, columns: [Size], row: Size, source: Size) -> List<Fix> {
  claim every fix in result {
    fix.row == row
      and columns.has(fix.column)
      and source < stages.written.rows.size
      and stages.written.rows[source].get(fix.column) == some(fix.value)
  }

  claim every column in columns {
    stages.corrected.rows[row][column] == stages.corrected.rows[source][column]
      or any fix in result { fix.column == column }
  }

  var fixes = List<Fix>()
  for column in columns {
    if stages.corrected.rows[row][column] != stages.corrected.rows[source][column] {
      fixes.push(Fix { row, column, value: stages.written.rows[source][column] })
    }
  }

  fixes
}

fn first_row_of_each(rows: [Row], columns: [Size]) -> Map<Row, Size> {
  claim every key, at in result { at < rows.size and cells_in(rows[at], columns) == key }

  var first_rows = Map<Row, Size>()
  for at, row in rows {
    key = pick(row, columns)
    if not first_rows.has(key) { first_rows[key] = at }
  }

  first_rows
}

// Among keys that match, each one that agrees with the foremost goes into it. `keys` are foremost
// first, and are from these columns.
pub fn sure_merges(keys: [TableKey], columns: [Size], kinds: [Kind], apart: [Apart]) -> Merges {
  claim every gone, kept in result {
    gists(gone, columns, kinds) == gists(kept, columns, kinds) and digits(gone) == digits(kept)
  }

  // Two keys that she has called different don't end as one, even by way of a third.
  claim every (one, other) in apart {
    one == other or (result.get(one) else one) != (result.get(other) else other)
  }

  skipped = matched_but_apart(apart, columns, kinds)
  var foremost = Map<Row, Size>(), merges = Merges()
  for at, key in keys {
    invariant every gist, first in foremost {
      first < at and gists(keys[first].cells, columns, kinds) == gist
    }

    invariant every gone, kept in merges {
      gists(gone, columns, kinds) == gists(kept, columns, kinds)
        and digits(gone) == digits(kept)
        and not skipped.has(gists(gone, columns, kinds))
    }

    shared = gists(key.cells, columns, kinds)
    if skipped.has(shared) { continue }
    if foremost.get(shared) is some(first) {
      kept = keys[first]

      // Keys that match should have the same digits. Checking means that it's so whatever a later
      // version of Unicode folds.
      if agree(key, kept) and digits(key.cells) == digits(kept.cells) {
        merges[key.cells] = kept.cells
      }
    } else {
      foremost[shared] = at
    }
  }

  merges
}

// The gists of the keys that she has called different from one that they match.
fn matched_but_apart(apart: [Apart], columns: [Size], kinds: [Kind]) -> Set<Row> {
  claim every (one, other) in apart {
    if gists(one, columns, kinds) == gists(other, columns, kinds) {
      result.has(gists(one, columns, kinds))
    }
  }

  var found = Set<Row>()
  for (one, other) in apart {
    shared = gists(one, columns, kinds)
    if shared == gists(other, columns, kinds) { found.add(shared) }
  }

  found
}

fn agree(one: TableKey, other: TableKey) -> Bool {
  one.values.any(value => other.values.has(value))
}

fn digits(cells: [Text]) -> List<List<Char>> {
  cells.map(cell => cell.chars.list().filter(unicode.is_digit))
}
