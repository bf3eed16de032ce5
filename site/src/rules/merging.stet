// Turns a merge of keys into fixes, and chooses the merges that "Merge all" makes.
import unicode
import ./corrections { Fix }
import ./exceptions { Stages }
import ./kinds { Kind }
import ./sheet { Row, cells_in, pick }
import ./table_keys { Apart, TableKey, gists }

// Each key that's to go, with the key that's kept in its place.
pub type Merges = Map<Row, Row>

// The kept key is copied from `written`, so that a column of dates or prices keeps to one style.
pub fn merge(stages: Stages, columns: [Size], merges: Merges) -> List<Fix> {
  rows = stages.corrected.rows
  first_rows = first_row_of_each(rows, columns)
  var fixes = List<Fix>()
  for row, cells in rows {
    kept = first_rows[merges.get(pick(cells, columns)) else continue]
    for column in columns {
      if cells[column] == rows[kept][column] { continue }
      fixes.push(Fix { row, column, value: stages.written.rows[kept][column] })
    }
  }

  fixes
}

fn first_row_of_each(rows: [Row], columns: [Size]) -> Map<Row, Size> {
  var first_rows = Map<Row, Size>()
  for at, row in rows {
    key = pick(row, columns)
    if not first_rows.has(key) { first_rows[key] = at }
  }

  first_rows
}

// Among keys that match, each one that agrees with the foremost goes into it. `keys` are foremost
// first, and are from these columns.
pub fn sure_merges(keys: [TableKey], columns: [Size], kinds: [Kind], apart: [Apart]) -> Merges {
  skipped = matched_but_apart(apart, columns, kinds)
  var foremost = Map<Row, Size>(), merges = Merges()
  for at, key in keys {
    if skipped.has(key.gists) { continue }
    if foremost.get(key.gists) is some(first) {
      kept = keys[first]

      // Keys that match should have the same digits. Checking means that it's so whatever a later
      // version of Unicode folds.
      if agree(key, kept) and digits(key.cells) == digits(kept.cells) {
        merges[key.cells] = kept.cells
      }
    } else {
      foremost[key.gists] = at
    }
  }

  merges
}

// The gists of the keys that she has called different from one that they match.
fn matched_but_apart(apart: [Apart], columns: [Size], kinds: [Kind]) -> Set<Row> {
  var found = Set<Row>()
  for (one, other) in apart {
    shared = gists(one, columns, kinds)
    if shared == gists(other, columns, kinds) { found.add(shared) }
  }

  found
}

fn agree(one: TableKey, other: TableKey) -> Bool {
  one.values.any(value => other.values.has(value))
}

fn digits(cells: [Text]) -> List<List<Char>> {
  cells.map(cell => cell.chars.list().filter(unicode.is_digit))
}
