// The keys that a table would have.
import ./contradictions { is_missing }
import ./kinds { Kind }
import ./matching { gist }
import ./plan { Group }
import ./sheet { Row, Sheet, pick }

// `values` has a number for each thing that its rows say in the table's other columns. Rows that
// match there have the same number.
pub data TableKey { cells: Row, gists: Row, rows: List<Size>, values: Set<Int> }

pub fn TableKey.label(self) -> Text { key_label(@cells) }

// A key's cells, as the page shows them.
pub fn key_label(cells: [Text]) -> Text { cells.join(" + ") }

// A table's whole keys, each before those that it leads.
pub fn keys_of(sheet: Sheet, kinds: [Kind], group: Group) -> List<TableKey> {
  var rows_by_key = Map<Row, List<Size>>()
  for at, row in sheet.rows { rows_by_key.get_or_insert(pick(row, group.key), []).push(at) }

  var keys = List<TableKey>(), numbers = Map<Row, Int>()
  for cells, rows in rows_by_key {
    if is_missing(cells) { continue }
    var values = Set<Int>()
    for at, row in rows {
      members = pick(sheet.rows[row], group.members)

      // Most rows only repeat their key's first.
      if at > 0 and members == pick(sheet.rows[rows[0]], group.members) { continue }
      values.add(numbers.get_or_insert(gists(members, group.members, kinds), numbers.size))
    }

    keys.push(TableKey { cells, gists: gists(cells, group.key, kinds), rows, values })
  }

  keys.sort_by(key => -key.rows.size)
  keys
}

// `cells` are from these columns.
pub fn gists(cells: [Text], columns: [Size], kinds: [Kind]) -> Row {
  List.filled_by(cells.size, at => gist(cells[at], kinds[columns[at]]))
}
