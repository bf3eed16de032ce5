// Her answers that two keys are different things.
import json { Json }
import unicode
import ./corrections { Fix }
import ./kinds { type_column }
import ./sheet { Row, Sheet, pick }
import ./stages { Stages }
import ./table_keys { TableKey, gists }

// One answer. `columns` are those of the table's key. The cells are saved as they were written, so
// that it still stands if a column is later read as another kind, and are respelled for each use.
pub data Difference is Json { columns: List<Size>, one: Row, other: Row }

pub fn Difference.between(
  one: TableKey,
  other: TableKey,
  columns: [Size],
  written: Sheet,
) -> Difference {
  Difference {
    columns,
    one: pick(written.rows[one.rows[0]], columns),
    other: pick(written.rows[other.rows[0]], columns),
  }
}

pub fn Difference.suits(self, width: Size) -> Bool {
  @one.size == @columns.size
    and @other.size == @columns.size
    and @columns.all(column => column < width)
}

// The answer, spelled as the corrected sheet now is.
fn Difference.respelled(self, stages: Stages, trims: Bool) -> Difference {
  Difference {
    columns: @columns,
    one: respelled(@one, @columns, stages, trims),
    other: respelled(@other, @columns, stages, trims),
  }
}

// Her answers about the table that has this key, respelled.
pub fn in_table(
  differences: [Difference],
  key: [Size],
  stages: Stages,
  trims: Bool,
) -> List<Difference> {
  differences.filter(it => it.columns == key).map(it => it.respelled(stages, trims))
}

// The whole rows that have each of an answer's two keys. A table whose key has other columns can
// only go by these.
pub data RowsApart { columns: List<Size>, one: List<Row>, other: List<Row> }

// The rows of her answers about the other tables whose keys share a column with this one, even
// those that she has removed.
pub fn rows_elsewhere(
  differences: [Difference],
  key: [Size],
  stages: Stages,
  fixes: [Fix],
  trims: Bool,
) -> List<RowsApart> {
  elsewhere = differences
    .filter(it => it.columns != key and it.columns.any(at => key.has(at)))
    .map(it => it.respelled(stages, trims))
  holders = holders_in(Set.of(elsewhere.flat_map(it => copy it.columns)), stages, fixes, trims)
  elsewhere.map(it => RowsApart {
    columns: it.columns,
    one: rows_of(it.one, it.columns, stages, holders),
    other: rows_of(it.other, it.columns, stages, holders),
  })
}

// For a column and a spelling, the rows that have it there or ever have had.
type Holders = Map<(Size, Text), Set<Size>>

fn holders_in(columns: Set<Size>, stages: Stages, fixes: [Fix], trims: Bool) -> Holders {
  var holders = Holders()
  for column in columns {
    for row, cells in stages.corrected.rows {
      for cell in [copy cells[column], tidied(stages.pasted.rows[row][column], trims)] {
        holders.get_or_insert((column, copy cell), Set()).add(row)
      }
    }
  }

  for fix in fixes {
    if not columns.has(fix.column) { continue }
    holders.get_or_insert((fix.column, tidied(fix.value, trims)), Set()).add(fix.row)
  }

  holders
}

// A row that had a key, and still matches it, counts as that key's. Otherwise one "Merge all" could
// respell it, and the next unite it with the other.
fn rows_of(key: Row, columns: [Size], stages: Stages, holders: Holders) -> List<Row> {
  var rows = List<Size>()
  for at, cell in key {
    found = holders.get((columns[at], copy cell)) else return []
    rows = if at == 0 { found.keys() } else { rows.filter(row => found.has(row)) }
  }

  wanted = gists(key, columns, stages.kinds)
  rows
    .map(row => copy stages.corrected.rows[row])
    .filter(row => gists(pick(row, columns), columns, stages.kinds) == wanted)
}

fn tidied(cell: Str, trims: Bool) -> Text {
  if trims { unicode.trim(cell) } else { cell }
}

fn respelled(cells: Row, columns: [Size], stages: Stages, trims: Bool) -> Row {
  List.filled_by(cells.size, at => {
    cell = tidied(cells[at], trims)
    kind = stages.kinds[columns[at]]
    typed = type_column([copy cell], kind)
    if typed.kind != kind { return cell }
    if kind is not :decimal | :decimal_comma { return copy typed.cells[0] }

    // A decimal has as many places as the others in its column.
    row = stages.corrected.rows.first_where(it => it[columns[at]] != "") else return cell
    copy type_column(
      [typed.cells[0].without_trailing_zeros(), copy row[columns[at]]],
      :decimal,
    ).cells[0]
  })
}
