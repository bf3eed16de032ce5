// Her answers that two keys are different things.
import json { Json }
import unicode
import ./exceptions { Stages }
import ./kinds { type_column }
import ./sheet { Row, Sheet, pick }
import ./table_keys { Apart, TableKey }

// `columns` are those of the table's key. The cells are kept as they were written, so that the
// answer still stands if a column is later read as another kind.
pub data Difference is Json { columns: List<Size>, one: Row, other: Row }

pub fn Difference.between(
  one: TableKey,
  other: TableKey,
  columns: [Size],
  written: Sheet,
) -> Difference {
  Difference {
    columns,
    one: pick(written.rows[one.rows[0]], columns),
    other: pick(written.rows[other.rows[0]], columns),
  }
}

pub fn Difference.suits(self, width: Size) -> Bool {
  @one.size == @columns.size
    and @other.size == @columns.size
    and @columns.all(column => column < width)
}

// Her answers about the table that has this key, spelled as the corrected sheet now is.
pub fn apart_in(
  differences: [Difference],
  key: [Size],
  stages: Stages,
  trims: Bool,
) -> List<Apart> {
  differences
    .filter(it => it.columns == key)
    .map(it => (respelled(it.one, key, stages, trims), respelled(it.other, key, stages, trims)))
}

fn respelled(cells: Row, columns: [Size], stages: Stages, trims: Bool) -> Row {
  List.filled_by(cells.size, at => {
    cell = Text(if trims { unicode.trim(cells[at]) } else { cells[at] })
    kind = stages.kinds[columns[at]]
    typed = type_column([copy cell], kind)
    if typed.kind != kind { return cell }
    if kind is not :decimal | :decimal_comma { return copy typed.cells[0] }

    // A decimal has as many places as the others in its column.
    row = stages.corrected.rows.first_where(it => it[columns[at]] != "") else return cell
    copy type_column(
      [typed.cells[0].without_trailing_zeros(), copy row[columns[at]]],
      :decimal,
    ).cells[0]
  })
}
