// The corrected sheet, in which any row can be edited. Each column has its table's tint.
import extra/data_table
import ../rules/corrections { Fix }
import ../rules/sheet { Row }
import ../state
import ./cells
import ./values_dialog { ValuesDialog }

pub view SheetGrid() {
  var editing: Size? = none

  live rows = cells.numbered(state.corrected.rows)
  live columns = [cells.number_column("Row")]
    + cells.columns_for(state.design, state.corrected.all_columns(), state.corrected.rows)
  live table = data_table.table(@rows, row => "{row.number}", @columns, is_paged: false)
  live fixed = Set.of(state.changes.map(change => (change.row, change.column)))

  <section class="sheet" aria-label="The sheet">
    <header>
      <h2>{state.source.title}</h2>
      <small class="muted">
        "{state.corrected.rows.size.with_noun("row", "rows")}. Press a row's number to edit it."
      </small>
      <data_table.Search table={@table} label="Search the sheet"/>
    </header>
    <data_table.Table table={@table} label="Sheet" cards={false} class="cells pin-first">
      view header(_, column) { <cells.Heading column={column}/> }
      view cell(record, field) {
        row = Size(record.number - 1)
        if cells.position(field) is some(column) {
          <span class="value" class.fixed={@fixed.has((row, column))}>
            {state.corrected.rows.get(row)?.get(column) else ""}
          </span>
        } else {
          <button class="link" aria-label="Edit row {record.number}" on.click={@editing = row}>
            "{record.number}"
          </button>
        }
      }
    </data_table.Table>
    if @editing is some(row) and state.written.rows.get(row) is some(written) {
      <ValuesDialog
        title="Row {row + 1}"
        labels={state.column_names}
        initial={written}
        on.save={save_row(row, written, value)}
        on.close={@editing = none}
      />
    }
  </section>
}

fn save_row(row: Size, before: Row, after: Row) {
  var fixes = List<Fix>()
  for column, value in after {
    if value != before[column] { fixes.push(Fix { row, column, value }) }
  }

  state.fix(fixes)
}
