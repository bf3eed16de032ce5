// The corrected sheet, in which any row can be edited. Each column has its table's tint.
import extra/data_table
import ../rules/corrections { Fix }
import ../rules/exceptions { Exception }
import ../rules/look_alikes { LookAlikes, Pair }
import ../rules/sheet { Row, pick }
import ../state
import ./cells { NumberedRow }
import ./values_dialog { ValuesDialog }

live fixed = Set.of(state.changes.map(change => (change.row, change.column)))

live disputed = Set.of(state.unsettled.flat_map(exception => {
  exception.odd_rows().flat_map(row => exception.columns.map(column => (row, column)))
}))

pub view SheetGrid() {
  live rows = List.filled_by(state.corrected.rows.size, at => numbered_row(at))
  live order = state.kept_columns
  live table = data_table.table(@rows, row => "{row.number}", columns_in(@order), is_paged: false)

  <section class="sheet" aria-label="The sheet">
    <header>
      <h2>{state.source.title}</h2>
      <small class="muted">
        "{@rows.size.with_noun("row", "rows")}. Press a row's number to edit it."
      </small>
      <data_table.Search table={@table} label="Search the sheet"/>
    </header>
    <EditableRows table={@table} order={@order} label="Sheet"/>
  </section>
}

// The rows of one exception, with the odd ones and the columns in question first.
pub view ExceptionGrid(exception: Exception) {
  <RowsInQuestion
    positions={exception.versions.reversed().flat_map(version => copy version.rows)}
    leading={exception.group.key + exception.columns}
    subject="exception"
  />
}

// The rows of one look-alike, with the follower's first.
pub view LookAlikeGrid(found: LookAlikes, pair: Pair) {
  <RowsInQuestion
    positions={found.keys[pair.follower].rows + found.keys[pair.leader].rows}
    leading={found.group.columns()}
    subject="look-alike"
  />
}

view RowsInQuestion(positions: [Size], leading: [Size], subject: Str) {
  live rows = positions.map(at => numbered_row(at))
  live order = leading + state.kept_columns.filter(column => not leading.has(column))
  live table = data_table.table(@rows, row => "{row.number}", columns_in(@order), is_paged: false)

  <section class="sheet in-question" aria-label="The rows in question">
    <header>
      <h2>"The rows in question"</h2>
      <small class="muted">
        "{@rows.size.with_noun("row", "rows")}, for the outlined {subject}."
      </small>
    </header>
    <EditableRows table={@table} order={@order} label="Rows in question"/>
  </section>
}

fn numbered_row(at: Int) -> NumberedRow {
  cells.numbered(at, pick(state.corrected.rows[at], state.kept_columns))
}

fn columns_in(order: [Size]) -> List<data_table.Column> {
  measured = state.corrected.rows.first_items(cells.rows_measured).map(row => pick(row, order))
  [cells.number_column("Row")] + cells.columns_for(state.design, order, measured)
}

view EditableRows(table: data_table.table<NumberedRow>, order: [Size], label: Str) {
  var editing: Size? = none

  <data_table.Table table={table} label={label} cards={false} class="cells pin-first">
    view header(_, column) { <cells.Heading column={column}/> }
    view cell(record, field) {
      row = Size(record.number - 1)
      if cells.position(field) is some(at) and order.get(at) is some(column) {
        <span
          class="value"
          class.fixed={@fixed.has((row, column))}
          class.disputed={@disputed.has((row, column))}
        >
          {state.corrected.rows.get(row)?.get(column) else ""}
        </span>
      } else {
        <button class="link" aria-label="Edit row {record.number}" on.click={@editing = row}>
          "{record.number}"
        </button>
      }
    }
  </data_table.Table>
  if @editing is some(row) and state.written.rows.get(row) is some(whole) {
    written = pick(whole, state.kept_columns)
    <ValuesDialog
      key={written}
      title="Row {row + 1}"
      labels={state.design.names_of(state.kept_columns)}
      initial={written}
      on.save={save_row(row, written, value)}
      on.close={@editing = none}
    />
  }
}

fn save_row(row: Size, before: Row, after: Row) {
  var fixes = List<Fix>()
  for at, value in after {
    if value != before[at] {
      fixes.push(Fix { row, column: state.kept_columns[at], value })
    }
  }

  state.fix(fixes)
}
