// One exception, with the ways to settle it.
import ../rules/exceptions { Exception, fill }
import ../rules/sheet { pick }
import ../rules/table_keys { key_label }
import ../state
import ./card_parts { Card, VersionLine, row_numbers, spoken, versions_shown }
import ./column_list { ColumnList }
import ./values_dialog { ValuesDialog }

// What she's being asked to type.
type Entry = new_values | new_key(rows: List<Size>)

pub view ExceptionCard(exception: Exception, is_current: Bool, on.select) {
  var asking: Entry? = none

  table = state.design.table_of(state.plan.find(exception.group.key))
  host = state.design.table_of(state.plan.host(exception.group.key))

  <Card color={table.color} is_current={is_current} on.select={on.select()}>
    <small class="identifier">{table.name}</small>
    if exception.is_keyless() {
      <MissingKey exception={exception} on.ask={@asking = value}/>
    } else {
      <Disagreement exception={exception} on.ask={@asking = value}/>
    }
    <button class="link" on.click={state.replan(exception.allowed_in(state.plan))}>
      "Nothing's wrong: leave {state.design.names_of(exception.columns).join(", ")} in {host.name}"
    </button>
    match @asking {
      some(:new_values) => <Ask
        title="The right values"
        rows={exception.rows()}
        columns={exception.columns}
        on.close={@asking = none}
      />
      some(:new_key(rows)) => <Ask
        title="A new key"
        rows={rows}
        columns={exception.group.key}
        is_new_key={true}
        on.close={@asking = none}
      />
      none => {}
    }
  </Card>
}

view Disagreement(exception: Exception, on.ask: Entry) {
  var shows_all = false

  versions = exception.versions
  shown = if @shows_all { versions.size } else { min(versions.size, versions_shown) }
  moved = exception.moved_rows()

  <h2>
    <strong>{key_label(exception.key)}</strong>
    " has {versions.size.with_commas()} versions of "
    <ColumnList columns={exception.columns}/>
  </h2>
  if not moved.is_empty() {
    <p class="no-vote muted">"No vote for {row_numbers(moved)}, whose key was changed."</p>
  }
  for version in versions[..shown] key version.rows[0] {
    <VersionLine says={spoken(version.values)} rows={version.rows}>
      <button
        class="small ghost"
        aria-label="Give {spoken(version.values)} its own key"
        data-tip="These rows are about something else, which needs its own key"
        on.click={on.ask(:new_key(version.rows))}
      >
        "Separate"
      </button>
      <button
        class="small"
        aria-label="Keep {spoken(version.values)}"
        data-tip="Change the other rows to this"
        on.click={state.fix(exception.keep(version, state.written))}
      >
        "Keep this"
      </button>
    </VersionLine>
  }
  if shown < versions.size {
    <button class="link" on.click={@shows_all = true}>"Show {versions.size - shown} more"</button>
  }
  <button class="link" on.click={on.ask(:new_values)}>"Type something else"</button>
}

view MissingKey(exception: Exception, on.ask: Entry) {
  live twin = exception.twin(state.corrected)

  key_columns = exception.group.key
  rows = exception.rows()
  blanks = exception.columns.map(_ => Text(""))

  <h2>
    if rows.size == 1 { "A row has " } else { "{rows.size.with_commas()} rows have " }
    <ColumnList columns={exception.columns}/>
    " but no "
    <ColumnList
      columns={key_columns.filter(column => state.corrected.rows[rows[0]][column].is_empty())}
    />
  </h2>
  <VersionLine says={spoken(exception.versions[0].values)} rows={rows}>
    if @twin is some(row) {
      <button
        class="small"
        data-tip="Row {row + 1} has these values with that key"
        on.click={state.fix(fill(rows, key_columns, pick(state.written.rows[row], key_columns)))}
      >
        "It's {key_label(pick(state.corrected.rows[row], key_columns))}"
      </button>
    }
  </VersionLine>
  <button class="link" on.click={on.ask(:new_key(rows))}>"Type the key"</button>
  <button class="link" on.click={state.fix(fill(rows, exception.columns, blanks))}>
    "Empty these cells"
  </button>
}

view Ask(title: Str, rows: [Size], columns: [Size], is_new_key: Bool = false, on.close) {
  <ValuesDialog
    title={title}
    detail="This is written to {row_numbers(rows)}."
    labels={state.design.names_of(columns)}
    initial={pick(state.written.rows[rows[0]], columns)}
    is_new_key={is_new_key}
    on.save={state.fix(fill(rows, columns, value))}
    on.close={on.close()}
  />
}
