// A card for each table: one that's suggested, one that's accepted, and the main one.
import icons { Icon }
import ../rules/discovery { Suggestion }
import ../rules/exceptions
import ../rules/plan { Plan }
import ../rules/schema { Table }
import ../state
import ./cells { tint }
import ./column_list { ColumnList, ColumnPicker }
import ./merge_dialog { MergeDialog }

// `next` is the plan that accepting the suggestion would give.
pub view SuggestedCard(suggestion: Suggestion, next: Plan) {
  group = next.groups[next.find(suggestion.key) else return]
  own = group.members.filter(column => suggestion.members.has(column))
  nested = group.members.filter(column => not suggestion.members.has(column))

  <li class="card suggested tint-0">
    <header>
      <h2>{suggestion.name}</h2>
      <button aria-label="Accept {suggestion.name}" on.click={state.replan(copy next)}>
        <Icon name={icons.plus}/>
        "Accept"
      </button>
    </header>
    <p>"Each " <ColumnList columns={group.key}/> " has one " <ColumnList columns={own}/> "."</p>
    if not nested.is_empty() {
      <small class="muted">
        "It brings {nested.size.with_noun("more column", "more columns")} too, unless another table takes them."
      </small>
    }
    <Evidence plan={next} table_key={group.key}/>
  </li>
}

pub view AcceptedCard(table: Table) {
  var is_merging = false

  members = table.columns[table.key.size..]

  <li class="card tint-{tint(table.color)}">
    <header>
      <NameField table={table}/>
      <button
        class="ghost icon"
        aria-label="Remove {table.name}"
        data-tip="Put its columns back"
        on.click={state.replan(state.plan.without_group(table.key))}
      >
        <Icon name={icons.x}/>
      </button>
    </header>
    <p>"Each " <ColumnList columns={table.key}/> " has one:"</p>
    <ColumnPicker
      label="Columns of {table.name}"
      chosen={members}
      offered={state.plan.available(table.key)}
      on.change={state.replan(state.plan.with_members(table.key, value))}
    />
    <Evidence plan={state.plan} table_key={table.key}/>
    <button class="link" aria-label="Merge two keys of {table.name}" on.click={@is_merging = true}>
      "Merge two keys"
    </button>
    if @is_merging and state.plan.find(table.key) is some(at) {
      <MergeDialog group={state.plan.groups[at]} on.close={@is_merging = false}/>
    }
  </li>
}

pub view MainCard(table: Table) {
  <li class="card tint-0">
    <header><NameField table={table}/></header>
    <p>"The main table keeps every row, with " <ColumnList columns={table.columns}/> "."</p>
  </li>
}

// How well the sheet bears out one of a plan's groups.
pub view Evidence(plan: Plan, table_key: [Size]) {
  live keys = exceptions.count_keys(state.corrected, table_key)
  live count = exceptions.find_for(state.stages, plan, table_key).size
  live alike =
    plan.groups.filter(group => group.key == table_key).sum(group => state.count_look_alikes(group))

  <p class="evidence">
    if @count == 0 and @alike == 0 { <span class="badge success">"Always"</span> }
    if @count > 0 {
      <span class="badge warning">{@count.with_noun("exception", "exceptions")}</span>
    }
    if @alike > 0 {
      <span class="badge warning">{@alike.with_noun("look-alike", "look-alikes")}</span>
    }
    <span class="muted">
      "{state.corrected.rows.size.with_noun("row", "rows")} down to {@keys.with_commas()}"
    </span>
  </p>
}

view NameField(table: Table) {
  <input
    class="identifier"
    aria-label="Name of {table.name}"
    spellcheck="false"
    value={table.name}
    on.change={state.rename_table(table, value)}
  />
}
