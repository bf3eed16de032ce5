// The third step, where groups of columns are accepted as tables.
import icons { Icon }
import widgets/dialog
import ../rules/names
import ../rules/plan { Plan }
import ../rules/sheet { pick }
import ../state
import ./column_list { ColumnPicker }
import ./diagram { Diagram }
import ./sheet_grid { SheetGrid }
import ./table_cards { AcceptedCard, Evidence, MainCard, SuggestedCard }
import ./workbench { NextButton, Workbench }

pub view TablesStep() {
  var is_making = false

  live is_whole = state.plan.groups.is_empty()
  live waiting = state.suggestions.count(suggestion => suggestion.added_to(state.plan) is not none)

  <Workbench title="Choose the tables" lead={lead(state.suggestions.size)}>
    <div class="row">
      if not state.suggestions.is_empty() {
        <button class.primary={@is_whole} disabled={@waiting == 0} on.click={accept_all()}>
          <Icon name={icons.check_check}/>
          "Accept all"
        </button>
      }
      <button on.click={@is_making = true}><Icon name={icons.pencil}/>"Make your own"</button>
    </div>
    <Cards/>
    if @is_making { <OwnTableDialog on.close={@is_making = false}/> }
    view preview() {
      <Diagram/>
      <SheetGrid/>
    }
    view next() {
      if @is_whole {
        <button on.click={state.go_to(:sql)}>"Keep it as one table"</button>
      } else {
        <NextButton step={:exceptions} label="Check every row"/>
      }
    }
  </Workbench>
}

fn lead(found: Int) -> Text {
  if found == 0 {
    return "No column clearly determines another here. If you know better, make a table of your own."
  }

  "This sheet seems to hold {found.with_noun("other thing", "other things")}. Accept what's real, and leave any coincidence."
}

// A card stays in its place when it's accepted. Tables of her own come after the suggestions.
view Cards() {
  live tables = state.design.tables

  <ul class="cards stack" tabindex="-1">
    for suggestion in state.suggestions key "{suggestion.key}" {
      if @tables.first_where(table => table.key == suggestion.key) is some(table) {
        <AcceptedCard table={table}/>
      } else if suggestion.added_to(state.plan) is some(next) {
        <SuggestedCard suggestion={suggestion} next={next}/>
      }
    }
    for table in @tables key table.color {
      if table.is_main() {
        <MainCard table={table}/>
      } else if not state.suggestions.any(suggestion => suggestion.key == table.key) {
        <AcceptedCard table={table}/>
      }
    }
  </ul>
}

fn accept_all() {
  var plan = state.plan
  for suggestion in state.suggestions {
    if suggestion.added_to(plan) is some(next) { plan = next }
  }

  state.replan(plan)
}

view OwnTableDialog(on.close) {
  var key_columns = List<Size>()
  var wanted = List<Size>()

  live members = state.plan.available(@key_columns).filter(column => @wanted.has(column))
  live next = with_own_table(@key_columns.sorted(), @members)

  <dialog.Dialog aria-label="Make your own table" on.close={on.close()}>
    <form class="stack" on.submit={if @next is not none and state.replan(@next) { on.close() }}>
      <h2>"Make your own table"</h2>
      <div class="field">
        "Which column tells one from another? It may take several."
        <ColumnPicker
          label="Key"
          chosen={@key_columns}
          offered={state.kept_columns}
          on.change={@key_columns = value}
        />
      </div>
      <div class="field">
        "Which columns go with it?"
        <ColumnPicker
          label="Other columns"
          chosen={@members}
          offered={state.plan.available(@key_columns)}
          on.change={@wanted = value}
        />
      </div>
      if @next is some(plan) {
        <Evidence plan={plan} table_key={@key_columns.sorted()}/>
      } else if state.plan.find(@key_columns.sorted()) is not none {
        <p class="alert warning">"A table has that key already. Add columns to it on its card."</p>
      } else if not @key_columns.is_empty() {
        <p class="alert warning">"The columns of a key have to stay together in one table."</p>
      }
      <footer>
        <button type="button" on.click={on.close()}>"Cancel"</button>
        <button class="primary" disabled={@next is none}>"Make the table"</button>
      </footer>
    </form>
  </dialog.Dialog>
}

fn with_own_table(key: [Size], members: [Size]) -> Plan? {
  if key.is_empty() or key.any(column => column >= state.column_names.size) { return none }
  name = names.suggest_table_name(pick(state.column_names, key), pick(state.column_names, members))
  state.plan.with_group(name, key, members)
}
