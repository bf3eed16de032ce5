// The last step, which hands over the SQL.
import icons { Icon }
import storage
import widgets/toasts
import ../rules/dump { Dump }
import ../rules/sql { Dialect }
import ../state
import ./cells { tint }
import ./diagram { Diagram }
import ./look_alike_list { Unanswered }
import ./outputs { Outputs }
import ./sheet_grid { SheetGrid }
import ./workbench { NextButton, Workbench }

live dialect = storage.slot("dialect", Dialect.postgres, shows_notice: false)

pub view SqlStep() {
  if state.finished is some(dump) { <Finished dump={dump}/> } else { <Blocked/> }
}

view Blocked() {
  rows = Set.of(state.unsettled.flat_map(exception => exception.odd_rows())).size

  <Workbench title="Not yet" lead="The split can't be applied while any row contradicts it.">
    <p class="alert danger" role="alert">
      "There's no SQL until you've settled {state.unsettled.size.with_noun("exception", "exceptions")}, in {rows.with_noun("row", "rows")}."
    </p>
    <Unanswered/>
    view preview() {
      <Diagram/>
      <SheetGrid/>
    }
    view next() {
      <NextButton step={:exceptions} label="Go to the exceptions"/>
    }
  </Workbench>
}

view Finished(dump: Dump) {
  live script = sql.script(dump, @dialect.value)
  live long_keys = sql.with_long_keys(dump)

  <Workbench
    title="{dump.schema.tables.size.with_noun("table", "tables")}, ready to load"
    lead="Each is created and filled before any table that refers to it."
  >
    <LoadOrder dump={dump}/>
    <p class="alert success" role="status">
      <Icon name={icons.circle_check}/>
      "Joined back, they give the corrected sheet exactly: {dump.database.main.size.with_noun("row", "rows")}, in the same order."
    </p>
    <Unanswered/>
    <div class="stack load">
      <div class="segmented" role="group" aria-label="Database">
        for choice in Dialect.all {
          <button aria-pressed={choice == @dialect.value} on.click={@dialect.set(choice)}>
            {choice.label}
          </button>
        }
      </div>
      <code>{@dialect.value.load_command}</code>
    </div>
    if @dialect.value == :postgres and not @long_keys.is_empty() {
      <p class="alert warning" role="alert">
        "A key in {@long_keys.join(" and ")} may be too long for Postgres. Go back, and choose a shorter one."
      </p>
    }
    <div>
      <button
        class="link"
        on.click={download(
          "corrected.csv",
          "text/csv",
          state.corrected.only(state.kept_columns).to_csv(),
        )}
      >
        "Download the corrected sheet as CSV"
      </button>
    </div>
    view preview() {
      <Diagram/>
      <Outputs dump={dump} script={@script}/>
    }
    view next() {
      <div class="row">
        <button on.click={copy_script(@script)}><Icon name={icons.clipboard}/>"Copy SQL"</button>
        <button class="primary" on.click={download("tables.sql", "application/sql", @script)}>
          <Icon name={icons.download}/>
          "Download"
        </button>
      </div>
    }
  </Workbench>
}

view LoadOrder(dump: Dump) {
  tables = dump.schema.tables

  <ol class="card order">
    for at, table in tables key table.color {
      <li class="tint-{tint(table.color)}">
        <div>
          <code class="column">{table.name}</code>
          if not table.links.is_empty() {
            <small class="muted">
              "after {table.links.map(link => copy tables[link].name).join(", ")}"
            </small>
          }
        </div>
        <span class="number">{dump.contents[at].size.with_noun("row", "rows")}</span>
      </li>
    }
  </ol>
}

fn download(name: Str, content_type: Str, text: Str) {
  Files.download(Files.from_bytes(name, content_type, text))
}

action copy_script(script: Text) {
  skip if running

  if await Clipboard.write(script) {
    toasts.show("Copied the SQL.", kind: :success)
  } else {
    toasts.show("This browser wouldn't copy it. Download it instead.", kind: :error)
  }
}
