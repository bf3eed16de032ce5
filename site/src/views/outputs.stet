// The script, the query that undoes the split, and the rows of each finished table.
import extra/code_view
import extra/data_table
import widgets/tabs
import ../rules/sheet { Row }
import ../rules/dump { Dump }
import ../rules/sql
import ../state
import ./cells

// Coloring a long script would stall the page. Copying and downloading give all of it.
const lines_shown = 1000

type Output = script | rows(table: Int) | joined | join_query

pub view Outputs(dump: Dump, script: Str) {
  var chosen = Output.script

  live tables = dump.schema.tables
  live outputs = [Output.script]
    + List.filled_by(@tables.size, at => Output.rows(at))
    + [Output.joined, Output.join_query]
  live shown = if @outputs.has(@chosen) { @chosen } else { Output.script }

  <section class="outputs">
    <tabs.Tabs
      id="outputs"
      aria-label="Results"
      items={@outputs}
      selected={@shown}
      on.select={@chosen = value}
    >
      view label(output) {
        match output {
          :script => "Script"
          :rows(at) => if @tables.get(at) is some(table) {
            <code class="tint-{cells.tint(table.color)}">{table.name}</code>
          }
          :joined => "Joined back"
          :join_query => "Join query"
        }
      }
    </tabs.Tabs>
    <tabs.Panel id="outputs">
      match @shown {
        :script => <Script text={script}/>
        :rows(at) => <Rows
          key={at}
          label={@tables[at].name}
          id_name={if @tables[at].is_main() { dump.schema.id_name } else { "" }}
          columns={@tables[at].columns}
          rows={dump.contents[at]}
        />
        :joined => <Rows
          label="The joined tables"
          id_name="Row"
          columns={dump.schema.plan.columns()}
          rows={dump.database.join()}
        />
        :join_query => <div class="code">
          <code_view.Code
            text={sql.join_query(dump.schema)}
            language="sql"
            title="Gives back the corrected sheet"
          />
        </div>
      }
    </tabs.Panel>
  </section>
}

view Script(text: Str) {
  lines = text.lines()

  <div class="code lines">
    <code_view.Lines
      text={lines.first_items(lines_shown).map(line => Text(line)).join("\n")}
      language="sql"
      title="Script"
    />
    if lines.size > lines_shown {
      <p class="muted">
        "Copy or download it for the other {(lines.size - lines_shown).with_noun("line", "lines")}."
      </p>
    }
  </div>
}

// The rows are numbered under `id_name`, unless that's empty.
view Rows(label: Str, id_name: Str, columns: [Size], rows: [Row]) {
  live numbered = List.filled_by(rows.size, at => cells.numbered(at, rows[at]))
  live headings = (
    [cells.number_column(id_name)] + cells.columns_for(state.design, columns, rows)
  ).filter(column => not column.label.is_empty())
  live table = data_table.table(@numbered, row => "{row.number}", @headings, is_paged: false)

  <data_table.Table table={@table} label={label} cards={false} class="cells">
    view header(_, column) { <cells.Heading column={column}/> }
    view cell(record, field) {
      if cells.position(field) is some(at) {
        cell = rows.get(record.number - 1)?.get(at) else ""
        <span class="value" class.muted={cell.is_empty()}>
          if cell.is_empty() { <i>"NULL"</i> } else { {cell} }
        </span>
      } else {
        "{record.number}"
      }
    }
  </data_table.Table>
}
