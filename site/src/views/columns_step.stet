// The second step, where each column's name and kind are checked, or it's left out.
import icons { Icon }
import ../rules/corrections
import ../rules/doubts { Question }
import ../rules/exceptions { fill }
import ../rules/kinds { Kind }
import ../rules/remarks { Remark }
import ../state
import ./sheet_grid { SheetGrid }
import ./workbench { NextButton, Workbench }

pub view ColumnsStep() {
  <Workbench
    title="Check the columns"
    lead="A column only gets a type that all its cells fit. Empty cells become NULL."
  >
    <ReadingNotes/>
    <ul class="card">
      for column in state.written.all_columns() {
        <li tabindex="-1">
          if state.kept_columns.has(column) {
            <KeptColumn column={column}/>
          } else {
            <LeftOutColumn column={column}/>
          }
        </li>
      }
    </ul>
    view preview() { <SheetGrid/> }
    view next() { <NextButton step={:tables} label="Find the tables"/> }
  </Workbench>
}

view ReadingNotes() {
  live untrimmed = corrections.count_untrimmed(state.pasted.sheet, state.kept_columns)

  if state.pasted.run_on_line is some(line) {
    <p class="alert warning" role="alert">
      "A quotation mark on line {line} may have run several rows into one. If it has, save the sheet as CSV and open that."
    </p>
  }
  if state.pasted.blank_rows > 0 {
    <p class="alert">"Left out {state.pasted.blank_rows.with_noun("empty row", "empty rows")}."</p>
  }
  if state.pasted.short_rows > 0 {
    <p class="alert warning">
      "Filled out {state.pasted.short_rows.with_noun("short row", "short rows")} with empty cells."
    </p>
  }
  if @untrimmed > 0 {
    <label>
      <input type="checkbox" checked={state.trims} on.change={state.set_trims(checked)}/>
      "Trim the spaces round {@untrimmed.with_noun("cell", "cells")}"
    </label>
  }
}

view KeptColumn(column: Size) {
  live header = state.pasted.sheet.headers[column]
  live kind = state.kinds[column]
  live written = state.written.column(column)
  live choices = remarks.choices(@written)
  live remark = remarks.remark_on(
    @written,
    state.corrected.column(column),
    @kind,
    state.chosen_kinds[column],
    state.column_doubts[column],
  )

  <input
    class="identifier"
    aria-label="Name of {@header}"
    spellcheck="false"
    value={state.column_names[column]}
    on.change={state.rename_column(column, value)}
  />
  <select aria-label="Type of {@header}" value={@kind} on.change={state.choose_kind(column, value)}>
    for choice in @choices { <option value={choice.name}>{choice.label}</option> }
  </select>
  <RemarkLine column={column} remark={@remark} written={@written}/>
  <button
    class="ghost small"
    aria-label="Leave out {@header}"
    disabled={state.kept_columns.size == 1}
    on.click={state.leave_out(column)}
  >
    "Leave out"
  </button>
}

view LeftOutColumn(column: Size) {
  <p class="left-out muted">
    <s class="identifier">{state.column_names[column]}</s>
    <span class="badge">"Left out"</span>
  </p>
  <button
    class="small"
    aria-label="Bring back {state.pasted.sheet.headers[column]}"
    on.click={state.replan(state.plan.with_column(column))}
  >
    "Bring back"
  </button>
}

view RemarkLine(column: Size, remark: Remark, written: [Text]) {
  <p class="remark" class.asks={remark is :ambiguous_dates(_) | :question(_) | :misfits(_, _)}>
    match remark {
      :plain(example) => <span>"Such as " <code>{example.first_chars(40)}</code></span>
      :empty => <span>"Every cell is empty."</span>
      :codes(example) => {
        <Icon name={icons.lock}/>
        <span>"Stays text, so " <code>{example}</code> " keeps its leading zero."</span>
      }
      :respelled(count, before, after) => <span>
        "{count.with_noun("cell", "cells")} respelled: "
        <code>{before}</code>
        " → "
        <code>{after}</code>
      </span>
      :ambiguous_dates(example) => {
        <span>"Is " <code>{example}</code> " day first or month first?"</span>
        <button class="small" on.click={state.choose_kind(column, :date_day_first)}>
          "Day first"
        </button>
        <button class="small" on.click={state.choose_kind(column, :date_month_first)}>
          "Month first"
        </button>
      }
      :question(question) => {
        example = question.doubt.example
        match question.doubt.issue {
          :decimal_or_code => <span>"Is " <code>{example}</code> " a decimal or a code?"</span>
          :date_or_code => <span>"Is " <code>{example}</code> " a date or a code?"</span>
          :decimals_or_thousands => <span>
            "What does the point in " <code>{example}</code> " mark?"
          </span>
        }
        for answer in question.answers {
          <button class="small" on.click={state.choose_kind(column, answer)}>
            {wording(answer, question)}
          </button>
        }
      }
      :misfits(kind, rows) => {
        <span>
          "These are {kind.noun}, but for "
          <code>{written[rows[0]].first_chars(40)}</code>
          " in row {rows[0] + 1}"
          if rows.size > 1 { " and {rows.size - 1} more" }
          "."
        </span>
        if remarks.may_empty(rows.map(row => copy written[row])) {
          <button class="small" on.click={state.fix(fill(rows, [column], [""]))}>
            "Empty {rows.size.with_noun("cell", "cells")}"
          </button>
        }
      }
    }
  </p>
}

fn wording(answer: Kind, question: Question) -> Str {
  match answer {
    :decimal_comma if question.doubt.issue == :decimals_or_thousands => "Thousands"
    :decimal | :decimal_comma => "Decimals"
    :date_day_first if question.answers.has(:date_month_first) => "Day first"
    :date_month_first if question.answers.has(:date_day_first) => "Month first"
    :date | :date_day_first | :date_month_first => "Dates"
    else => answer.label
  }
}
