// Loads the scripts of drawn sheets and plans into a real SQLite. Then it asks SQLite for each
// table's columns, keys, links and rows, and for their join.
import csv
import exec
import ../site/src/rules/kinds { Kind }
import ../site/src/rules/schema { Schema }
import ../site/src/rules/sql
import ./drawn { Case, ForeignKey, Loaded, nullable }

const case_count = 600
const cases_leaving_out = 200

// No drawn cell has either of these.
const null_mark = "<null>"
const next_mark = "<next>"

type Answer = List<List<Text?>>

// Runs the script and then the queries, and returns each query's rows.
fn ask(script: Str, queries: [Text]) -> List<Answer> {
  marked = queries.map(query => "SELECT '{next_mark}';\n{query}\n")
  input = "{script}.nullvalue {null_mark}\n{marked.join("")}"
  start = exec.Start { input_permit: exec.any_input() }
  printed = exec.output("sqlite3 -bail -csv", start, timeout: 60s, input: input.bytes)
  var answers = List<Answer>()
  for row in csv.rows(printed, ',') {
    if row == [next_mark] {
      answers.push([])
    } else {
      cells: List<Text?> = row.map(cell => if cell == null_mark { none } else { some(Text(cell)) })
      answers[answers.size - 1].push(cells)
    }
  }

  answers
}

fn queries_about(table: Str) -> List<Text> {
  [
    "SELECT name FROM pragma_table_info('{table}');",
    "SELECT name FROM pragma_table_info('{table}') WHERE pk ORDER BY pk;",
    "SELECT name FROM pragma_table_info('{table}') WHERE pk OR \"notnull\";",
    "SELECT group_concat(\"from\"), \"table\", group_concat(\"to\")"
      + " FROM pragma_foreign_key_list('{table}') GROUP BY id ORDER BY id DESC;",
    "SELECT * FROM \"{table}\";",
  ]
}

fn described(name: Str, answers: [Answer]) -> Loaded {
  foreign_keys = answers[3].map(row => ForeignKey {
    columns: listed(row[0]),
    target: row[1] else "",
    target_columns: listed(row[2]),
  })

  Loaded {
    name,
    columns: names_in(answers[0]),
    primary_key: names_in(answers[1]),
    not_null: names_in(answers[2]),
    foreign_keys,
    rows: answers[4],
  }
}

fn names_in(answer: Answer) -> List<Text> { answer.map(row => Text(row[0] else "")) }

fn listed(names: Text?) -> List<Text> { (names else "").split(',').list().map(name => Text(name)) }

// SQLite keeps true as 1 and a decimal as a float, which tells any two of 15 digits apart.
fn comparable(rows: Answer, columns: [Text], design: Schema, kinds: [Kind]) -> Answer {
  rows.map(row => List.filled_by(row.size, at => {
    cell = try row[at]
    column = design.column_names.find(columns[at]) else return cell
    match kinds[column] {
      :boolean => cell.replace("true", "1").replace("false", "0")
      :decimal | :decimal_comma => "{cell.to_float() else panic("{cell} isn't a number")}"
      else => cell
    }
  }))
}

// Only the main table's rows have an order, and they're numbered.
fn in_order(table: Loaded, design: Schema, kinds: [Kind]) -> Loaded {
  rows = comparable(table.rows, table.columns, design, kinds)
  Loaded { ..table, rows: rows.sorted_by(row => row.map(cell => cell else "")) }
}

// Returns what's wrong with the loaded tables, if anything is.
fn fault(case: Case, design: Schema, script: Str) -> Text? {
  expected = case.expected(design)
  first: List<Text> = [
    "SELECT name FROM sqlite_master WHERE type = 'table';",
    sql.join_query(design),
  ]
  answers = ask(script, first + expected.flat_map(table => queries_about(table.name)))
  if names_in(answers[0]) != expected.map(table => copy table.name) {
    return "it made other tables"
  }

  kept = case.kept_columns()
  sheet = case.rows.map(row => kept.map(column => nullable(row[column])))
  joined = comparable(answers[1], design.names_of(kept), design, case.kinds)
  corrected = comparable(sheet, design.names_of(kept), design, case.kinds)
  if joined != corrected { return "the join isn't the corrected sheet" }

  for at, table in expected {
    loaded = described(table.name, answers[2 + 5 * at..][..5])
    if in_order(loaded, design, case.kinds) != in_order(table, design, case.kinds) {
      return "{table.name} has other columns, keys, links or rows"
    }
  }

  none
}

fn main() {
  var wide_links = 0, inner_links = 0
  for seed in 0..case_count + cases_leaving_out {
    case = drawn.draw(seed, leaves_out: seed >= case_count)
    (design, script) = case.written(:sqlite)
    if fault(case, design, script) is some(what) {
      Console.print("{case.text}\n{script}\nWith seed {seed}, {what}.")
      panic("a script didn't load as it should")
    }

    tables = case.expected(design)
    if tables.any(table => table.foreign_keys.any(key => key.columns.size > 1)) { wide_links += 1 }
    if tables[..tables.size - 1].any(table => not table.foreign_keys.is_empty()) {
      inner_links += 1
    }
  }

  // A change to the drawing mustn't leave these untried.
  if min(wide_links, inner_links) < (case_count + cases_leaving_out) / 5 {
    panic("{wide_links} cases link by several columns, and {inner_links} from a new table")
  }
}
