// Loads each script into a real SQLite, with its foreign keys on, and checks that the join query
// gives back the corrected sheet.
import csv
import exec
import random
import ../site/src/rules/corrections { Fix }
import ../site/src/rules/discovery
import ../site/src/rules/dump { Dump }
import ../site/src/rules/exceptions
import ../site/src/rules/kinds { Kind, type_column }
import ../site/src/rules/plan { Plan }
import ../site/src/rules/reading
import ../site/src/rules/sheet { Sheet }
import ../site/src/rules/sql
import ../site/src/samples/samples { Sample }
import ./staging { corrected, staged }

// It has reserved and repeated names, quotes, line breaks, keys that differ only in their case or
// their zeros, repeated rows, a row with no key, and the largest numbers that are allowed.
const awkward = `
  Order,Select,select,id,Größe,When
  007,"it's ""x""",yes,999999999999999999,9999999999999.99,2026-01-02 03:04
  7,'); DROP TABLE main; --,no,-1,-0.10,
  007,"it's ""x""",yes,999999999999999999,9999999999999.99,2026-01-02 03:04
  a,"two
  .quit
  lines;",,0,1,2026-01-02T03:04:05
  A,back\slash,no,,"1,000",2026-12-31 23:59
  ,,,5,0.5,2026-12-31 23:59
  `

fn large_sheet() -> Text {
  var rng = random.new(1), text = "Customer,Street,Zip,City,SKU,Price,Qty"
  for row in 0..50_000 {
    (customer, product) = (rng.below(4000), rng.below(300))
    street = if row % 500 == 0 { "typo" } else { "{customer} Mill Rd" }
    zip = customer % 200
    text.add(
      "\nc{customer},{street},{zip.zero_pad(5)},t{zip},p{product},{product}.50,{rng.below(9)}"
    )
  }

  text
}

fn accept_suggestions(sheet: Sheet, kinds: [Kind]) -> Plan {
  var plan = Plan(sheet.width())
  for suggestion in discovery.suggest(sheet, plan.columns(), sheet.headers, kinds) {
    plan = suggestion.added_to(plan) else panic("a suggestion was refused")
  }

  plan
}

// Follows the majority, empties what has no key, and keeps the first version of the rest.
fn settle(pasted: Sheet, chosen: [Kind?], plan: Plan) -> List<Fix> {
  var fixes = exceptions.follow_majority(staged(pasted, chosen: chosen), plan)
  loop {
    stages = staged(pasted, fixes: fixes, chosen: chosen)
    it = copy exceptions.find_all(stages, plan).first() else return fixes
    fixes.append(
      if it.is_keyless() {
        exceptions.fill(it.rows(), it.columns, it.columns.map(_ => Text("")))
      } else {
        it.keep(it.versions[0], stages.written)
      }
    )
  }
}

// SQLite prints true as 1, and a decimal without its last zeros.
fn is_same(printed: Str, cell: Str, kind: Kind) -> Bool {
  if cell.is_empty() { return printed.is_empty() }
  match kind {
    :boolean => printed == if cell == "true" { "1" } else { "0" }
    :decimal => printed == cell.without_trailing_zeros()
    else => printed == cell
  }
}

fn check(text: Str, table_count: Int, own_plan: Plan? = none) {
  pasted = reading.read(text).sheet

  // She chooses each column's likeliest kind, so that none is left as text for a doubt's sake.
  chosen = pasted.all_columns().map(at => some(type_column(pasted.column(at), none).kind))
  typed = corrected(pasted, chosen: chosen)
  plan = own_plan else accept_suggestions(typed.sheet, typed.kinds)
  settled = corrected(pasted, fixes: settle(pasted, chosen, plan), chosen: chosen)
  if settled.kinds != typed.kinds { panic("settling it changed a column's kind") }
  finished = Dump.of(settled, plan, "main", pasted.headers)
  design = finished.schema
  if design.tables.size != table_count { panic("it made {design.tables.size} tables") }

  input = sql.script(finished, :sqlite) + sql.join_query(design)
  start = exec.Start { input_permit: exec.any_input() }
  joined = csv.rows(exec.output("sqlite3 -bail -csv", start, timeout: 60s, input: input.bytes), ',')
  if joined.size != pasted.rows.size { panic("the join has {joined.size} rows") }
  for at, row in settled.sheet.rows {
    for column, cell in row {
      printed = joined[at][column]
      if not is_same(printed, cell, typed.kinds[column]) { panic("{cell} came back as {printed}") }
    }
  }
}

fn main() {
  for sample in Sample.all { check(sample.text, 5) }
  check(awkward, 2, own_plan: Plan(6).with_group("Group", [0], [1, 2]))
  check(large_sheet(), 4)
}
