// Draws sheets and plans at random, and works out what a database should hold once their script
// has loaded. The values are drawn first and then written down, so no answer here comes from the
// code that reads, respells, splits or links them.
import csv
import random { Rng }
import ../site/src/rules/corrections { Fix }
import ../site/src/rules/dump { Dump }
import ../site/src/rules/kinds { Kind }
import ../site/src/rules/plan { Plan }
import ../site/src/rules/reading
import ../site/src/rules/schema { Schema }
import ../site/src/rules/sheet { Row }
import ../site/src/rules/sql { Dialect }
import ./staging { corrected }

const awkward_names: List<Text> = [
  "id",
  "row id",
  "Order",
  "select",
  "Select",
  "true",
  "rowid",
  "xmin",
  "main",
  "pg_class",
  "sqlite_master",
  "main_pkey",
  "main_id_seq",
  "a\"b",
  "?",
  "Größe",
  "名前",
  "2nd",
  "a name that is a good deal longer than the sixty-three bytes that Postgres keeps",
]

const awkward_text: List<Text> = [
  "007", "7", "-007", "01.10", "1e5", "Ada", "ada", " Ada ", "NULL", "true", "O'Neil", "''",
  "'); DROP TABLE main; --", "say \"x\"", "back\\", "a;\n.quit\ngo\n/\n\nb", "/* c", "naïve 🍵",
]

// `rows` is the corrected sheet that `text` and `fixes` should come to, before any column is left
// out.
pub data Case {
  text: Text,
  fixes: List<Fix>,
  kinds: List<Kind>,
  plan: Plan,
  main_name: Text,
  rows: List<Row>,
}

// A value as someone might write it, and as a database would.
data Value { written: Text = "", plain: Text = "" }

pub fn draw(seed: Int, leaves_out: Bool = false) -> Case {
  var rng = random.new(seed)
  width = Size(rng.between(2, 9))
  kinds = List.filled_by(width, _ => Kind.all[rng.below(Kind.all.size)])
  var plan = draw_plan(edit rng, width)
  values = draw_rows(edit rng, kinds, plan)

  var writer = csv.Writer.for_programs('\t'), fixes = List<Fix>()
  writer.write_row(List.filled_by(width, _ => one_of(edit rng, awkward_names)))
  for row, cells in values {
    var pasted = cells.map(value => copy value.written)
    if rng.chance(0.2) {
      column = Size(rng.below(width))
      fixes.push(Fix { row, column, value: replace(edit pasted[column], "typo") })
    }

    writer.write_row(pasted)
  }

  main_name = one_of(edit rng, awkward_names)
  if leaves_out {
    for column in rng.sample(plan.columns(), Size(rng.between(1, min(width - 1, 3)))) {
      plan = plan.without_column(column) else panic("it isn't the last")
    }
  }

  Case { text: writer.take_text(), fixes, kinds, plan, main_name, rows: padded(values, kinds) }
}

fn one_of(edit rng: Rng, choices: [Text]) -> Text { choices[rng.below(choices.size)] }

fn draw_plan(edit rng: Rng, width: Size) -> Plan {
  var plan = Plan(width)
  columns = List.filled_by(width, at => Size(at))
  for _ in 0..rng.below(9) {
    key = rng.sample(columns, Size(rng.between(1, 3)))
    members = columns.filter(_ => rng.chance(0.5))
    existing = rng.choice(plan.groups)?.key else []
    next = match rng.below(6) {
      0 => plan.without_group(existing)
      1 => plan.with_members(existing, members)
      else => plan.with_group(one_of(edit rng, awkward_names), key, members)
    }

    if next is some(changed) { plan = changed }
  }

  plan
}

// Rows that contradict no group. Each column has few values, so that keys repeat.
fn draw_rows(edit rng: Rng, kinds: [Kind], plan: Plan) -> List<List<Value>> {
  pools = kinds.map(kind => {
    places = if rng.chance(0.5) { 2 } else { rng.below(15) }
    List.filled_by(4, _ => draw_value(edit rng, kind, places))
  })

  var rows = List<List<Value>>(), first_rows = Map<(Int, Row), List<Value>>()
  count = rng.between(1, 12)
  while rows.size < count {
    var row = pools.map(pool => if rng.chance(0.1) { Value {} } else { copy pool[rng.below(4)] })
    for at, group in reverse plan.groups {
      key = group.key.map(column => copy row[column].plain)
      first = copy first_rows.get_or_insert((at, key), row)
      for column in group.members {
        row[column] = if key.has("") { Value {} } else { first[column] }
      }
    }

    if row.any(value => not value.plain.is_empty()) { rows.push(row) }
  }

  rows
}

fn draw_value(edit rng: Rng, kind: Kind, places: Int) -> Value {
  (year, month, day) = (rng.between(1600, 2200), rng.between(1, 12), rng.between(1, 28))
  date = "{year}-{month.zero_pad(2)}-{day.zero_pad(2)}"
  clock = "{rng.below(24).zero_pad(2)}:{rng.below(60).zero_pad(2)}"
  second = rng.between(1, 59).zero_pad(2)
  (written, plain): (Text, Text) = match kind {
    :integer => draw_number(edit rng, if rng.chance(0.5) { 10 } else { 18 }, 0, ".", ",")
    :decimal => draw_number(edit rng, 15 - places, places, ".", ",")
    :decimal_comma => draw_number(edit rng, 15 - places, places, ",", ".")
    :boolean if rng.chance(0.5) => (one_of(edit rng, ["Yes", "y", "TRUE"]), "true")
    :boolean => (one_of(edit rng, ["no", "N", "False"]), "false")
    :date => (date, date)
    :date_day_first => ("{day}.{month.zero_pad(2)}.{year}", date)
    :date_month_first => ("{month}/{day}/{year}", date)
    :timestamp if rng.chance(0.5) => ("{date} {clock}", "{date} {clock}:00")
    :timestamp => ("{date}T{clock}:{second}", "{date} {clock}:{second}")
    :text => {
      text = one_of(edit rng, awkward_text)
      (text, text)
    }
  }

  Value { written, plain }
}

// Half of them are as long as is allowed, before the decimal mark or after it.
fn draw_number(edit rng: Rng, most: Int, places: Int, point: Str, separator: Str) -> (Text, Text) {
  size = if rng.chance(0.5) { most } else { rng.between(1, most) }
  whole = if size == 1 { rng.below(10) } else { rng.between(10.pow(size - 1), 10.pow(size) - 1) }
  fraction_size = if rng.chance(0.5) { places } else { rng.between(0, places) }
  fraction = rng.below(10.pow(fraction_size)).zero_pad(fraction_size)[..fraction_size]
  sign = if rng.chance(0.3) { "-" } else { "" }

  grouped = if rng.chance(0.5) { whole.with_commas().replace(",", separator) } else { "{whole}" }
  amount = if fraction.is_empty() { grouped } else { "{grouped}{point}{fraction}" }
  written = one_of(edit rng, ["{sign}{amount}", "{sign}€{amount}", "{sign}{amount} €"])
  plain = "{whole}.{fraction}0".without_trailing_zeros()
  (written, if plain == "0" { "0" } else { "{sign}{plain}" })
}

// Gives each decimal as many places as the longest that's written in its column.
fn padded(values: [List<Value>], kinds: [Kind]) -> List<Row> {
  var rows = values.map(row => row.map(value => copy value.plain))
  for column, kind in kinds {
    if kind is not :decimal | :decimal_comma { continue }
    point: Ascii = if kind == :decimal { '.' } else { ',' }
    places = values.map(row => places_in(row[column].written, point)).max() else 0
    for edit row in rows {
      if row[column].is_empty() or places == 0 { continue }
      (whole, fraction) = row[column].cut('.')
      row[column] = "{whole}.{(fraction else "").pad_end(places, '0')}"
    }
  }

  rows
}

fn places_in(written: Str, point: Ascii) -> Int {
  (written.cut(point).1 else "").bytes.count(c => c.is_digit())
}

// Takes a case through the steps that the page does, and returns the schema and the script.
pub fn Case.written(self, dialect: Dialect) -> (Schema, Text) {
  pasted = (reading.read(@text) catch problem { panic("{problem.message()}") }).sheet
  typed = corrected(pasted, fixes: @fixes, trims: false, chosen: @kinds.map(kind => some(kind)))
  finished = Dump.of(typed, @plan, @main_name, pasted.headers) catch _ {
    panic("no row contradicts the plan")
  }

  (finished.schema, sql.script(finished, dialect))
}

pub data ForeignKey { columns: List<Text>, target: Text, target_columns: List<Text> }

// A table as a database describes it. A NULL is none.
pub data Loaded {
  name: Text,
  columns: List<Text>,
  primary_key: List<Text>,
  not_null: List<Text>,
  foreign_keys: List<ForeignKey>,
  rows: List<List<Text?>>,
}

pub fn Case.kept_columns(self) -> List<Size> {
  List.filled_by(@plan.width, column => Size(column)).filter(at => not @plan.left_out.has(at))
}

// The tables that should be there, with their rows in the sheet's order. Only the names are taken
// from the schema.
pub fn Case.expected(self, design: Schema) -> List<Loaded> {
  var tables = List<Loaded>()
  for at in 0..=@plan.groups.size {
    group = @plan.groups.get(at)
    columns = if group is some(it) {
      it.key + it.members
    } else {
      @kept_columns().filter(column => not @plan.groups.any(it => it.members.has(column)))
    }

    key = group?.key else []
    var rows = List<List<Text?>>()
    for row in @rows {
      cells = columns.map(column => nullable(row[column]))
      if group is none {
        rows.push([some("{rows.size + 1}")] + cells)
      } else if key.all(column => not row[column].is_empty()) {
        rows.push_unique(cells)
      }
    }

    var foreign_keys = List<ForeignKey>()
    for target, earlier in @plan.groups[..at] {
      if not earlier.key.all(column => columns.has(column)) { continue }
      names = design.names_of(earlier.key)
      foreign_keys.push(ForeignKey {
        columns: names,
        target: design.tables[target].name,
        target_columns: names,
      })
    }

    id: List<Text> = if group is none { [design.id_name] } else { [] }
    names = id + design.names_of(columns)
    var not_null = List<Text>()
    for place, name in names {
      if rows.all(row => row[place] is not none) { not_null.push(name) }
    }

    tables.push(Loaded {
      name: design.tables[at].name,
      columns: names,
      primary_key: id + design.names_of(key),
      not_null,
      foreign_keys,
      rows,
    })
  }

  tables
}

pub fn nullable(cell: Str) -> Text? {
  if cell.is_empty() { none } else { Text(cell) }
}
