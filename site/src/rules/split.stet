// Splits a sheet into tables, and joins them again.
import ./contradictions { contradicting_rows, contradicts, first_members, has_gap, is_missing }
import ./plan { Group, Plan, is_within, staying }
import ./sheet { Row, Sheet, cells_in, pick }

// A new table's rows, which give the members for each key. As a Map, it can't have a key twice.
pub type Lookup = Map<Row, Row>

pub data Contradicted { group: Size }

// A sheet after its split. `main` has a row for each of the sheet's, and `lookups` has a table for
// each of the plan's groups. Only proofs can see `source`, so a join has just the tables to go on.
pub type Database {
  pub readonly plan: Plan,
  pub readonly main_columns: List<Size>,
  pub readonly main: List<Row>,
  pub readonly lookups: List<Lookup>,
  pub readonly source: ProofOnly<List<Row>>,
}
  claim @main.size == @source.size and @lookups.size == @plan.groups.size
  claim @main_columns == staying(@plan)
  claim every at, row in @source {
    row.size == @plan.width and @main[at] == cells_in(row, @main_columns)
  }
  claim every at, group in @plan.groups {
    every row in @source { finds(@lookups[at], group, row) }
  }
  claim every at, group in @plan.groups { invents_nothing(@lookups[at], group, @source) }

// Looking up a row's key gives the row's members. A missing key finds nothing, and has none.
pub spec fn finds(lookup: Lookup, group: Group, row: Row) -> Bool {
  (key, members) = (cells_in(row, group.key), cells_in(row, group.members))
  if has_gap(key) {
    (every other, _ in lookup { other != key }) and every cell in members { cell == "" }
  } else {
    any other, found in lookup { other == key and found == members }
  }
}

// Each of a table's rows has a whole key, and says just what some row of the sheet does.
pub spec fn invents_nothing(lookup: Lookup, group: Group, rows: [Row]) -> Bool {
  every key, members in lookup {
    not has_gap(key) and any row in rows {
      cells_in(row, group.key) == key and cells_in(row, group.members) == members
    }
  }
}

pub fn split(sheet: Sheet, plan: Plan) -> Database fails Contradicted {
  require plan.width == sheet.headers.size

  // The brief's rule: a split can't be applied while any row contradicts it. Nothing else stops
  // one.
  claim succeeds == every group in plan.groups {
    every row in sheet.rows { not contradicts(row, group, sheet.rows) }
  }

  claim if succeeds { result.source == sheet.rows and result.plan == plan }

  var lookups = List<Lookup>()
  for at, group in plan.groups {
    if not contradicting_rows(sheet, group).is_empty() { fail Contradicted { group: at } }
    lookups.push(extract(sheet, group))
  }

  main_columns = plan.main_columns()
  main = sheet.rows.map(row => pick(row, main_columns))
  Database { plan, main_columns, main, lookups, source: proof_only(sheet.rows) }
}

fn extract(sheet: Sheet, group: Group) -> Lookup {
  proved require is_within(group, sheet.headers.size)
  proved require every row in sheet.rows { not contradicts(row, group, sheet.rows) }
  claim every row in sheet.rows { finds(result, group, row) }
  claim invents_nothing(result, group, sheet.rows)

  var lookup = first_members(sheet, group)
  lookup.retain((key, _) => not is_missing(key))
  lookup
}

// Left joins the main table to all the others.
pub fn Database.join(self) -> List<Row> {
  // The brief's rule: joining the tables reproduces the sheet exactly, row for row, without what's
  // left out.
  claim result.size == @source.size
  claim every at, row in @source { result[at] == cells_in(row, @plan.columns()) }

  columns = @plan.columns()
  List.filled_by(@main.size, at => pick(@join_row(at), columns))
}

fn Database.join_row(self, at: Int) -> Row {
  require 0 <= at < @main.size
  claim result.size == @plan.width
  claim every column, cell in @source[at] { @plan.left_out.has(column) or result[column] == cell }

  spec original = @source[at]
  var row = List.filled(@plan.width, Text(""))
  place(edit row, @main_columns, @main[at], proof_only(original))

  // The last table to leave is joined first, since it may hold an earlier one's key.
  for done, group in reverse @plan.groups {
    invariant row.size == original.size
    invariant every column in 0..row.size {
      if @plan.left_out.has(column)
          or any earlier in 0..done { @plan.groups[earlier].members.has(column) } {
        row[column] == ""
      } else {
        row[column] == original[column]
      }
    }

    prove finds(@lookups[done], group, original)
    prove cells_in(row, group.key) == cells_in(original, group.key)
    if @lookups[done].get(pick(row, group.key)) is some(members) {
      place(edit row, group.members, members, proof_only(original))
    }
  }

  row
}

fn place(edit row: Row, columns: [Size], cells: [Text], original: ProofOnly<Row>) {
  proved require original.size == row.size and cells == cells_in(original, columns)
  claim row.size == old row.size
  claim every column in 0..row.size {
    row[column] == if columns.has(column) { original[column] } else { (old row)[column] }
  }

  for at, column in columns { row[column] = cells[at] }
}
