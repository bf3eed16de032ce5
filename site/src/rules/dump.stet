// All that a script is written from: the schema, and the rows of each of its tables.
import ./contradictions { contradicts, has_gap }
import ./corrections { TypedSheet }
import ./kinds { is_spelled }
import ./plan { Group, Plan }
import ./schema { Schema, Table }
import ./sheet { Row, cells_in }
import ./split { Contradicted, Database, Lookup, finds, invents_nothing }

part proofs/dump

// `contents` has the rows of each of the schema's tables, with a cell for each of its columns.
pub type Dump {
  pub readonly schema: Schema,
  pub readonly database: Database,
  pub readonly contents: List<List<Row>>,
}
  claim @schema.plan == @database.plan and @contents.size == @schema.tables.size
  claim are_main_rows(
    @contents[@contents.size - 1],
    @schema.tables[@contents.size - 1],
    @database.source,
  )
  claim every at in 0..@contents.size - 1 {
    are_lookup_rows(@contents[at], @schema.tables[at], @database.source)
  }
  claim every at, table in @schema.tables { are_spelled(@contents[at], table, @schema) }

// The main table has its columns of each of the sheet's rows, in order.
pub spec fn are_main_rows(rows: [Row], table: Table, sheet: [Row]) -> Bool {
  rows.size == sheet.size and every at, row in sheet { rows[at] == cells_in(row, table.columns) }
}

// Any other table has its columns of some of the sheet's rows, with no key twice and no gap in one.
// Each of the sheet's whole keys is there, and each of its rows finds its own values.
pub spec fn are_lookup_rows(rows: [Row], table: Table, sheet: [Row]) -> Bool {
  (every found in rows {
    not has_gap(key_of(found, table)) and any row in sheet { found == cells_in(row, table.columns) }
  })
    and rows.all_distinct(found => key_of(found, table))
    and every row in sheet {
      is_left_joined(row, table, rows)
        and (has_gap(cells_in(row, table.key))
          or any found in rows { key_of(found, table) == cells_in(row, table.key) })
    }
}

pub spec fn are_spelled(rows: [Row], table: Table, schema: Schema) -> Bool {
  every row in rows {
    row.size == table.columns.size and every at, column in table.columns {
      column < schema.kinds.size and is_spelled(row[at], schema.kinds[column])
    }
  }
}

// One of a table's own rows begins with its key.
pub spec fn key_of(found: Row, table: Table) -> [Text] { found.first_items(table.key.size) }

// A row as wide as the sheet has what a LEFT JOIN to this table gives it: the values that go with
// its key if the table has that key, and otherwise none. A key with a gap, like a NULL, matches
// nothing.
pub spec fn is_left_joined(row: Row, table: Table, rows: [Row]) -> Bool {
  key = cells_in(row, table.key)
  if not has_gap(key) and any found in rows { key_of(found, table) == key } {
    any found in rows { found == cells_in(row, table.columns) }
  } else {
    every column in table.columns { table.key.has(column) or cells_in(row, [column])[0] == "" }
  }
}

pub fn Dump.of(typed: TypedSheet, plan: Plan, main_name: Str, headers: [Text]) -> Dump
    fails Contradicted {
  require plan.width == typed.sheet.headers.size and headers.size == plan.width

  // There's nothing to write a script from while any row contradicts the plan.
  claim succeeds == every group in plan.groups {
    every row in typed.sheet.rows { not contradicts(row, group, typed.sheet.rows) }
  }

  claim if succeeds {
    result.database.source == typed.sheet.rows
      and result.schema.plan == plan
      and result.schema.kinds == typed.kinds
  }

  database = split.split(typed.sheet, plan)
  schema = Schema.of(plan, main_name, headers, typed.kinds)
  var contents = List<List<Row>>()
  for done, lookup in database.lookups {
    invariant contents.size == done
    invariant every at, rows in contents {
      are_lookup_rows(rows, schema.tables[at], typed.sheet.rows)
        and are_spelled(rows, schema.tables[at], schema)
    }

    rows = rows_of(lookup)
    proof lookup_is_table(lookup, rows, plan.groups[done], schema.tables[done], typed.sheet.rows)
    proof spelling_is_kept(rows, schema.tables[done], schema, typed)
    contents.push(rows)
  }

  proof spelling_is_kept(database.main, schema.tables[contents.size], schema, typed)
  contents.push(database.main)
  Dump { schema, database, contents }
}

// A table's rows, with each key before its members.
fn rows_of(lookup: Lookup) -> List<Row> {
  claim lists(result, lookup)

  lookup.map((key, members) => key + members)
}

// A row as wide as the sheet is one that a database would give, if it left joined every table to
// the main table's row at this position. This only looks at what the script is written from.
pub spec fn is_joined(row: Row, at: Int, tables: [Table], contents: [List<Row>]) -> Bool {
  require contents.size == tables.size > 0 and 0 <= at < contents[tables.size - 1].size

  main = tables.size - 1
  cells_in(row, tables[main].columns) == contents[main][at]
    and every other in 0..main { is_left_joined(row, tables[other], contents[other]) }
}

// Joining the script's tables gives each of the corrected sheet's rows, and no other. It tells
// nothing about a column that's left out, which could have any value.
pub proof fn joins_back(dump: Dump, at: Int, row: Row) {
  require 0 <= at < dump.database.source.size and row.size == dump.schema.plan.width
  claim is_joined(row, at, dump.schema.tables, dump.contents)
    == every column, cell in dump.database.source[at] {
      dump.schema.plan.left_out.has(column) or row[column] == cell
    }

  if is_joined(row, at, dump.schema.tables, dump.contents) {
    agrees_from(dump, at, row, 0)
  } else if every column, cell in dump.database.source[at] {
    dump.schema.plan.left_out.has(column) or row[column] == cell
  } {
    joins_if_agreeing(dump, at, row)
  }
}

// No foreign key is broken: if a row has the whole key of a table that it links to, that table has
// a row with that key.
pub proof fn links_hold(dump: Dump, at: Int, link: Size, found: Row, key: Row) {
  require 0 <= at < dump.contents.size and dump.contents[at].has(found)

  spec table = dump.schema.tables[at]

  require table.links.has(link)

  spec target = dump.schema.tables[link]

  require key.size == target.key.size and not has_gap(key)
  require every part, column in target.key {
    any place, other in table.columns { other == column and found[place] == key[part] }
  }

  claim any linked in dump.contents[link] { key_of(linked, target) == key }

  // It came from a row of the sheet, and that row's key is in the target.
  prove every row in dump.database.source {
    if found == cells_in(row, table.columns) { cells_in(row, target.key) == key }
  }
}
