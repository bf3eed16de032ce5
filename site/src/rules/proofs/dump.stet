part of dump

spec fn lists(rows: [Row], lookup: Lookup) -> Bool {
  entries = lookup.entry_list()
  rows.size == entries.size and every at, entry in entries { rows[at] == entry.key + entry.value }
}

proof fn lookup_is_table(lookup: Lookup, rows: [Row], group: Group, table: Table, sheet: [Row]) {
  require lists(rows, lookup) and invents_nothing(lookup, group, sheet)
  require every row in sheet { finds(lookup, group, row) }
  require table.key == group.key and table.columns == group.key + group.members
  claim are_lookup_rows(rows, table, sheet)

  entries = lookup.entry_list()
  prove every row in sheet {
    cells_in(row, table.columns) == cells_in(row, group.key) + cells_in(row, group.members)
  }

  prove every at, entry in entries { key_of(rows[at], table) == entry.key }
}

proof fn spelling_is_kept(rows: [Row], table: Table, schema: Schema, typed: TypedSheet) {
  require schema.kinds == typed.kinds
    and every column in table.columns { column < typed.kinds.size }
  require every found in rows {
    any row in typed.sheet.rows { found == cells_in(row, table.columns) }
  }

  claim are_spelled(rows, table, schema)
}

// A joined row agrees with the sheet's in every column that's still there when this group leaves.
// The last group's key is in the main table, and each earlier one's has been joined by then.
proof fn agrees_from(dump: Dump, at: Int, row: Row, first: Int) {
  spec plan = dump.schema.plan

  require 0 <= at < dump.database.source.size and row.size == plan.width
  require is_joined(row, at, dump.schema.tables, dump.contents)
  require 0 <= first <= plan.groups.size
  decreases plan.groups.size - first

  claim every column in 0..plan.width {
    if not plan.left_out.has(column)
        and every earlier in 0..first { not plan.groups[earlier].members.has(column) } {
      row[column] == dump.database.source[at][column]
    }
  }

  original = dump.database.source[at]
  table = dump.schema.tables[first]
  if first == plan.groups.size {
    same_cells(row, original, table.columns)
  } else {
    agrees_from(dump, at, row, first + 1)
    prove table.key == plan.groups[first].key
    prove every column in table.key {
      column < plan.width and not plan.groups[first].members.has(column)
    }

    prove every column in table.key {
      every earlier in 0..first + 1 { not plan.groups[earlier].members.has(column) }
    }

    prove every column in table.key { row[column] == original[column] }
    prove cells_in(row, table.key) == cells_in(original, table.key)
    key_decides(row, original, plan.groups[first], table, dump.contents[first])
    same_cells(row, original, table.columns)
  }
}

proof fn same_cells(one: Row, other: Row, columns: [Size]) {
  require one.size == other.size and cells_in(one, columns) == cells_in(other, columns)
  claim every column in columns {
    if column < one.size { one[column] == other[column] }
  }
}

proof fn key_decides(one: Row, other: Row, group: Group, table: Table, rows: [Row]) {
  require table.key == group.key and table.columns == group.key + group.members
  require one.size == other.size and rows.all_distinct(found => key_of(found, table))
  require is_left_joined(one, table, rows) and is_left_joined(other, table, rows)
  require cells_in(one, table.key) == cells_in(other, table.key)
  claim cells_in(one, table.columns) == cells_in(other, table.columns)
}

// No table has a column that's left out, so a row joins whatever it has there.
proof fn joins_if_agreeing(dump: Dump, at: Int, row: Row) {
  require 0 <= at < dump.database.source.size and row.size == dump.schema.plan.width

  spec original = dump.database.source[at]

  require every column, cell in original {
    dump.schema.plan.left_out.has(column) or row[column] == cell
  }

  claim is_joined(row, at, dump.schema.tables, dump.contents)

  prove every table in dump.schema.tables {
    every column in table.columns { cells_in(row, [column]) == cells_in(original, [column]) }
  }

  prove every table in dump.schema.tables {
    cells_in(row, table.columns) == cells_in(original, table.columns)
      and cells_in(row, table.key) == cells_in(original, table.key)
  }
}
