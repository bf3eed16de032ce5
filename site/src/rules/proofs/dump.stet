part of dump

spec fn lists(rows: [Row], lookup: Lookup) -> Bool {
  entries = lookup.entry_list()
  rows.size == entries.size and every at, entry in entries { rows[at] == entry.key + entry.value }
}

proof fn lookup_is_table(lookup: Lookup, rows: [Row], group: Group, table: Table, sheet: [Row]) {
  require lists(rows, lookup) and invents_nothing(lookup, group, sheet)
  require every row in sheet { finds(lookup, group, row) }
  require table.key == group.key and table.columns == group.key + group.members
  claim are_lookup_rows(rows, table, sheet)

  entries = lookup.entry_list()
  prove every row in sheet {
    cells_in(row, table.columns) == cells_in(row, group.key) + cells_in(row, group.members)
  }

  prove every at, entry in entries { key_of(rows[at], table) == entry.key }
  prove every found in rows {
    any row in sheet { found == cells_in(row, table.columns) }
  }

  prove rows.all_distinct(found => key_of(found, table))
  prove every row in sheet { is_left_joined(row, table, rows) }
}

proof fn spelling_is_kept(rows: [Row], table: Table, schema: Schema, typed: TypedSheet) {
  require schema.kinds == typed.kinds
    and every column in table.columns { column < typed.kinds.size }
  require every found in rows {
    any row in typed.sheet.rows { found == cells_in(row, table.columns) }
  }

  claim are_spelled(rows, table, schema)
}
