// The tables that a plan makes, with their names and their links.
import ./kinds { Kind }
import ./names
import ./plan { Plan }

// `columns` begins with `key`. The main table has no key among the sheet's columns, and gets a
// numbered one. `links` has the positions of the tables that it refers to.
pub data Table { name: Text, color: Size, key: List<Size>, columns: List<Size>, links: List<Size> }

pub fn Table.is_main(self) -> Bool { @key.is_empty() }

// The tables are in the order that they're loaded: one for each group, and then the main one.
pub type Schema {
  pub readonly tables: List<Table>,
  pub readonly column_names: List<Text>,
  pub readonly kinds: List<Kind>,
  pub readonly id_name: Text,
}
  claim links_point_back(@tables)

// A table only refers to tables that are loaded before it, and it has their keys' columns.
pub spec fn links_point_back(tables: [Table]) -> Bool {
  every at, table in tables {
    every link in table.links {
      link < at and every column in tables[link].key { table.columns.has(column) }
    }
  }
}

pub fn Schema.of(plan: Plan, main_name: Str, headers: [Text], kinds: [Kind]) -> Schema {
  var tables = List<Table>()
  for group in plan.groups {
    add_table(edit tables, group.name, group.color, group.key, group.columns())
  }

  add_table(edit tables, main_name, 0, [], plan.main_columns())

  column_names = names.made_distinct(headers.map(header => names.column_name(header)))
  id_name = names.unused(if column_names.has("id") { "row_id" } else { "id" }, column_names)
  Schema { tables, column_names, kinds, id_name }
}

fn add_table(edit tables: List<Table>, name: Str, color: Size, key: [Size], columns: [Size]) {
  proved require links_point_back(tables)
  claim links_point_back(tables)

  var links = List<Size>()
  for at, earlier in tables {
    if earlier.key.all(column => columns.has(column)) { links.push(at) }
  }

  taken = tables.map(table => copy table.name)
  tables.push(Table {
    name: names.unused(names.table_name(name), taken),
    color,
    key,
    columns,
    links,
  })
}

pub fn Schema.main(self) -> read Table { @tables[@tables.size - 1] }

// The table of one of a plan's groups, or the main one for none.
pub fn Schema.table_of(self, group: Size?) -> read Table { @tables[group else (@tables.size - 1)] }

// The table that has a column for its own sake, and not as its key.
pub fn Schema.owner(self, column: Size) -> read Table {
  @tables.first_where(table => table.columns.has(column) and not table.key.has(column))
    else panic("every column is in some table")
}

// The table that a column's values are shown with: the one it's the key of, or else its owner.
pub fn Schema.home(self, column: Size) -> read Table {
  @tables.first_where(table => table.key == [column]) else @owner(column)
}

pub fn Schema.names_of(self, columns: [Size]) -> List<Text> {
  columns.map(column => copy @column_names[column])
}
