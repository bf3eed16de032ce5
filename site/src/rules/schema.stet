// The tables that a plan makes, with their names and their links.
import ./kinds { Kind }
import ./names
import ./plan { Plan, staying, stays }

// `columns` begins with `key`. The main table has no key among the sheet's columns, and gets a
// numbered one. `links` has the positions of the tables that it refers to.
pub data Table { name: Text, color: Size, key: List<Size>, columns: List<Size>, links: List<Size> }

pub fn Table.is_main(self) -> Bool { @key.is_empty() }

// The tables are in the order that they're loaded: one for each group, and then the main one. A
// column that's left out still has its name and its kind here, so no other can take that name.
pub type Schema {
  pub readonly plan: Plan,
  pub readonly tables: List<Table>,
  pub readonly column_names: List<Text>,
  pub readonly kinds: List<Kind>,
  pub readonly id_name: Text,
}
  claim follows(@tables, @plan)
  claim links_point_back(@tables)
  claim has_every_link(@tables)
  claim leaves_none_unlinked(@tables)
  // A column is in some table unless it's left out, and then it's in none.
  claim every column in 0..@plan.width {
    (any table in @tables { table.columns.has(column) }) == not @plan.left_out.has(column)
  }
  claim @column_names.size == @plan.width and @kinds.size == @plan.width
  // A database refuses a name or a column that comes twice.
  claim @tables.all_distinct(table => table.name)
  claim @column_names.all_distinct(name => name) and not @column_names.has(@id_name)
  claim every table in @tables { table.columns.all_distinct(column => column) }

// Each group's table has its key and its members, and the last table has the columns that stay.
pub spec fn follows(tables: [Table], plan: Plan) -> Bool {
  tables.size == plan.groups.size + 1
    and (every at, group in plan.groups {
      tables[at].key == group.key and tables[at].columns == group.key + group.members
    })
    and tables[plan.groups.size].key.size == 0
    and tables[plan.groups.size].columns == staying(plan)
}

// A table only refers to tables that are loaded before it, and it has their keys' columns.
pub spec fn links_point_back(tables: [Table]) -> Bool {
  every at, table in tables {
    every link in table.links {
      link < at and every column in tables[link].key { table.columns.has(column) }
    }
  }
}

// A table that has all the columns of an earlier one's key links to it, however many they are.
pub spec fn has_every_link(tables: [Table]) -> Bool {
  every at, table in tables {
    every earlier in 0..at {
      if every column in tables[earlier].key { table.columns.has(column) } {
        table.links.has(earlier)
      }
    }
  }
}

// Every table but the main one is linked to by a later one, so links lead to all of them from it.
pub spec fn leaves_none_unlinked(tables: [Table]) -> Bool {
  every at in 0..tables.size - 1 {
    any later in at + 1..tables.size { tables[later].links.has(at) }
  }
}

pub fn Schema.of(plan: Plan, main_name: Str, headers: [Text], kinds: [Kind]) -> Schema {
  require headers.size == plan.width and kinds.size == plan.width
  claim result.plan == plan and result.kinds == kinds

  var tables = List<Table>()
  for done, group in plan.groups {
    invariant tables.size == done and is_sound(tables)
    invariant every at, table in tables {
      table.key == plan.groups[at].key
        and table.columns == plan.groups[at].key + plan.groups[at].members
    }

    add_table(edit tables, group.name, group.color, group.key, group.columns())
  }

  add_table(edit tables, main_name, 0, [], plan.main_columns())
  prove follows(tables, plan)
  prove every at in 0..plan.groups.size {
    any later in at + 1..tables.size { tables[later].links.has(at) }
  } by {
    is_linked_to(tables, plan, at)
  }

  column_names = names.made_distinct(headers.map(header => names.column_name(header)))
  id_name = names.unused(if column_names.has("id") { "row_id" } else { "id" }, column_names)
  Schema { plan, tables, column_names, kinds, id_name }
}

// No change to the plan, such as leaving a column out or bringing it back, changes a column's name
// or kind, or the name of the main table's id.
pub proof fn columns_outlast_plans(
  one: Plan,
  other: Plan,
  name: Str,
  headers: [Text],
  kinds: [Kind],
) {
  require headers.size == kinds.size == one.width == other.width

  spec before = Schema.of(one, name, headers, kinds)
  spec after = Schema.of(other, name, headers, kinds)

  claim before.column_names == after.column_names and before.id_name == after.id_name
  claim before.kinds == after.kinds
}

spec fn is_sound(tables: [Table]) -> Bool {
  links_point_back(tables) and has_every_link(tables) and tables.all_distinct(table => table.name)
}

// The link comes from the first table to take any of the key's columns, or else from the main one.
proof fn is_linked_to(tables: [Table], plan: Plan, at: Int) {
  require follows(tables, plan) and has_every_link(tables) and 0 <= at < plan.groups.size
  claim any later in at + 1..tables.size { tables[later].links.has(at) }

  key = plan.groups[at].key
  host = plan.host(key) else plan.groups.size
  prove host > at
  prove if host == plan.groups.size {
    every column in key {
      column < plan.width and stays(plan, column) and staying(plan).has(column)
    }
  }

  prove if host < plan.groups.size {
    every column in key {
      plan.groups[host].key.has(column) or plan.groups[host].members.has(column)
    }
  }

  prove every column in key { tables[host].columns.has(column) }
}

fn add_table(edit tables: List<Table>, name: Str, color: Size, key: [Size], columns: [Size]) {
  proved require is_sound(tables)
  claim is_sound(tables)
  spec added = (old tables).size
  claim tables.size == added + 1 and tables[..added] == old tables
  claim tables[added].key == key and tables[added].columns == columns

  var links = List<Size>()
  for at, earlier in tables {
    if earlier.key.all(column => columns.has(column)) { links.push(at) }
  }

  taken = tables.map(table => copy table.name)
  tables.push(Table {
    name: names.unused(names.table_name(name), taken),
    color,
    key,
    columns,
    links,
  })
}

pub fn Schema.main(self) -> read Table { @tables[@tables.size - 1] }

// The table of one of a plan's groups, or the main one for none.
pub fn Schema.table_of(self, group: Size?) -> read Table { @tables[group else (@tables.size - 1)] }

// The table that has a column for its own sake, and not as its key.
pub fn Schema.owner(self, column: Size) -> read Table {
  @tables.first_where(table => table.columns.has(column) and not table.key.has(column))
    else panic("every column that isn't left out is in some table")
}

// The table that a column's values are shown with: the one it's the key of, or else its owner.
pub fn Schema.home(self, column: Size) -> read Table {
  @tables.first_where(table => table.key == [column]) else @owner(column)
}

pub fn Schema.names_of(self, columns: [Size]) -> List<Text> {
  columns.map(column => copy @column_names[column])
}
