// Writes a database as SQL. Every name is quoted, so one such as "order" needs no special care.
import json { Json }
import ./dump { Dump, are_spelled }
import ./kinds { Kind, is_spelled }
import ./schema { Schema, Table }
import ./sheet { Row }
import ./sql_values { column_type, has_room, literal }

const rows_per_insert = 500

// Postgres may refuse to index a key of much more than this.
const max_key_bytes = 2600

// Without -bail, sqlite3 goes on after an error, and commits whatever else it could load.
pub table Dialect | label: Str   | load_command: Str {
  postgres        | "PostgreSQL" | "psql -f tables.sql my_database"
  sqlite          | "SQLite"     | "sqlite3 -bail my.db < tables.sql"
}

pub Dialect is Json

// The table definitions and then the rows, in one transaction.
pub fn script(dump: Dump, dialect: Dialect) -> Text {
  schema = dump.schema
  setting = match dialect {
    :postgres => "SET client_encoding = 'UTF8';"
    :sqlite => "PRAGMA foreign_keys = ON;"
  }

  var parts: List<Text> = [setting, "BEGIN;"]
  for at, table in schema.tables {
    parts.push(create(schema, table, dump.contents[at], dialect))
  }

  for at, table in schema.tables { parts.append(inserts(schema, table, dump.contents[at])) }
  parts.push("COMMIT;\n")
  parts.join("\n\n")
}

// The tables that Postgres may not load, because a key is too long.
pub fn with_long_keys(dump: Dump) -> List<Text> {
  var found = List<Text>()
  for at, lookup in dump.database.lookups {
    if lookup.any((key, _) => key.sum(cell => cell.size) > max_key_bytes) {
      found.push(dump.schema.tables[at].name)
    }
  }

  found
}

fn create(schema: Schema, table: Table, rows: [Row], dialect: Dialect) -> Text {
  proved require are_spelled(rows, table, schema)

  var lines = List<Text>()
  if table.is_main() {
    lines.push("{quoted(schema.id_name)} {id_type(rows.size, dialect)}")
  }

  for at, column in table.columns {
    cells = rows.map(row => copy row[at])
    lines.push(definition(schema.column_names[column], schema.kinds[column], cells, dialect))
  }

  lines.append(constraints(schema, table))
  "CREATE TABLE {quoted(table.name)} (\n  {lines.join(",\n  ")}\n);"
}

fn definition(name: Str, kind: Kind, cells: [Text], dialect: Dialect) -> Text {
  proved require every cell in cells { is_spelled(cell, kind) }
  claim any declared: Text {
    result == "\"{name}\" {declared}{if cells.has("") { "" } else { " NOT NULL" }}"
      and every cell in cells { has_room(declared, dialect, cell, kind) }
  }

  required = if cells.has("") { "" } else { " NOT NULL" }
  "{quoted(name)} {column_type(kind, cells, dialect)}{required}"
}

fn constraints(schema: Schema, table: Table) -> List<Text> {
  claim every link in table.links { result.has(foreign_key(schema, schema.tables[link])) }

  var lines = List<Text>()
  if not table.is_main() { lines.push("PRIMARY KEY ({name_list(schema, table.key)})") }
  for link in table.links { lines.push(foreign_key(schema, schema.tables[link])) }
  lines
}

fn foreign_key(schema: Schema, target: Table) -> Text {
  key = name_list(schema, target.key)
  "FOREIGN KEY ({key}) REFERENCES {quoted(target.name)} ({key})"
}

// The id keeps the sheet's order, and tells repeated rows apart. New rows go on from the last.
fn id_type(row_count: Int, dialect: Dialect) -> Text {
  match dialect {
    :postgres => "integer GENERATED BY DEFAULT AS IDENTITY (START WITH {row_count + 1}) PRIMARY KEY"
    :sqlite => "integer PRIMARY KEY"
  }
}

fn inserts(schema: Schema, table: Table, rows: [Row]) -> List<Text> {
  proved require are_spelled(rows, table, schema)

  id = if table.is_main() { "{quoted(schema.id_name)}, " } else { "" }
  start = "INSERT INTO {quoted(table.name)} ({id}{name_list(schema, table.columns)}) VALUES"

  var tuples = List<Text>()
  for number, row in rows {
    var values = List<Text>()
    if table.is_main() { values.push("{number + 1}") }
    for at, column in table.columns { values.push(literal(row[at], schema.kinds[column])) }
    tuples.push("  ({values.join(", ")})")
  }

  tuples.chunks(rows_per_insert).list().map(chunk => "{start}\n{chunk.join(",\n")};")
}

// A query that gives back the corrected sheet.
pub fn join_query(schema: Schema) -> Text {
  main = quoted(schema.main().name)
  selected = schema.plan.columns().map(column => owned_name(schema, column))

  var lines: List<Text> = ["SELECT\n  {selected.join(",\n  ")}", "FROM {main}"]
  for table in reverse schema.tables[..schema.tables.size - 1] {
    matches = table.key.map(column => {
      "{quoted(table.name)}.{quoted(schema.column_names[column])} = {owned_name(schema, column)}"
    })

    lines.push("LEFT JOIN {quoted(table.name)} ON {matches.join(" AND ")}")
  }

  lines.push("ORDER BY {main}.{quoted(schema.id_name)};\n")
  lines.join("\n")
}

fn owned_name(schema: Schema, column: Size) -> Text {
  "{quoted(schema.owner(column).name)}.{quoted(schema.column_names[column])}"
}

fn name_list(schema: Schema, columns: [Size]) -> Text {
  schema.names_of(columns).map(name => quoted(name)).join(", ")
}

// A schema's names have only letters, digits and underscores.
fn quoted(name: Str) -> Text { "\"{name}\"" }
