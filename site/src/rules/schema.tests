import ./helpers { Wish, generated_plan, plan_of }

fn schema_of(plan: Plan, headers: List<Text> = ["w", "x", "y", "z"]) -> Schema {
  Schema.of(plan, "main", headers, List.filled(headers.size, Kind.text))
}

fn links(schema: Schema) -> List<Text> {
  schema.tables.flat_map(table => table.links.map(at => "{table.name} > {schema.tables[at].name}"))
}

test "a link starts in the table that ends up with the key" {
  schema = schema_of(plan_of(4, [([0], [1, 2]), ([1], [2])]))
  expect links(schema) == ["table_0 > table_1", "main > table_0"]
  expect [0, 1, 2, 3].map(at => copy schema.home(at).name)
    == ["table_0", "table_1", "table_1", "main"]
}

test "part of a key links to its own table, even one that was made later" {
  schema = schema_of(plan_of(4, [([0, 1], [2]), ([0], [3])]))
  expect links(schema) == ["table_0 > table_1", "main > table_1", "main > table_0"]
}

test "names don't clash" {
  plan = Plan(3).with_group("Main", [0], [1]) else panic("the group was refused")
  schema = schema_of(plan, headers: ["ID", "Name", "name"])
  expect schema.tables.map(table => copy table.name) == ["main", "main_2"]
  expect schema.column_names == ["id", "name", "name_2"] and schema.id_name == "row_id"
}

test "every new table is linked to" (wishes: List<Wish>) {
  schema = schema_of(generated_plan(wishes))
  for at in 0..schema.tables.size - 1 { expect schema.tables.any(table => table.links.has(at)) }
}

test "leaving a column out renames no other, and nor the id" {
  plan = Plan(3).without_column(each(0, 1)) else panic("it isn't the last")
  schema = schema_of(plan, headers: ["ID", "Name", "name"])
  expect schema.column_names == ["id", "name", "name_2"] and schema.id_name == "row_id"
}
