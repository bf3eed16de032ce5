import ./helpers { Column, sheet_of }
import ./schema { Schema }

table Name | text: Str {
  plain    | "orders"
  spelled  | "Orders"
  numbered | "orders_2"
  reserved | "pg"
  long     | "a name that is longer than any that a table is allowed to keep"
}

type Move = add(Name, Column, List<Column>) | remove(Column) | refill(Column, List<Column>)

// Each table's name in the SQL, by its key.
fn table_names(decisions: Decisions) -> Map<List<Size>, Text> {
  kinds = decisions.headers.map(_ => Kind.text)
  schema = Schema.of(decisions.plan, decisions.main_name, decisions.headers, kinds)
  Map.of(schema.tables, table => (copy table.key, copy table.name))
}

test "adding, removing or changing a table never renames one that's there" (
  main_name: Name,
  moves: List<Move>,
) {
  var decisions = Decisions.first(sheet_of("w,x,y,z\n1,2,3,4"), main_name.text)
  for move in moves {
    plan = decisions.plan
    next = match move {
      :add(name, key, members) => plan.with_group(name.text, [key], members.map(at => Size(at)))
      :remove(key) => plan.without_group([key])
      :refill(key, members) => plan.with_members([key], members.map(at => Size(at)))
    }

    before = table_names(decisions)
    decisions = decisions.with_plan(next else continue)
    for key, name in table_names(decisions) {
      if before.get(key) is some(old_name) { expect name == old_name }
    }
  }
}
