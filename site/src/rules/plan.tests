import json
import ./helpers { Column, Wish, generated_plan }

// The columns are order, customer, name, zip, city and quantity.
const wanted: List<Group> = [
  Group { name: "orders", key: [0], members: [1, 2, 3, 4] },
  Group { name: "customers", key: [1], members: [2, 3, 4] },
  Group { name: "zips", key: [3], members: [4] },
]

fn accept_all(order: [Int]) -> Plan {
  var plan = Plan(6)
  for at in order {
    plan = plan.with_group(wanted[at].name, wanted[at].key, wanted[at].members)
      else panic("the group was refused")
  }

  plan
}

fn outline(plan: Plan?) -> List<(Text, List<Size>)> {
  (plan?.groups else []).map(group => (group.name, group.members))
}

test "nested groups give the same tables in whatever order they're accepted" {
  plan = accept_all(each([0, 1, 2], [0, 2, 1], [1, 0, 2], [1, 2, 0], [2, 0, 1], [2, 1, 0]))
  expect outline(plan) == [("zips", [4]), ("customers", [2, 3]), ("orders", [1])]
  expect plan.main_columns() == [0, 5]
  expect plan.groups.map(group => group.color).sorted() == [1, 2, 3]
}

test "a removed table's columns go back to the table it came from" {
  plan = accept_all([0, 1, 2])
  expect outline(plan.without_group([1])) == [("zips", [4]), ("orders", [1, 2, 3])]
  expect plan.without_group([0])?.main_columns() == [0, 1, 5]
}

test "a column moves between a table and its host" {
  plan = accept_all([0, 1, 2])
  expect outline(plan.with_members([1], [3]))
    == [("zips", [4]), ("customers", [3]), ("orders", [1, 2])]
  expect plan.with_members([0], [1, 5])?.main_columns() == [0]
}

test "two tables can't have one key, or take each other's" {
  plan = accept_all([1])
  expect plan.with_group("again", [1], [5]) is none
  expect outline(plan.with_group("names", [2], [1])) == [("names", []), ("customers", [2, 3, 4])]
}

test "the columns of a key stay together" {
  plan = Plan(4).with_group("prices", [1, 0], [2]) else panic("the group was refused")
  expect plan.with_group("halves", [3], [0]) is none
  expect plan.with_group("both", [3], [0, 1]) is not none
}

expect Plan(3).with_group("twice", [0, 0], [1]) is none

test "a column that's left out goes from its table, and comes back to the main one" {
  plan = accept_all([0, 1, 2]).without_column(4) else panic("it isn't the last")
  expect outline(plan) == [("zips", []), ("customers", [2, 3]), ("orders", [1])]
  expect plan.columns() == [0, 1, 2, 3, 5] and plan.main_columns() == [0, 5]
  expect plan.with_column(4)?.groups == plan.groups
  expect plan.with_column(4)?.main_columns() == [0, 4, 5]
}

test "no table can take a column that's left out, or have it as its key" {
  plan = accept_all([1]).without_column(5) else panic("it isn't the last")
  expect plan.with_group("amounts", [5], [0]) is none
  expect outline(plan.with_members([1], [2, 5])) == [("customers", [2])]
}

test "leaving out any part of a key removes its table, and keeps those inside it" {
  expect outline(accept_all([0, 1, 2]).without_column(1)) == [("zips", [4]), ("orders", [2, 3])]
  prices = Plan(4).with_group("prices", [0, 1], [2]) else panic("the group was refused")
  expect prices.without_column(1)?.main_columns() == [0, 2, 3]
}

test "any column but the last can be left out, and the tables otherwise stay as they were" (
  wishes: List<Wish>,
  presses: List<Column>,
) {
  var plan = generated_plan(wishes)
  for column in presses {
    before = copy plan
    if before.left_out.has(column) {
      plan = before.with_column(column) else panic("any column can be brought back")
      expect plan.groups == before.groups
      expect plan.main_columns() == (before.main_columns() + [Size(column)]).sorted()
      continue
    }

    expect (before.without_column(column) is none) == (before.columns() == [column])
    plan = before.without_column(column) else continue
    expect plan.columns() == before.columns().filter(other => other != column)

    // A table may only gain the columns of one that was removed.
    freed = before.groups.filter(it => it.key.has(column)).flat_map(it => copy it.members)
    expect plan.groups.map(it => Group {
      ..it,
      members: it.members.filter(at => not freed.has(at)),
    })
      == before.groups
        .filter(it => not it.key.has(column))
        .map(it => Group { ..it, members: it.members.filter(at => at != column) })
  }
}

test "a saved plan is refused if it leaves out every column, or one that a table has" {
  group = `{"name":"a","key":[0],"members":[1]}`
  for (groups, left_out, is_read) in [
    (group, "[2]", true),
    (group, "[0]", false),
    (group, "[1]", false),
    ("", "[0,2]", true),
    ("", "[0,1,2]", false),
  ] {
    saved = "\{\"width\":3,\"groups\":[{groups}],\"left_out\":{left_out}}"
    expect (json.try_decode<Plan>(saved) is not none) == is_read
  }
}

test "a saved plan is read back" (wishes: List<Wish>, left_out: Column?) {
  var plan = generated_plan(wishes)
  if left_out is some(column) {
    plan = plan.without_column(column) else panic("it isn't the last")
  }

  expect json.try_decode<Plan>(json.encode(plan)) == plan
}

test "a saved plan is refused if no table could link to one of its groups" {
  prices = `{"name":"prices","key":[0,1],"members":[2]}`
  for (taken, is_read) in [("[0,1]", true), ("[0]", false)] {
    saved = "\{\"width\":4,\"groups\":[{prices},\{\"name\":\"a\",\"key\":[3],\"members\":{taken}}]}"
    expect (json.try_decode<Plan>(saved) is not none) == is_read
  }
}
