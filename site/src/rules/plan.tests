import json
import ./helpers { Wish, generated_plan }

// The columns are order, customer, name, zip, city and quantity.
const wanted: List<Group> = [
  Group { name: "orders", key: [0], members: [1, 2, 3, 4] },
  Group { name: "customers", key: [1], members: [2, 3, 4] },
  Group { name: "zips", key: [3], members: [4] },
]

fn accept_all(order: [Int]) -> Plan {
  var plan = Plan(6)
  for at in order {
    plan = plan.with_group(wanted[at].name, wanted[at].key, wanted[at].members)
      else panic("the group was refused")
  }

  plan
}

fn outline(plan: Plan?) -> List<(Text, List<Size>)> {
  (plan?.groups else []).map(group => (group.name, group.members))
}

test "nested groups give the same tables in whatever order they're accepted" {
  plan = accept_all(each([0, 1, 2], [0, 2, 1], [1, 0, 2], [1, 2, 0], [2, 0, 1], [2, 1, 0]))
  expect outline(plan) == [("zips", [4]), ("customers", [2, 3]), ("orders", [1])]
  expect plan.main_columns() == [0, 5]
  expect plan.groups.map(group => group.color).sorted() == [1, 2, 3]
}

test "a removed table's columns go back to the table it came from" {
  plan = accept_all([0, 1, 2])
  expect outline(plan.without_group([1])) == [("zips", [4]), ("orders", [1, 2, 3])]
  expect plan.without_group([0])?.main_columns() == [0, 1, 5]
}

test "a column moves between a table and its host" {
  plan = accept_all([0, 1, 2])
  expect outline(plan.with_members([1], [3]))
    == [("zips", [4]), ("customers", [3]), ("orders", [1, 2])]
  expect plan.with_members([0], [1, 5])?.main_columns() == [0]
}

test "two tables can't have one key, or take each other's" {
  plan = accept_all([1])
  expect plan.with_group("again", [1], [5]) is none
  expect outline(plan.with_group("names", [2], [1])) == [("names", []), ("customers", [2, 3, 4])]
}

test "the columns of a key stay together" {
  plan = Plan(4).with_group("prices", [1, 0], [2]) else panic("the group was refused")
  expect plan.with_group("halves", [3], [0]) is none
  expect plan.with_group("both", [3], [0, 1]) is not none
}

expect Plan(3).with_group("twice", [0, 0], [1]) is none

test "a saved plan is read back" (wishes: List<Wish>) {
  plan = generated_plan(wishes)
  expect json.try_decode<Plan>(json.encode(plan)) == plan
}

test "a saved plan is refused if no table could link to one of its groups" {
  prices = `{"name":"prices","key":[0,1],"members":[2]}`
  for (taken, is_read) in [("[0,1]", true), ("[0]", false)] {
    saved = "\{\"width\":4,\"groups\":[{prices},\{\"name\":\"a\",\"key\":[3],\"members\":{taken}}]}"
    expect (json.try_decode<Plan>(saved) is not none) == is_read
  }
}
