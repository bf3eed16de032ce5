import ./helpers { Column, Value, Wish, generated_plan, generated_sheet, plan_of, sheet_of }

const orders = """
  customer,zip,city,item
  Ada,02134,Boston,tea
  Bob,02134,Boston,jam
  Ada,02134,Boston,tea
  ,,,oats
  Cy,,,tea
  """

fn nested() -> Plan { plan_of(4, [([0], [1, 2]), ([1], [2])]) }

test "each thing is stored once, and repeated and unlinked rows survive the join" {
  database = split(sheet_of(orders), nested())
  expect database.lookups[0].into_list() == [(["02134"], ["Boston"])]
  expect database.lookups[1].into_list()
    == [(["Ada"], ["02134"]), (["Bob"], ["02134"]), (["Cy"], [""])]
  expect database.main
    == [["Ada", "tea"], ["Bob", "jam"], ["Ada", "tea"], ["", "oats"], ["Cy", "tea"]]
  expect database.join() == sheet_of(orders).rows
}

test "a second value, a blank one or a value with no key stops the split" {
  row = each("Di,02134,Allston,tea", "Di,02134,,tea", "Di,,Boston,tea")
  expect split(sheet_of("{orders}\n{row}"), nested()) fails Contradicted { group: 0 }
}

test "every row of a disputed key is named" {
  sheet = sheet_of("{orders}\nAda,10001,New York,tea\n,10001,New York,jam")
  expect contradicting_rows(sheet, nested().groups[1]) == [0, 2, 5, 6]
}

test "whatever is split joins back" (rows: List<[Value; 4]>, wishes: List<Wish>) {
  sheet = generated_sheet(rows)
  database = split(sheet, generated_plan(wishes)) catch _ { return }
  expect database.join() == sheet.rows
}

test "the join has every column but the one that's left out" (
  rows: List<[Value; 4]>,
  wishes: List<Wish>,
  column: Column,
) {
  sheet = generated_sheet(rows)
  plan = generated_plan(wishes).without_column(column) else panic("it isn't the last")
  database = split(sheet, plan) catch _ { return }
  expect database.join() == sheet.rows.map(row => row[..column] + row[column + 1..])
}
