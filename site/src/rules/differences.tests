import /test/staging { staged }
import ./helpers { sheet_of }

test "an answer is respelled just as its column is" {
  for cells in [
    "$1,200\n4.50", "1,5\n2,25", "1.50\n2.125", "1/13/2026\n01/14/2026", "Yes\nN", " Ada \nada",
    "007\n7",
  ] {
    stages = staged(sheet_of("Key\tNote\n{cells}\tx"))
    [one, other] = stages.pasted.column(0) else panic("there are two rows")
    difference = Difference { columns: [0], one: [one], other: [other] }
    now = stages.corrected.rows.map(row => pick(row, [0]))
    expect in_table([difference], [0], stages, true)
      == [Difference { columns: [0], one: now[0], other: now[1] }]
  }
}

test "an answer is only about its own table, and keeps a cell that no longer fits its column" {
  stages = staged(sheet_of("Key,Note\n1.5,x"))
  differences = [Difference { columns: [0], one: ["1.50"], other: ["n/a"] }]
  expect in_table(differences, [1], stages, true) == []
  expect in_table(differences, [0], stages, true)
    == [Difference { columns: [0], one: ["1.5"], other: ["n/a"] }]
}
