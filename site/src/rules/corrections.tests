import ./helpers { Value, sheet_of }

const pasted = "Name,Zip,Price\n Ada ,94107,$5\nBob,10001,7.5"

test "fixes and trimming change only their own cells" {
  fixes = [Fix { row: 1, column: 0, value: "Rob" }, Fix { row: 1, column: 0, value: "Bo" }]
  expect with_fixes(sheet_of(pasted), fixes, true).rows
    == [["Ada", "94107", "$5"], ["Bo", "10001", "7.5"]]
  expect with_fixes(sheet_of(pasted), [], false) == sheet_of(pasted)
  expect count_untrimmed(sheet_of(pasted)) == 1
}

test "a code that's typed into a column of numbers turns it to text" {
  chosen: List<Kind?> = [none, :integer, none]
  expect with_kinds(sheet_of(pasted), chosen).kinds == [:text, :integer, :decimal]

  fixed = with_fixes(sheet_of(pasted), [Fix { row: 0, column: 1, value: " 02134" }], true)
  typed = with_kinds(fixed, chosen)
  expect typed.kinds == [:text, :text, :decimal]
  expect typed.sheet.rows == [["Ada", "02134", "5.0"], ["Bob", "10001", "7.5"]]
}

test "a fix that puts back what was pasted isn't a change" {
  fixes = [
    Fix { row: 1, column: 0, value: "Rob" },
    Fix { row: 0, column: 2, value: "$6" },
    Fix { row: 1, column: 0, value: "Bob" },
  ]
  expect changes(sheet_of(pasted), fixes)
    == [Change { row: 0, column: 2, before: "$5", after: "$6" }]
}

type Place = Size where it < 2

test "the changes that she's shown are just the cells that differ" (
  drawn: List<(Place, Place, Value)>,
) {
  sheet = sheet_of("x,y\na,b\nb,blank")
  fixes = drawn.map(((row, column, value)) => Fix { row, column, value: value.name })
  var differing = List<Change>()
  for row, cells in with_fixes(sheet, fixes, false).rows {
    for column, after in cells {
      before = sheet.rows[row][column]
      if after != before { differing.push(Change { row, column, before, after }) }
    }
  }

  expect changes(sheet, fixes) == differing
}
