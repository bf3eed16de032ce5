fn remark(cells: List<Text>) -> Remark {
  typed = type_column(cells, none)
  remark_on(cells, typed.cells, typed.kind)
}

expect remark(["", ""]) == :empty
expect remark(["", "Ada"]) == :plain("Ada")
expect remark(["94107", "02134"]) == :codes("02134")
expect remark(["5/5/2026", "3/4/2026"]) == :ambiguous_dates("3/4/2026")
expect remark(["1.50", "$2", "3"]) == :respelled(2, "$2", "2.00")
expect remark(["1", "n/a", "3", "4.5", "5"]) == :misfits(:decimal, [1])
expect remark(["1", "n/a", "3"]) == :plain("1")
expect remark(["1", "2", "3", "4", "1e5"]) == :plain("1")

expect choices(["1", "2"]) == [:integer, :decimal, :decimal_comma, :text]
expect choices(["1", "02"]) == [:text]

test "a price with cents isn't among the cells that she's advised to empty" {
  cells: List<Text> = List.filled(8, Text("$4")) + ["n/a", "$2.50"]
  expect remark(cells) == :misfits(:decimal, [8])
}
