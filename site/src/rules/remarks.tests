import ./doubts { in_column }

fn remark(cells: List<Text>) -> Remark {
  doubts = in_column(cells)
  typed = type_column(cells, none, doubts: doubts)
  remark_on(cells, typed.cells, typed.kind, none, doubts)
}

expect remark(["", ""]) == :empty
expect remark(["", "Ada"]) == :plain("Ada")
expect remark(["94107", "02134"]) == :codes("02134")
expect remark(["5/5/2026", "3/4/2026"]) == :ambiguous_dates("3/4/2026")
expect remark(["1.50", "$2", "3"]) == :respelled(2, "$2", "2.00")
expect remark(["1", "n/a", "3", "4.5", "5"]) == :misfits(:decimal, [1])
expect remark(["1", "n/a", "3"]) == :plain("1")
expect remark(["1", "2", "3", "4", "1e5"]) == :plain("1")

expect choices(["1", "2"]) == [:integer, :decimal, :decimal_comma, :text]
expect choices(["1", "02"]) == [:text]

test "a price with cents isn't among the cells that she's advised to empty" {
  cells: List<Text> = List.filled(8, Text("$4")) + ["n/a", "$2.50"]
  expect remark(cells) == :misfits(:decimal, [8])
}

fn answers(pasted: List<Text>, written: List<Text>) -> List<Kind>? {
  question(in_column(pasted), written).map(it => copy it.answers)
}

test "she's offered each reading that the cells still have" {
  expect answers(["1,1", "1,10"], ["1,1", "1,10"]) == [:decimal_comma, :text]
  expect answers(["1,200", "1,25"], ["1,200", "1,200"]) == [:decimal_comma, :text]
  expect answers(["1,1", "1,10"], ["1.1", "1.10"]) == [:decimal, :text]
  expect answers(["01-02-2100"], ["01-02-2100"]) == [:date_day_first, :date_month_first, :text]
  expect answers(["1.200 €", "950 €"], ["1.200 €", "9,50 €"]) == [:decimal_comma, :text]
  expect answers(["1.200 €", "$950"], ["1.200 €", "950 €"]) == [:decimal, :decimal_comma]
  expect answers(["1.1", "1.10"], ["1.1", "n/a"]) is none
  expect answers(["5", "01-15-2100"], ["5", ""]) is none
}

test "a column that's held back is asked about, and any answer stands and ends the question" {
  samples: List<Text> = [
    "", "3", "1.1", "1.10", "1,1", "1,10", "1.200 €", "2.50 €", "2,50 €", "01-15-2100",
    "01-02-2100", "2026-01-15", "n/a",
  ]
  pasted: List<Text> = [each(samples), each(samples)]
  doubts = in_column(pasted)
  for value in samples {
    written: List<Text> = [pasted[0], value]
    typed = type_column(written, none, doubts: doubts)
    :question(asked) = remark_on(written, typed.cells, typed.kind, none, doubts) else {
      expect typed == type_column(written, none)
      continue
    }

    expect pasted.has(asked.doubt.example) and asked.answers.size > 1
    for answer in asked.answers {
      chosen = type_column(written, answer, doubts: doubts)
      expect chosen.kind == answer
      expect remark_on(written, chosen.cells, answer, answer, doubts) is :plain(_)
        | :respelled(_, _, _)
    }
  }
}
