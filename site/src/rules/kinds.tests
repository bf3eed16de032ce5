fn typed(cells: List<Text>, chosen: Kind? = none) -> (Kind, List<Text>) {
  column = type_column(cells, chosen)
  (column.kind, column.cells)
}

expect typed(["12", "", "-3", "1,200", "0"]) == (:integer, ["12", "", "-3", "1200", "0"])
expect typed(["$1,200.5", "-$0.25", "7"]) == (:decimal, ["1200.50", "-0.25", "7.00"])
expect typed(["12,5 €", "1.200,75 €"]) == (:decimal_comma, ["12.50", "1200.75"])
expect typed(["-0.0", "0"]) == (:decimal, ["0.0", "0.0"])
expect typed(["Yes", "n", "", "TRUE"]) == (:boolean, ["true", "false", "", "true"])
expect typed(["2024-02-29"]) == (:date, ["2024-02-29"])
expect typed(["13/01/2026", "2.3.2026"]) == (:date_day_first, ["2026-01-13", "2026-03-02"])
expect typed(["1/13/2026", "2026-05-06"]) == (:date_month_first, ["2026-01-13", "2026-05-06"])
expect typed(["2026-03-04T09:30"]) == (:timestamp, ["2026-03-04 09:30:00"])

test "one code keeps its whole column as text, whatever is chosen" {
  cells: List<Text> = ["94107", each("02134", "00", "-007", "01.10", "$007")]
  chosen = each(none, some(Kind.integer), some(Kind.decimal), some(Kind.decimal_comma))
  expect typed(cells, chosen: chosen) == (:text, cells)
}

test "what a database would change or refuse stays text" {
  cells: List<Text> = each(
    ["+15551234567"],
    ["$5", "€5"],
    ["1234567890123456789"],
    ["12345678901234.5", "0.25"],
    ["1e5"],
    ["5%"],
    ["5."],
    ["1,23,456"],
    ["NO", "NO"],
    ["2026-02-29"],
    ["0000-01-01"],
    ["13/01/26"],
    ["2026-03-04 24:00"],
    ["2026-03-04T09:30:00Z"],
    ["", ""],
  )
  expect typed(cells) == (:text, cells)
}

test "dates that read both ways stay text until an order is chosen" {
  cells: List<Text> = ["03/04/2026", "05/05/2026"]
  expect typed(cells) == (:text, cells)
  expect typed(cells, chosen: :date_day_first).1 == ["2026-04-03", "2026-05-05"]
  expect typed(cells, chosen: :date_month_first).1 == ["2026-03-04", "2026-05-05"]
}

test "a choice that doesn't fit is passed over" {
  expect typed(["1", "2"], chosen: :text).0 == :text
  expect typed(["1", "2.5"], chosen: :integer).0 == :decimal
}

test "a number keeps its value" (cents: List<i32>) {
  cells: List<Text> = cents.map(n => {
    size = Int(n).abs()
    "{if n < 0 { "-" } else { "" }}${(size / 100).with_commas()}.{(size % 100).zero_pad(2)}"
  })

  read_back = typed(cells).1.map(cell => cell.replace(".", "").to_int())
  expect read_back == cents.map(n => some(Int(n)))
}

test "any cells can be typed" (cells: List<Text>, chosen: Kind?) {
  expect typed(cells, chosen: chosen).1.map(cell => cell.is_empty())
    == cells.map(cell => cell.is_empty())
}

test "a part number isn't taken for a date" {
  cells: List<Text> = [each("01-15-0042", "01-15-7310", "0042-01-15")]
  expect typed(cells) == (:text, cells)
}

test "once she's chosen how a column reads, one odd cell can't change what the others mean" {
  samples: List<Text> = [
    "1,200", "1.200", "2,5", "2.5", "7", "03/04/2026", "13/01/2026", "1/13/2026", "2026-05-06", "y",
  ]
  for chosen in Kind.all {
    for cell in samples.filter(sample => fits([copy sample], chosen)) {
      meant = typed([cell], chosen: chosen).1[0]
      for odd in samples {
        (kind, cells) = typed([cell, odd], chosen: chosen)
        if kind == :text { continue }
        expect cells[0].without_trailing_zeros() == meant.without_trailing_zeros()
      }
    }
  }
}

expect typed(["1,200", "2.5"], chosen: :decimal_comma) == (:text, ["1,200", "2.5"])
expect typed(["3/4/2026", "1/13/2026"], chosen: :date_day_first).0 == :text

test "any two currencies keep their column as text" {
  signs: List<Text> = ["$", "€", "£", "¥", "₹"]
  for first in signs {
    for second in signs {
      kind = typed(["5", "{first}5", "", "5 {second}"]).0
      expect kind == if first == second { :integer } else { :text }
    }
  }
}

type Twelve = Int where 1 <= it <= 12

test "the order of dates is never guessed, however many there are" (dates: List<(Twelve, Twelve)>) {
  cells: List<Text> = dates.map(((first, second)) => "{first}/{second}/2026")
  if dates.any(((first, second)) => first != second) { expect typed(cells) == (:text, cells) }
}
