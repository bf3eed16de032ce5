import /test/staging { corrected }
import ./helpers { Value, sheet_of }

const pasted = "Name,Zip,Price\n Ada ,94107,$5\nBob,10001,7.5"

test "fixes and trimming change only their own cells" {
  fixes = [Fix { row: 1, column: 0, value: "Rob" }, Fix { row: 1, column: 0, value: "Bo" }]
  expect with_fixes(sheet_of(pasted), fixes, true).rows
    == [["Ada", "94107", "$5"], ["Bo", "10001", "7.5"]]
  expect with_fixes(sheet_of(pasted), [], false) == sheet_of(pasted)
  expect count_untrimmed(sheet_of(pasted), [0, 1, 2]) == 1
  expect count_untrimmed(sheet_of(pasted), [1, 2]) == 0
}

test "a code that's typed into a column of numbers turns it to text" {
  chosen: List<Kind?> = [none, :integer, none]
  expect with_kinds(sheet_of(pasted), chosen, [[], [], []]).kinds == [:text, :integer, :decimal]

  fixed = with_fixes(sheet_of(pasted), [Fix { row: 0, column: 1, value: " 02134" }], true)
  typed = with_kinds(fixed, chosen, [[], [], []])
  expect typed.kinds == [:text, :text, :decimal]
  expect typed.sheet.rows == [["Ada", "02134", "5.0"], ["Bob", "10001", "7.5"]]
}

test "a fix that puts back what was pasted isn't a change" {
  fixes = [
    Fix { row: 1, column: 0, value: "Rob" },
    Fix { row: 0, column: 2, value: "$6" },
    Fix { row: 1, column: 0, value: "Bob" },
  ]
  expect changes(sheet_of(pasted), fixes)
    == [Change { row: 0, column: 2, before: "$5", after: "$6" }]
}

type Place = Size where it < 2

test "the changes that she's shown are just the cells that differ" (
  drawn: List<(Place, Place, Value)>,
) {
  sheet = sheet_of("x,y\na,b\nb,blank")
  fixes = drawn.map(((row, column, value)) => Fix { row, column, value: value.name })
  var differing = List<Change>()
  for row, cells in with_fixes(sheet, fixes, false).rows {
    for column, after in cells {
      before = sheet.rows[row][column]
      if after != before { differing.push(Change { row, column, before, after }) }
    }
  }

  expect changes(sheet, fixes) == differing
}

const lookalikes: List<Text> = [
  "", "3", "1.1", "1.10", "-2.25", "1.0", "1.200", "1,1", "1,10", "1,200", "1.200,50", "1,200.5",
  "$4.5", "$4.50", "$1,200", "$1.200", "$950", "1.200 €", "2,50 €", "01-15-2100", "15-01-2100",
  "05-5-2026", "01/15/2026", "2026-01-15", "yes",
]

const number_kinds: List<Kind> = [:integer, :decimal, :decimal_comma]
const date_kinds: List<Kind> = [:date, :date_day_first, :date_month_first]

// Whether she has to be asked about a column that would otherwise be read as this kind.
fn is_unsettled(cells: List<Text>, kind: Kind) -> Bool {
  if date_kinds.has(kind) {
    return cells.any(cell => cell.starts_with("0") and cell.has('-'))
  }

  if not number_kinds.has(kind) { return false }
  if cells.any(cell => cell.contains("$") or cell.contains("€")) {
    (one, other) = (type_column(cells, :decimal), type_column(cells, :decimal_comma))
    return cells.any(cell => cell.has('.'))
      and (one.kind, other.kind) == (:decimal, :decimal_comma)
      and one.cells != other.cells
  }

  mark = if kind == :decimal_comma { "," } else { "." }
  decimals = cells.map(cell => Text(cell.cut_text(mark).1 else ""))
  decimals.any(long => long.ends_with("0") and decimals.any(short => 1 <= short.size < long.size))
}

// A column as the page reads it, after some fixes.
fn read_column(
  cells: List<Text>,
  fixes: List<Fix> = [],
  chosen: Kind? = none,
) -> (Kind, List<Text>) {
  sheet = Sheet.of(["cell"], cells.map(cell => [copy cell])) else panic("each row has one cell")
  typed = corrected(sheet, fixes: fixes, chosen: [chosen])
  (typed.kinds[0], typed.sheet.column(0))
}

test "a column stays as it's written if its cells can't settle it, and otherwise has its type" {
  set_time_limit(120s)
  first = each(lookalikes)
  for second in lookalikes {
    for third in lookalikes {
      cells: List<Text> = [first, second, third]
      likeliest = type_column(cells, none)
      as_likeliest = (likeliest.kind, copy likeliest.cells)
      expected = if is_unsettled(cells, likeliest.kind) { (Kind.text, cells) } else { as_likeliest }
      expect read_column(cells) == expected
      expect read_column(cells, chosen: likeliest.kind) == as_likeliest
    }
  }
}

test "spaces, and an odd cell that she empties, don't hide that a column is unsettled" {
  first = each(lookalikes)
  for second in lookalikes {
    for odd in ["n/a", "$ tbc", "0-0", "1.2.30"] {
      expect read_column([" {first}", "{second} ", odd], fixes: [
        Fix { row: 2, column: 0, value: "" },
      ]) == read_column([first, second, ""])
    }
  }
}

test "no cell that she types makes a column unsettled, or settles it" {
  set_time_limit(120s)
  first = each(lookalikes)
  for second in lookalikes {
    before = type_column([first, second], none).kind
    for value in lookalikes {
      for (row, cells) in [(Size(1), [first, value, ""]), (Size(2), [first, second, value])] {
        after = type_column(cells, none).kind
        if not [number_kinds, date_kinds].any(kinds => kinds.has(before) and kinds.has(after)) {
          continue
        }

        kind = read_column([first, second, ""], fixes: [Fix { row, column: 0, value }]).0
        expect kind == if is_unsettled([first, second], before) { :text } else { after }
      }
    }
  }
}
