import csv
import test_tabs { BrowserTab, css, role }
import ../rules/sheet { Row }
import ./helpers {
  edit_cell, go_to, make_table, shown_cells, shown_column, with_sample, with_sheet,
}

with test_tabs

test "each column's type is shown, with the reason" {
  tab = with_sample("Tea shop orders")
  kinds = ["Order no", "Order date", "Zip", "Unit price"].map(name => tab.value("Type of {name}"))
  expect kinds == ["integer", "date_month_first", "text", "decimal"]
  remarks = tab.texts(css(".remark"))
  expect remarks[5] == "Stays text, so 02134 keeps its leading zero."
  expect remarks[10] == "36 cells respelled: $11.00 → 11.00"
  expect tab.texts(css("[aria-label='Type of Zip'] option")) == ["Text"]
}

test "she says which way round the dates are, and can make numbers text" {
  tab = with_sheet("Day\tCost\n3/4/2026\t$1,200")
  expect shown_cells(tab) == ["3/4/2026", "1200"]
  tab.click("Day first")
  tab.type("Type of Cost", "Text")
  expect shown_cells(tab) == ["2026-04-03", "$1,200"]
}

test "emptying an odd cell gives a column its type" {
  tab = with_sheet("Id,Qty\na,1\nb,2\nc,n/a\nd,4\ne,5")
  expect tab.is_visible("These are whole numbers, but for n/a in row 3.")
  tab.click("Empty 1 cell")
  expect tab.value("Type of Qty") == "integer"
}

test "a name is tidied, and a blank or taken one is refused" {
  tab = with_sheet("Item,Price\nTea,4")
  for (typed, notice) in [
    ("Item", "Another column is already called item."),
    (" ", "A name needs a letter or a digit."),
  ] {
    tab.type("Name of Price", typed)
    tab.press("enter")
    expect tab.is_visible(notice) and tab.value("Name of Price") == "price"
  }

  tab.type("Name of Price", "Unit Cost")
  tab.press("enter")
  expect tab.texts(css(".cells th")) == ["Row", "item", "unit_cost"]
}

test "she's told what was tidied, and can keep the spaces" {
  tab = with_sheet("Item,Qty\nTea, 4\n,\nJam")
  expect tab.is_visible("Left out 1 empty row.")
  expect tab.is_visible("Filled out 1 short row with empty cells.")
  expect tab.value("Type of Qty") == "integer"
  tab.click("Trim the spaces round 1 cell")
  expect tab.value("Type of Qty") == "text"
}

test "another sheet only replaces her work if she agrees" {
  tab = with_sheet("Item,Qty\nTea,4")
  tab.type("Type of Qty", "Text")
  tab.click("Back")
  tab.click("Tea shop orders")
  tab.click("Cancel")
  tab.click("Carry on")
  expect tab.value("Type of Qty") == "text"

  tab.click("Back")
  tab.click("Tea shop orders")
  tab.click("Replace")
  expect tab.value("Type of Qty") == "integer" and tab.is_disabled("Undo")
}

test "she's told of an odd cell that has a figure in it, but isn't offered to empty it" {
  tab = with_sheet("Item\tCost{"\ntea\t$4".repeat(8)}\njam\tn/a\nrefund\t($40.00)")
  expect tab.is_visible("These are whole numbers, but for n/a in row 9 and 1 more.")
  expect tab.count(css(".remark button")) == 0
}

test "taking all the page's advice about odd cells erases no figure" {
  set_time_limit(120s)
  usual = each("$4", "4,5", "1/13/2026")
  odd: List<Text> = [
    "?", "$2.50", "($40.00)", "€7", "12 kg", "1 200", "$007", "17/1/2026", "2026-02-30",
  ]
  rows = List.filled(9, odd.map(_ => Text(usual))) + [odd.map(_ => Text("n/a")), odd]
  tab = with_sheet(rows.map(row => row.join("\t")).join("\n"))
  for at in 1..=odd.size {
    button = css(".card li:nth-child({at}) .remark button")
    if tab.count(button) == 1 { tab.click(button) }
  }

  go_to(tab, :sql)
  tab.click("Download the corrected sheet as CSV")
  last_row = csv.rows(tab.downloads()[0].text(), ',')[10]
  expect last_row.map(cell => cell.is_empty()) == odd.map(cell => cell == "?")
}

test "she's warned when two ditto marks have made one row of two" {
  tab = with_sheet("Name\tAddress\tItem\nAda\t1 Mill Rd\ttea\nAda\t\"\tjam\nAda\t\"\toats")
  expect tab.has_text(
    role(:alert),
    "A quotation mark on line 3 may have run several rows into one.",
  )
}

test "two ditto marks in one row leave its cells in their columns" {
  rows: List<Row> = [
    ["Ada", "1 Mill Rd", "Ayr", "tea", "2"],
    ["Bob", "\"", "\"", "cup", "3"],
    ["Cy", "\"", "Ely", "\"", "1"],
    ["Di", "4\tElm St", "Ely", "pot", "5"],
  ]
  lines = rows.map(row => row.join("\t").replace("4\tElm St", "\"4\tElm St\""))
  tab = with_sheet("Name\tStreet\tCity\tItem\tQty\n{lines.join("\n")}")
  expect shown_column(tab, 4) == ["tea", "cup", "\"", "pot"] and tab.count(css(".alert")) == 0

  go_to(tab, :sql)
  tab.click("Download the corrected sheet as CSV")
  expect csv.rows(tab.downloads()[0].text(), ',')[1..] == rows
}

// A sheet whose first column is called Code.
fn with_column(cells: List<Text>) -> BrowserTab {
  with_sheet("Code\tNote\n{cells.map(cell => "{cell}\tx").join("\n")}")
}

// The Columns step's questions, each followed by its buttons.
fn asked(tab: BrowserTab) -> List<Text> { tab.texts(css(".asks span, .asks button")) }

fn script(tab: BrowserTab) -> Text {
  go_to(tab, :sql)
  tab.click("Download")
  tab.downloads()[0].text()
}

test "the codes 1.1 and 1.10 are two keys, unless she says that they're decimals" {
  tab = with_column(["1.1", "1.10", "1.2"])
  expect shown_column(tab, 1) == ["1.1", "1.10", "1.2"] and tab.value("Type of Code") == "text"
  expect asked(tab) == ["Is 1.10 a decimal or a code?", "Decimals", "Text"]
  make_table(tab, "code", ["note"])
  expect script(tab).contains("VALUES\n  ('1.1', 'x'),\n  ('1.10', 'x'),\n  ('1.2', 'x');")

  go_to(tab, :columns)
  tab.click("Decimals")
  tab.reload()
  expect shown_column(tab, 1) == ["1.10", "1.10", "1.20"] and asked(tab) == []
}

test "other such codes are asked about, and so are those that an odd cell hid" {
  (cells, example) = each(("2.9 2.10 2.11", "2.10"), ("1,1 1,10", "1,10"), ("1.1 1.10 n/a", "1.10"))
  tab = with_column(cells.words().list().map(cell => Text(cell)))
  if cells.ends_with("n/a") {
    expect asked(tab) == []
    edit_cell(tab, 3, "code", "")
  }

  expect shown_column(tab, 1).join(" ").trim() == cells.trim_suffix(" n/a")
  expect asked(tab) == ["Is {example} a decimal or a code?", "Decimals", "Text"]
}

test "a part number keeps its zero, unless she says that it's a date" {
  tab = with_column(["01-15-2100", "02-20-2100"])
  expect script(tab).contains("'01-15-2100'")
  go_to(tab, :columns)
  expect asked(tab) == ["Is 01-15-2100 a date or a code?", "Dates", "Text"]
  tab.click("Dates")
  expect shown_column(tab, 1) == ["2100-01-15", "2100-02-20"]
}

test "she says whether 1.200 € is twelve hundred" {
  tab = with_column(["1.200 €", "2.500 €", "950 €"])
  expect shown_column(tab, 1) == ["1.200 €", "2.500 €", "950 €"]
  expect asked(tab) == ["What does the point in 1.200 € mark?", "Decimals", "Thousands"]
  tab.click("Thousands")
  expect shown_column(tab, 1) == ["1200", "2500", "950"]
  for button in ["Undo", "Decimals"] { tab.click(button) }
  expect shown_column(tab, 1) == ["1.200", "2.500", "950.000"]
}

test "other numbers and dates are read with no question, whatever she types among them" {
  rows: List<Row> = [
    ["4.50", "4.5", "$4.5", "$1,200", "1.200 €", "01/15/2026", "12-15-2026", "2026-01-15"],
    ["3", "3.25", "$4.50", "$950", "2.50 €", "", "", ""],
    ["12.25", "", "", "", "", "", "", ""],
  ]
  tab = with_sheet("a\tb\tc\td\te\tf\tg\th\n{rows.map(row => row.join("\t")).join("\n")}")
  expect asked(tab) == []
  expect shown_cells(tab)[..13] == [
    "4.50", "4.50", "4.50", "1200", "1.200", "2026-01-15", "2026-12-15", "2026-01-15",
    "3.00", "3.25", "4.50", "950", "2.500",
  ]

  edit_cell(tab, 2, "a", "4.5")
  expect shown_column(tab, 1) == ["4.50", "4.50", "12.25"]
  expect tab.value("Type of a") == "decimal" and asked(tab) == []
}

test "the samples raise no question" {
  expect asked(with_sample(each("Tea shop orders", "Pottery class bookings"))) == []
}

test "a code that could be a date either way round can be kept as text for good" {
  tab = with_column(["01-02-2100", "03-04-2100"])
  expect asked(tab) == ["Is 01-02-2100 a date or a code?", "Day first", "Month first", "Text"]
  tab.click(css(".asks button", text: "Text"))
  tab.reload()
  expect asked(tab) == [] and shown_column(tab, 1) == ["01-02-2100", "03-04-2100"]
}

test "a fix doesn't answer the question for her" {
  tab = with_column(["1.200 €", "950 €"])
  edit_cell(tab, 2, "code", "9,50 €")
  expect shown_column(tab, 1) == ["1.200 €", "9,50 €"]
  expect asked(tab) == ["What does the point in 1.200 € mark?", "Thousands", "Text"]
}

test "trimming changes a column's type with no notice, even across a reload" {
  tab = with_sheet("Item,Qty,Note,Size\ntea, 5,,S\ncup,7,,M")
  expect tab.value("Type of Note") == "text" and tab.is_visible("Every cell is empty.")
  expect tab.value("Type of Qty") == "integer"
  for kind in ["text", "integer"] {
    tab.click("Trim the spaces round 1 cell")
    expect tab.value("Type of Qty") == kind
    expect not ["is now read as", "now reads another way"].any(it => tab.screen().contains(it))
    tab.reload()
  }
}
