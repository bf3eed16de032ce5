import csv
import test_tabs { css, role }
import ./helpers { shown_cells, with_sample, with_sheet }

with test_tabs

test "each column's type is shown, with the reason" {
  tab = with_sample("Tea shop orders")
  kinds = ["Order no", "Order date", "Zip", "Unit price"].map(name => tab.value("Type of {name}"))
  expect kinds == ["integer", "date_month_first", "text", "decimal"]
  remarks = tab.texts(css(".remark"))
  expect remarks[5] == "Stays text, so 02134 keeps its leading zero."
  expect remarks[10] == "36 cells respelled: $11.00 → 11.00"
  expect tab.texts(css("[aria-label='Type of Zip'] option")) == ["Text"]
}

test "she says which way round the dates are, and can make numbers text" {
  tab = with_sheet("Day\tCost\n3/4/2026\t$1,200")
  expect shown_cells(tab) == ["3/4/2026", "1200"]
  tab.click("Day first")
  tab.type("Type of Cost", "Text")
  expect shown_cells(tab) == ["2026-04-03", "$1,200"]
}

test "emptying an odd cell gives a column its type" {
  tab = with_sheet("Id,Qty\na,1\nb,2\nc,n/a\nd,4\ne,5")
  expect tab.is_visible("These are whole numbers, but for n/a in row 3.")
  tab.click("Empty 1 cell")
  expect tab.value("Type of Qty") == "integer"
}

test "a name is tidied, and a blank or taken one is refused" {
  tab = with_sheet("Item,Price\nTea,4")
  for (typed, notice) in [
    ("Item", "Another column is already called item."),
    (" ", "A name needs a letter or a digit."),
  ] {
    tab.type("Name of Price", typed)
    tab.press("enter")
    expect tab.is_visible(notice) and tab.value("Name of Price") == "price"
  }

  tab.type("Name of Price", "Unit Cost")
  tab.press("enter")
  expect tab.texts(css(".cells th")) == ["Row", "item", "unit_cost"]
}

test "she's told what was tidied, and can keep the spaces" {
  tab = with_sheet("Item,Qty\nTea, 4\n,\nJam")
  expect tab.is_visible("Left out 1 empty row.")
  expect tab.is_visible("Filled out 1 short row with empty cells.")
  expect tab.value("Type of Qty") == "integer"
  tab.click("Trim the spaces round 1 cell")
  expect tab.value("Type of Qty") == "text"
}

test "another sheet only replaces her work if she agrees" {
  tab = with_sheet("Item,Qty\nTea,4")
  tab.type("Type of Qty", "Text")
  tab.click("Back")
  tab.click("Tea shop orders")
  tab.click("Cancel")
  tab.click("Carry on")
  expect tab.value("Type of Qty") == "text"

  tab.click("Back")
  tab.click("Tea shop orders")
  tab.click("Replace")
  expect tab.value("Type of Qty") == "integer" and tab.is_disabled("Undo")
}

test "an edit to one row doesn't turn round the dates that she said are day first" {
  tab = with_sheet("Item\tDay\ntea\t3/4/2026\njam\t5/6/2026")
  tab.click("Day first")
  tab.click("Edit row 2")
  tab.type("day", "1/13/2026")
  tab.click("Save")
  expect tab.is_visible("day is now read as text.")
  expect shown_cells(tab) == ["tea", "3/4/2026", "jam", "1/13/2026"]
}

test "she's told of an odd cell that has a figure in it, but isn't offered to empty it" {
  tab = with_sheet("Item\tCost{"\ntea\t$4".repeat(8)}\njam\tn/a\nrefund\t($40.00)")
  expect tab.is_visible("These are whole numbers, but for n/a in row 9 and 1 more.")
  expect tab.count(css(".remark button")) == 0
}

test "taking all the page's advice about odd cells erases no figure" {
  set_time_limit(120s)
  usual = each("$4", "4,5", "1/13/2026")
  odd: List<Text> = [
    "?", "$2.50", "($40.00)", "€7", "12 kg", "1 200", "$007", "17/1/2026", "2026-02-30",
  ]
  rows = List.filled(9, odd.map(_ => Text(usual))) + [odd.map(_ => Text("n/a")), odd]
  tab = with_sheet(rows.map(row => row.join("\t")).join("\n"))
  for at in 1..=odd.size {
    button = css(".card li:nth-child({at}) .remark button")
    if tab.count(button) == 1 { tab.click(button) }
  }

  tab.click(role(:tab, "SQL"))
  tab.click("Download the corrected sheet as CSV")
  last_row = csv.rows(tab.downloads()[0].text(), ',')[10]
  expect last_row.map(cell => cell.is_empty()) == odd.map(cell => cell == "?")
}

test "she's warned when two ditto marks have made one row of two" {
  tab = with_sheet("Name\tAddress\tItem\nAda\t1 Mill Rd\ttea\nAda\t\"\tjam\nAda\t\"\toats")
  expect tab.has_text(
    role(:alert),
    "A quotation mark on line 3 may have run several rows into one.",
  )
}
