// A column is held back as text if a change to some cells would have others read another way.
import test_tabs { BrowserTab, role }
import ./helpers {
  at_exceptions, edit_cell, go_to, shown_cells, shown_column, with_customers, with_sheet,
}

with test_tabs

const furniture = "Item;Price\nSofa;1.200 €\nMug;2,50 €"
const trimming = "Trim the spaces round 1 cell"

fn is_told_to_choose(tab: BrowserTab, column: Str) -> Bool {
  tab.is_visible("{column} now reads another way, so it's text until you choose its type.")
}

fn expect_sofa_waits(tab: BrowserTab) {
  expect shown_column(tab, 2) == ["1.200 €", "3 €"]
  expect tab.value("Type of Price") == "text" and is_told_to_choose(tab, "price")
}

test "two edits to the mug's price don't change the sofa's, even with a reload between them" {
  tab = with_sheet(furniture)
  edit_cell(tab, 2, "price", "tbc")
  if each(false, true) { tab.reload() }
  edit_cell(tab, 2, "price", "3 €")
  expect_sofa_waits(tab)

  tab.type("Type of Price", "Decimal, with a comma")
  expect shown_column(tab, 2) == ["1200", "3"]
}

test "nothing is asked if the column comes back to the reading that it had" {
  tab = with_sheet(furniture)
  for price in ["tbc", "3,50 €"] { edit_cell(tab, 2, "price", price) }
  expect shown_column(tab, 2) == ["1200.00", "3.50"] and not is_told_to_choose(tab, "price")
}

test "an edit with trimming off doesn't change the sofa's price" {
  tab = with_sheet(furniture.replace("2,50", " 2,50"))
  tab.click(trimming)
  edit_cell(tab, 2, "price", "3 €")
  expect_sofa_waits(tab)
}

test "turning trimming back on doesn't change the sofa's price" {
  tab = with_sheet(furniture.replace("2,50", " 2,50"))
  tab.click(trimming)
  edit_cell(tab, 2, "price", " 3 €")
  tab.click(trimming)
  expect_sofa_waits(tab)
}

test "emptying one date and typing another doesn't swap day and month in the rest" {
  tab = with_sheet("Item,Day\ntea,3/4/2026\njam,13/4/2026")
  expect shown_column(tab, 2)[0] == "2026-04-03"
  for day in ["", "4/13/2026"] { edit_cell(tab, 2, "day", day) }
  expect shown_column(tab, 2) == ["3/4/2026", "4/13/2026"]
  expect tab.value("Type of Day") == "text" and is_told_to_choose(tab, "day")

  tab.type("Type of Day", "Date, month first")
  expect shown_column(tab, 2) == ["2026-03-04", "2026-04-13"]
}

test "the sofa keeps its price if an older version saved the first edit" {
  tab = with_sheet(furniture)
  edit_cell(tab, 2, "price", "tbc")
  saved = tab.stored(:local, "project") else panic("it was saved")
  older = saved.replace(`,"earlier_kinds":[[1,"decimal_comma"]]`, "")
  expect older != saved
  tab.store(:local, "project", older)
  tab.reload()
  edit_cell(tab, 2, "price", "3 €")
  expect_sofa_waits(tab)
}

test "switching trimming off and on again leaves no work to ask about" {
  tab = with_sheet(furniture.replace("2,50", " 2,50"))
  for button in [trimming, trimming, "Back", "Forget it"] { tab.click(button) }
  expect tab.is_disabled(role(:tab, "Columns"))
}

test "an edit doesn't swap day and month in the other rows, and one Undo takes it all back" {
  tab = with_sheet("Item\tDay\ntea\t3/4/2026\njam\t13/1/2026")
  edit_cell(tab, 2, "day", "1/13/2026")
  expect shown_cells(tab) == ["tea", "3/4/2026", "jam", "1/13/2026"]

  tab.click("Undo")
  expect shown_cells(tab) == ["tea", "2026-04-03", "jam", "2026-01-13"]
}

test "an edit to one row doesn't turn round the dates that she said are day first" {
  tab = with_sheet("Item\tDay\ntea\t3/4/2026\njam\t5/6/2026")
  tab.click("Day first")
  edit_cell(tab, 2, "day", "1/13/2026")
  expect tab.is_visible("day is now read as text.")
  expect shown_cells(tab) == ["tea", "3/4/2026", "jam", "1/13/2026"]
}

test "keeping 1.205 doesn't make it, and the other rows, a thousand times as much" {
  sheet = "Item\tKg\ntea\t1,205\ntea\t1,205\ntea\t1,25{"\njam\t3,405\noats\t5".repeat(3)}"
  tab = at_exceptions(with_sheet(sheet))
  tab.click("Keep 1.205")
  expect shown_cells(tab)[4..8] == ["tea", "1,205", "jam", "3,405"]
  expect is_told_to_choose(tab, "kg")

  go_to(tab, :columns)
  tab.type("Type of Kg", "Decimal, with a comma")
  expect shown_cells(tab)[4..8] == ["tea", "1.205", "jam", "3.405"]
}

test "keeping 1,200 among weights that she's been asked about doesn't make it twelve hundred" {
  sheet = "Item\tKg\ntea\t1,200\ntea\t1,200\ntea\t1,25{"\njam\t3,400\noats\t5".repeat(3)}"
  tab = at_exceptions(with_sheet(sheet))
  tab.click("Keep 1,200")
  expect shown_cells(tab)[4..8] == ["tea", "1,200", "jam", "3,400"]
  go_to(tab, :columns)
  tab.click("Decimals")
  expect shown_cells(tab)[4..8] == ["tea", "1.200", "jam", "3.400"]
}

test "merging away a column's only odd cell doesn't make one key of 1 and 1.0" {
  tab = with_customers("Customer,City\n1,Ayr\n1.0,Ayr\n20,Ely\n2 0,Ely")
  tab.click(each("Merge all in customers", "Keep 20 over 2 0"))
  expect shown_column(tab, 1) == ["1", "1.0", "20", "20"]
  expect not tab.screen().contains("now reads another way")
}

test "a merge may change its column's type if that unites nothing else" {
  tab = with_customers("Customer,City\n1,Ayr\n20,Ely\n2 0,Ely")
  tab.click("Merge all in customers")
  expect tab.is_visible("customer is now read as whole numbers.")
}

test "she's told that a merge has held a column back, if it was once read as numbers" {
  tab = with_customers("Customer,City\n1,Ayr\n1.0,Ayr\n20,Ely\n20,Ely")
  edit_cell(tab, 4, "customer", "2 0")
  expect not is_told_to_choose(tab, "customer")
  tab.click("Merge all in customers")
  expect shown_column(tab, 1) == ["1", "1.0", "20", "20"] and is_told_to_choose(tab, "customer")
}
