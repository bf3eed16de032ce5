// Corrections that would have a column's other cells read another way.
import test_tabs { BrowserTab, role }
import ./helpers { edit_cell, shown_column, with_sheet }

with test_tabs

const furniture = "Item;Price\nSofa;1.200 €\nMug;2,50 €"
const trimming = "Trim the spaces round 1 cell"

fn is_told_to_choose(tab: BrowserTab, column: Str) -> Bool {
  tab.is_visible("{column} now reads another way, so it's text until you choose its type.")
}

fn expect_sofa_waits(tab: BrowserTab) {
  expect shown_column(tab, 2) == ["1.200 €", "3 €"]
  expect tab.value("Type of Price") == "text" and is_told_to_choose(tab, "price")
}

test "two edits to the mug's price don't change the sofa's, even with a reload between them" {
  tab = with_sheet(furniture)
  edit_cell(tab, 2, "price", "tbc")
  if each(false, true) { tab.reload() }
  edit_cell(tab, 2, "price", "3 €")
  expect_sofa_waits(tab)

  tab.type("Type of Price", "Decimal, with a comma")
  expect shown_column(tab, 2) == ["1200", "3"]
}

test "nothing is asked if the column comes back to the reading that it had" {
  tab = with_sheet(furniture)
  for price in ["tbc", "3,50 €"] { edit_cell(tab, 2, "price", price) }
  expect shown_column(tab, 2) == ["1200.00", "3.50"] and not is_told_to_choose(tab, "price")
}

test "an edit with trimming off doesn't change the sofa's price" {
  tab = with_sheet(furniture.replace("2,50", " 2,50"))
  tab.click(trimming)
  edit_cell(tab, 2, "price", "3 €")
  expect_sofa_waits(tab)
}

test "turning trimming back on doesn't change the sofa's price" {
  tab = with_sheet(furniture.replace("2,50", " 2,50"))
  tab.click(trimming)
  edit_cell(tab, 2, "price", " 3 €")
  tab.click(trimming)
  expect_sofa_waits(tab)
}

test "emptying one date and typing another doesn't swap day and month in the rest" {
  tab = with_sheet("Item,Day\ntea,3/4/2026\njam,13/4/2026")
  expect shown_column(tab, 2)[0] == "2026-04-03"
  for day in ["", "4/13/2026"] { edit_cell(tab, 2, "day", day) }
  expect shown_column(tab, 2) == ["3/4/2026", "4/13/2026"]
  expect tab.value("Type of Day") == "text" and is_told_to_choose(tab, "day")

  tab.type("Type of Day", "Date, month first")
  expect shown_column(tab, 2) == ["2026-03-04", "2026-04-13"]
}

test "the sofa keeps its price if an older version saved the first edit" {
  tab = with_sheet(furniture)
  edit_cell(tab, 2, "price", "tbc")
  saved = tab.stored(:local, "project") else panic("it was saved")
  older = saved.replace(`,"earlier_kinds":[[1,"decimal_comma"]]`, "")
  expect older != saved
  tab.store(:local, "project", older)
  tab.reload()
  edit_cell(tab, 2, "price", "3 €")
  expect_sofa_waits(tab)
}

test "switching trimming off and on again leaves no work to ask about" {
  tab = with_sheet(furniture.replace("2,50", " 2,50"))
  for button in [trimming, trimming, "Back", "Forget it"] { tab.click(button) }
  expect tab.is_disabled(role(:tab, "Columns"))
}
