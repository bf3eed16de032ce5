import test_tabs { css, open_tab, role }
import ./helpers { shown_cells, with_sheet }

with test_tabs

const prices = "Item\tPrice\nTea\t$4.5\nJam\t3.25"

test "the sheet shows its cells as the database will have them" {
  tab = with_sheet(prices)
  expect tab.texts(css(".cells th")) == ["Row", "item", "price"]
  expect shown_cells(tab) == ["Tea", "4.50", "Jam", "3.25"]

  tab.type("Search the sheet", "jam")
  expect shown_cells(tab) == ["Jam", "3.25"]
}

test "an edit is marked, outlasts a reload, and can be undone and redone" {
  tab = with_sheet(prices)
  tab.click("Edit row 1")
  expect tab.value("price") == "$4.5"
  tab.type("price", "$5")
  tab.click("Save")
  expect tab.texts(css(".fixed")) == ["5.00"]

  tab.click("Undo")
  expect shown_cells(tab)[1] == "4.50" and tab.is_disabled("Undo")
  tab.press("ctrl+shift+z")
  tab.reload()
  expect shown_cells(tab) == ["Tea", "5.00", "Jam", "3.25"]
}

test "an edit that's canceled changes nothing, and isn't offered again" {
  tab = with_sheet(prices)
  tab.click("Edit row 1")
  tab.type("item", "Coffee")
  tab.press("escape")
  tab.click("Edit row 1")
  expect tab.value("item") == "Tea"
  tab.click("Save")
  expect tab.is_disabled("Undo")
}

test "she's told when an edit changes a column's kind" {
  tab = with_sheet(prices)
  tab.click("Edit row 2")
  tab.type("price", "007")
  tab.click("Save")
  expect tab.is_visible("price is now read as text.")
  expect shown_cells(tab) == ["Tea", "$4.5", "Jam", "007"]
}

test "another tab's change shows here, and can't be undone from here" {
  tab = with_sheet(prices)
  other = open_tab("/")
  for (editor, item) in [(tab, "Coffee"), (other, "Cocoa")] {
    editor.click("Edit row 1")
    editor.type("item", item)
    editor.click("Save")
  }

  expect shown_cells(tab)[0] == "Cocoa" and tab.is_disabled("Undo")
}

test "work goes on when the browser can't save it" {
  tab = open_tab("/")
  tab.set_storage_full(true)
  tab.type("Your sheet", prices)
  tab.click("Read the sheet")
  expect tab.has_text(role(:alert), "can't save your work")
  tab.click("Edit row 2")
  tab.type("item", "Oats")
  tab.click("Save")
  expect shown_cells(tab) == ["Tea", "4.50", "Oats", "3.25"]
}

test "a NUL, which would cut the script short, can't be typed into a cell" {
  tab = with_sheet(prices)
  tab.click("Edit row 1")
  tab.type("item", "Te\u{0}a")
  tab.click("Save")
  expect tab.is_visible("A database can't store the NUL character.")
  tab.click("Cancel")
  expect tab.is_disabled("Undo")
}
