import test_tabs { css, open_tab, role }

with test_tabs

test "a sheet that can't be read is explained, and stays in the field" {
  tab = open_tab("/")
  tab.click("Read the sheet")
  expect tab.has_text(role(:alert), "There's nothing here yet.")

  tab.type("Your sheet", "a,b\n1,2,3")
  expect tab.count(role(:alert)) == 0
  tab.click("Read the sheet")
  expect tab.has_text(role(:alert), "Line 2 has 3 cells, but the first line has 2.")
  expect tab.value("Your sheet") == "a,b\n1,2,3"
}

test "a sheet with no header keeps its first row" {
  tab = open_tab("/")
  tab.paste("Your sheet", "Tea,4\nJam,3")
  tab.click("The first row has the column names")
  tab.click("Read the sheet")
  expect tab.texts(css(".cells th")) == ["Row", "column_1", "column_2"]
  expect tab.texts(css(".cells .value")) == ["Tea", "4", "Jam", "3"]
}

test "a file that isn't text is refused" {
  tab = open_tab("/")
  tab.add_file("orders.xlsx", "application/zip", [0x50, 0x4b, 0xff, 0xfe])
  tab.drop_files("Your sheet", ["orders.xlsx"])
  expect tab.has_text(role(:alert), "orders.xlsx isn't UTF-8 text.")
}
