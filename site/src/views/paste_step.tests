import test_tabs { css, open_tab, role }
import ./helpers { go_to, with_sample, with_sheet }

with test_tabs

test "a sheet that can't be read is explained, and stays in the field" {
  tab = open_tab("/")
  tab.click("Read the sheet")
  expect tab.has_text(role(:alert), "There's nothing here yet.")

  tab.type("Your sheet", "a,b\n1,2,3")
  expect tab.count(role(:alert)) == 0
  tab.click("Read the sheet")
  expect tab.has_text(role(:alert), "Line 2 has 3 cells, but the first line has 2.")
  expect tab.value("Your sheet") == "a,b\n1,2,3"
}

test "a sheet with no header keeps its first row" {
  tab = open_tab("/")
  tab.paste("Your sheet", "Tea,4\nJam,3")
  tab.click("The first row has the column names")
  tab.click("Read the sheet")
  expect tab.texts(css(".cells th")) == ["Row", "column_1", "column_2"]
  expect tab.texts(css(".cells .value")) == ["Tea", "4", "Jam", "3"]
}

test "a file that isn't text is refused" {
  tab = open_tab("/")
  tab.add_file("orders.xlsx", "application/zip", [0x50, 0x4b, 0xff, 0xfe])
  tab.drop_files("Your sheet", ["orders.xlsx"])
  expect tab.has_text(role(:alert), "orders.xlsx isn't UTF-8 text.")
}

test "any one decision is asked about before it's forgotten, but a change of step isn't" {
  set_time_limit(120s)
  tab = with_sheet("Item,Qty\n Tea,4")
  tab.click("Back")
  fresh = tab.stored(:local, "project") else panic("it was saved")
  for (before, after, is_work) in [
    (`"headers":["Item"`, `"headers":["thing"`, true),
    (`"kinds":[null`, `"kinds":["text"`, true),
    (`"trims":true`, `"trims":false`, true),
    (`"fixes":[]`, `"fixes":[{"row":0,"column":0,"value":"Jam"}]`, true),
    (`"groups":[]`, `"groups":[{"name":"items","key":[0],"members":[1]}]`, true),
    (`"main_name":"records"`, `"main_name":"stock"`, true),
    (`"step":"paste"`, `"step":"sql"`, false),
  ] {
    expect fresh.contains(before)
    tab.store(:local, "project", fresh.replace(before, after))
    go_to(tab, :paste)
    tab.click("Forget it")
    expect (after, tab.is_visible("Forget “Pasted sheet”?")) == (after, is_work)
    if is_work { tab.click("Cancel") }
  }
}

test "a sample that's only been looked at is replaced without a question" {
  tab = with_sample(each("Tea shop orders", "Pottery class bookings"))
  tab.click("Back")
  tab.type("Your sheet", "Item,Qty\nTea,4")
  tab.click("Read the sheet")
  expect tab.texts(css(".cells th")) == ["Row", "item", "qty"]
}
