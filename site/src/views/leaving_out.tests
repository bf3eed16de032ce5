// Leaving a column out, as every step of the page shows it.
import csv
import test_tabs { BrowserTab, css, open_tab, role }
import ../rules/project { Step }
import ./helpers {
  accept_all, at_exceptions, corrected_cells, edit_cell, exception_cards, go_to, look_alike_cards,
  make_table, shown_column, with_sample, with_sheet,
}

with test_tabs

const cards = "Item,Card,Qty\ntea,4111 1111,2\ntea,5500 0000,2"

fn leave_out(tab: BrowserTab, header: Str) {
  go_to(tab, :columns)
  tab.click("Leave out {header}")
}

fn headings(tab: BrowserTab) -> List<Text> { tab.texts(css(".cells th"))[1..] }

// Each table's name and columns, as the diagram has them.
fn tables(tab: BrowserTab) -> List<Text> {
  go_to(tab, :tables)
  List.filled_by(tab.count(css("g.table")), at => {
    tab.texts(css("g.table:nth-of-type({at + 1}) :is(.title, .name)")).join(" ")
  })
}

fn exceptions(tab: BrowserTab) -> List<Text> {
  go_to(tab, :exceptions)
  exception_cards(tab)
}

// The two scripts, the corrected CSV and the join query.
fn results(tab: BrowserTab) -> List<Text> {
  go_to(tab, :sql)
  for button in [
    "PostgreSQL",
    "Download",
    "SQLite",
    "Download",
    "Download the corrected sheet as CSV",
    "Join query",
  ] {
    tab.click(button)
  }

  tab.downloads().last_items(3).map(file => file.text()) + tab.texts(css(".outputs .code"))
}

test "a column that's left out before the tables are found is in nothing that she takes" {
  set_time_limit(120s)
  tab = with_sample("Tea shop orders")
  tab.click("Leave out Address")
  accept_all(tab)
  expect tables(tab).sorted() == [
    "customers customer_email customer_name zip",
    "order_lines id order_no sku qty",
    "orders order_no order_date customer_email",
    "products sku product unit_price",
    "zips zip city state",
  ]
  expect exceptions(tab) == ["05401 has 2 versions of city", "0027 has 2 versions of unit_price"]

  tab.click("Go with the majority")
  taken = results(tab)
  expect taken.size == 4
  for text in taken {
    expect text.lower_ascii().contains("zip")
    expect not text.contains("Linden") and not text.lower_ascii().contains("address")
  }

  expect csv.rows(taken[2], ',').map(row => row.size) == List.filled(37, 11)
  tab.click("Joined back")
  expect headings(tab).size == 11 and tab.has_text(role(:status), "exactly: 36 rows")
  expect tab.texts(css(".cells .value"))[3..5] == ["Maya Okafor", "02134"]
}

test "a column goes from an accepted table with its exception, and one Undo puts it back" {
  set_time_limit(120s)
  tab = at_exceptions(with_sample("Tea shop orders"))
  before = tables(tab)
  expect before.has("products sku product unit_price") and exceptions(tab).size == 3

  leave_out(tab, "Unit price")
  expect tables(tab) == before.map(table => table.replace(" unit_price", ""))
  expect exceptions(tab).size == 2

  tab.click("Undo")
  expect tables(tab) == before and exceptions(tab).size == 3
}

test "a column comes back to its place in the main table, with its name, type and corrections" {
  set_time_limit(120s)
  tab = at_exceptions(with_sample("Tea shop orders"))
  tab.click("Go with the majority")
  go_to(tab, :columns)
  tab.type("Name of Unit price", "price")
  tab.press("enter")
  tab.click("Leave out Unit price")
  go_to(tab, :exceptions)
  expect corrected_cells(tab) == ["row 24, address", "row 34, city"]
  tab.reload()
  expect corrected_cells(tab) == ["row 24, address", "row 34, city"]

  go_to(tab, :columns)
  expect tab.texts(css(".card li:nth-child(11) .left-out > *")) == ["price", "Left out"]
  tab.click("Bring back Unit price")
  expect headings(tab)[10] == "price" and tab.value("Type of Unit price") == "decimal"
  expect shown_column(tab, 11)[14] == "11.00"
  expect tables(tab).has("order_lines id order_no sku price qty")
  expect exceptions(tab) == [] and corrected_cells(tab).size == 3

  tab.click("Undo")
  expect tab.is_visible("Bring back Unit price")
}

test "a table stays when it has only its key left" {
  set_time_limit(120s)
  tab = at_exceptions(with_sample("Pottery class bookings"))
  before = exception_cards(tab)
  expect before.size == 3 and before.has("Sam Lee has 2 versions of phone")

  leave_out(tab, "Phone")
  expect tables(tab).has("students student")
  expect exceptions(tab) == before.filter(card => not card.contains("Sam Lee"))
  expect tab.texts(css(".exceptions .says small")) == ["row 18", "row 18"]
  expect tab.is_disabled("Apply the split")
}

test "keys that only differed in a column that's left out agree" {
  tab = with_sheet("Customer,City,Note,Item\nAda Novak,Boston,vip,tea\nAda Novk,Boston,late,cup")
  make_table(tab, "customer", ["city", "note"])
  go_to(tab, :exceptions)
  expect look_alike_cards(tab) == []

  leave_out(tab, "Note")
  go_to(tab, :exceptions)
  expect look_alike_cards(tab) == ["Ada Novk looks like Ada Novak"]
  expect not tab.screen().contains("vip")
}

test "rows that become the same both stay, and the last column can't be left out" {
  tab = with_sheet(cards)
  tab.click("Leave out Card")
  expect results(tab)[2] == "Item,Qty\r\ntea,2\r\ntea,2\r\n"

  go_to(tab, :columns)
  expect not tab.is_disabled("Leave out Item")
  tab.click("Leave out Qty")
  expect tab.is_disabled("Leave out Item") and headings(tab) == ["item"]
}

test "a row that has nothing else is still a row of the CSV" {
  tab = with_sheet("Item,Note\ntea,\n,call back\njam,")
  tab.click("Leave out Note")
  expect results(tab)[2] == "Item\r\ntea\r\n\"\"\r\njam\r\n"
}

test "leaving out a key removes its table and tells her, and one Undo restores both" {
  set_time_limit(120s)
  tab = at_exceptions(with_sample("Pottery class bookings"))
  before = tables(tab)
  leave_out(tab, "Rate")
  expect tab.is_visible("Removed the table class_fees, whose key had rate.")
  expect tables(tab).sorted() == [
    "bookings id booked_on student class_code fee paid",
    "classes class_code class day teacher_email",
    "students student phone",
    "teachers teacher_email teacher",
  ]

  tab.click("Undo")
  expect tables(tab) == before
}

test "no other column gets its name, or changes its own" {
  tab = with_sheet("ID,Name,name\n1,a,b")
  for button in ["Leave out ID", "Leave out Name"] { tab.click(button) }
  tab.type("Name of name", "id")
  tab.press("enter")
  expect tab.is_visible("Another column is already called id.")
  expect tables(tab) == ["records row_id name_2"]

  go_to(tab, :columns)
  for button in ["Bring back Name", "Bring back ID"] { tab.click(button) }
  expect headings(tab) == ["id", "name", "name_2"]
}

test "it isn't edited, searched, counted for trimming or offered to a table" {
  tab = with_sheet(cards.replace("4111", " 4111"))
  expect tab.is_visible("Trim the spaces round 1 cell")
  tab.click("Leave out Card")
  expect not tab.is_visible("Trim the spaces round 1 cell") and not tab.screen().contains("4111")

  tab.click("Edit row 1")
  expect tab.texts(css("dialog label")) == ["item", "qty"]
  tab.click("Cancel")
  edit_cell(tab, 2, "qty", "3")
  tab.type("Search the sheet", "5500")
  expect shown_column(tab, 2) == []
  tab.click("Bring back Card")
  expect tab.texts(css(".cells .value")) == ["tea", "5500 0000", "3"]

  for button in ["Undo", "Find the tables", "Make your own"] { tab.click(button) }
  for field in ["Key", "Other columns"] {
    tab.type(field, "t")
    expect tab.texts(role(:option)) == ["item", "qty"]
    tab.type(field, "card")
    expect not tab.is_visible(role(:option, "card"))
    tab.press("tab")
  }
}

test "a double click doesn't bring it straight back, or leave out the next one" {
  tab = with_sheet(cards)
  tab.double_click("Leave out Item")
  expect headings(tab) == ["card", "qty"]
}

test "another tab can leave out a key or a disputed column at any step" {
  set_time_limit(120s)
  tab = at_exceptions(with_sample("Tea shop orders"))
  step = each(Step.columns, :tables, :exceptions, :sql)
  if step == :sql { tab.click("Go with the majority") }
  go_to(tab, step)
  if step == :sql { tab.click("Joined back") }

  other = open_tab("/", browser: "other")
  other.store(:local, "project", tab.stored(:local, "project") else panic("it was saved"))
  other.reload()
  go_to(other, :columns)
  for header in ["Address", "Zip"] { other.click("Leave out {header}") }
  go_to(other, step)
  tab.store(:local, "project", other.stored(:local, "project") else panic("it was saved"))
  expect headings(tab).has("city") and not headings(tab).any(name => name is "address" | "zip")
}
