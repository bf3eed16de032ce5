import test_tabs { BrowserTab, css }
import ./helpers { go_to, make_table, pick_column, with_sample, with_sheet }

with test_tabs

fn tea_shop() -> BrowserTab {
  tab = with_sample("Tea shop orders")
  tab.click("Find the tables")
  tab
}

// A chip's text ends with its button.
fn chips(tab: BrowserTab) -> List<Text> {
  tab.texts(css(".chip")).map(chip => Text(chip.trim_suffix(" ×")))
}

fn main_card(tab: BrowserTab) -> Text { copy tab.texts(css(".cards > li:last-child p"))[0] }

test "each suggestion says what it found, and how well that holds" {
  tab = tea_shop()
  expect tab.texts(css(".suggested h2")) == ["orders", "customers", "zips", "products"]
  expect tab.is_visible("Each sku has one product and unit_price.")

  tab.click("Accept all")
  expect tab.texts(css(".evidence .badge"))
    == ["Always", "1 exception", "1 exception", "1 exception"]
  expect tab.texts(css(".evidence .muted"))
    == ["36 rows down to 20", "36 rows down to 10", "36 rows down to 5", "36 rows down to 7"]
  expect main_card(tab) == "The main table keeps every row, with order_no, sku and qty."

  tab.click("Undo")
  expect tab.count(css(".suggested")) == 4
}

test "a table takes the columns inside it until they have one of their own" {
  tab = tea_shop()
  tab.click("Accept customers")
  expect chips(tab) == ["customer_name", "address", "zip", "city", "state"]
  tab.click("Accept zips")
  tab.click("Remove customers")
  expect chips(tab) == ["city", "state"]
  expect main_card(tab).contains("customer_name, address, zip, sku")
}

test "a column can be added to a table, and taken out" {
  tab = tea_shop()
  tab.click("Accept products")
  pick_column(tab, "Columns of products", "qty")
  expect chips(tab) == ["product", "unit_price", "qty"]
  tab.press("escape")
  tab.click("Remove: unit_price")
  expect main_card(tab).ends_with("sku and unit_price.")
}

test "tables are renamed, but not to the same name" {
  tab = tea_shop()
  tab.click("Accept products")
  tab.type("Name of products", "Tea Things")
  tab.press("enter")
  tab.type("Name of order_lines", "tea things")
  tab.press("enter")
  expect tab.is_visible("Another table is already called tea_things.")
  expect tab.value("Name of order_lines") == "order_lines"
}

test "she can make a table that wasn't suggested" {
  tab = with_sheet("Team,City\nOwls,Ayr\nBats,Ely")
  tab.click("Find the tables")
  expect tab.screen().contains("No column clearly determines another")
  tab.click("Make your own")
  expect tab.is_disabled("Make the table")
  pick_column(tab, "Key", "team")
  tab.press("tab")
  pick_column(tab, "Other columns", "city")
  tab.press("tab")
  tab.click("Make the table")
  expect tab.value("Name of teams") == "teams"
  expect main_card(tab) == "The main table keeps every row, with team."

  tab.click("Make your own")
  pick_column(tab, "Key", "team")
  expect tab.screen().contains("A table has that key already.")
    and tab.is_disabled("Make the table")
}

test "the name that she gave the main table isn't taken by a table that she accepts later" {
  tab = tea_shop()
  tab.type("Name of order_lines", "orders")
  tab.press("enter")
  tab.click("Accept orders")
  expect tab.value(css(".cards > li:last-child input")) == "orders"
  expect tab.value(css(".cards > li:first-child header input")) == "orders_2"
}

test "she's asked before the name that she gave the main table is lost" {
  tab = tea_shop()
  tab.type("Name of order_lines", "sales")
  tab.press("enter")
  go_to(tab, :paste)
  tab.click("Pottery class bookings")
  expect tab.is_visible("Replace “Tea shop orders”?")
}

const two_orders = "Customer,City,Item,Price\nAda,Ayr,tea,5\nBob,Ely,cup,8"

test "a key can't be made of columns that are in two tables" {
  tab = with_sheet(two_orders)
  make_table(tab, "customer", ["city"])
  tab.click("Make your own")
  for column in ["city", "item"] { pick_column(tab, "Key", column) }
  tab.press("tab")
  expect tab.is_visible("The columns of a key have to stay together in one table.")
  expect tab.is_disabled("Make the table")
}

test "a table can't take part of another's key" {
  tab = with_sheet(two_orders)
  make_table(tab, "city", ["price"], second_key: "item")
  make_table(tab, "customer", [])
  pick_column(tab, "Columns of customers", "city")
  expect tab.is_visible("That would separate the columns of a table's key.")
  expect chips(tab) == ["price"]
}
