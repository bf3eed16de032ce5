// "Merge all" in one table, after she has called two keys different in another.
import test_tabs { BrowserTab, css }
import ./helpers { corrected_cells, look_alike_cards, make_table, offers, shown_column, with_sheet }

with test_tabs

const orders = """
  Customer,City,Item,Price
  Jan Li,Boston,tea,5
  Jan Li,Boston,cup,8
  Janli,Boston,tea,5
  Ada,Ayr,tea,5
  ADA,Ayr,tea,5
  """

fn with_two_tables(sheet: Str) -> BrowserTab {
  tab = with_sheet(sheet)
  make_table(tab, "customer", ["city"])
  make_table(tab, "customer", ["price"], second_key: "item")
  tab.click("Check every row")
  tab
}

fn expect_only_ada_merged(tab: BrowserTab, table: Str) {
  expect offers(tab).all(offer => offer == "Merges 1 key")
  tab.click("Merge all in {table}")
  expect corrected_cells(tab) == ["row 5, customer"] and offers(tab) == []
  expect shown_column(tab, 1) == ["Jan Li", "Jan Li", "Janli", "Ada", "Ada"]
}

test "two customers stay two in a table that has a longer key, unless she merges them by hand" {
  tab = with_two_tables(orders)
  expect offers(tab) == ["Merges 2 keys", "Merges 2 keys"]
  tab.click("They're different: Janli and Jan Li")
  expect_only_ada_merged(tab, "customer_prices")
  tab.click("Apply the split")
  expect tab.texts(css(".order .number")) == ["3 rows", "4 rows", "5 rows"]

  tab.click("Back")
  expect look_alike_cards(tab) == ["Janli + tea looks like Jan Li + tea"]
  tab.click("Keep Jan Li + tea over Janli + tea")
  expect shown_column(tab, 1)[2] == "Jan Li"
}

test "two longer keys stay two when customers are merged" {
  tab = with_two_tables(orders)
  tab.click("They're different: Janli + tea and Jan Li + tea")
  expect_only_ada_merged(tab, "customers")
  expect look_alike_cards(tab) == ["Janli looks like Jan Li"]
}

test "her answer is heeded after a reload, and while its table is removed" {
  tab = with_two_tables(orders)
  for button in ["They're different: Janli and Jan Li", "Back", "Remove customers"] {
    tab.click(button)
  }

  tab.reload()
  tab.click("Check every row")
  expect_only_ada_merged(tab, "customer_prices")
}

test "asking again lets the other table merge them" {
  tab = with_two_tables(orders)
  for button in ["They're different: Janli and Jan Li", "Ask again about Janli and Jan Li"] {
    tab.click(button)
  }

  expect offers(tab) == ["Merges 2 keys", "Merges 2 keys"]
}

test "her answer is heeded for a key that was pasted with spaces round it" {
  tab = with_two_tables("Customer,City,Item,Price\nJan Li,Boston,tea,5\n Janli ,Boston,tea,5")
  expect offers(tab) == ["Merges 1 key", "Merges 1 key"]
  tab.click("They're different: Janli and Jan Li")
  expect offers(tab) == [] and look_alike_cards(tab) == ["Janli + tea looks like Jan Li + tea"]
}
