import test_tabs { BrowserTab, css, role }
import ../rules/helpers as sheets { misspelled_customers }
import ./helpers { corrected_cells, exception_cards, shown_column, with_customers }

with test_tabs

fn open_dialog(tab: BrowserTab) {
  for button in ["Back", "Merge two keys of customers"] { tab.click(button) }
}

fn pick_keys(tab: BrowserTab, gone: Str, kept: Str) {
  for (field, part) in [("The key to merge", gone), ("The key to keep", kept)] {
    tab.type(field, part)
    tab.press("enter")
  }
}

test "a nickname is merged by hand, and its other city is then an exception" {
  set_time_limit(120s)
  tab = with_customers(misspelled_customers)
  open_dialog(tab)
  pick_keys(tab, "bob", "rt mar")
  expect tab.is_visible("Robert Marsh is written to the 1 row of Bob Marsh.")
  for button in ["Merge", "Check every row"] { tab.click(button) }
  expect corrected_cells(tab) == ["row 10, customer"]
  expect exception_cards(tab) == ["Robert Marsh has 2 versions of city"]
  expect tab.texts(css(".exceptions b")) == ["Dallas", "Austin"]
  expect tab.is_disabled("Apply the split")

  tab.click("Put back row 10, customer")
  expect exception_cards(tab) == [] and not tab.is_disabled("Apply the split")
}

test "two keys that she called different can be merged, but not a key with itself" {
  set_time_limit(120s)
  tab = with_customers(misspelled_customers)
  tab.click("They're different: SAM LEE and Sam Lee")
  open_dialog(tab)
  pick_keys(tab, "SAM LEE", "SAM LEE")
  expect tab.is_disabled("Merge")
  pick_keys(tab, "SAM LEE", "nobody")
  expect tab.is_disabled("Merge")
  pick_keys(tab, "SAM LEE", "Sam Lee")
  tab.press("enter")
  expect shown_column(tab, 1)[6..9] == ["Sam Lee", "Sam Lee", "Sam Lea"]
}

test "a key that's part of many others can be picked" {
  set_time_limit(120s)
  tab = with_customers("Customer,City{List.filled_by(60, at => "\nAl {at},Ayr").join("")}\nÁl,Ely")
  open_dialog(tab)
  tab.type("The key to merge", "al")
  expect tab.texts(role(:option))[..2] == ["Ál (1 row)", "Al 0 (1 row)"]
  tab.click(role(:option, "Ál (1 row)"))
  expect tab.value("The key to merge") == "Ál" and tab.count(role(:option)) == 0
}
