import test_tabs { BrowserTab, css }
import ../rules/helpers as sheets { misspelled_customers, near_misses, tea_shop_with_capitals }
import ../samples/samples { Sample }
import ./helpers {
  at_exceptions, corrected_cells, edit_cell, exception_cards, go_to, look_alike_cards, make_table,
  offers, shown_column, with_customers, with_sample, with_sheet,
}

with test_tabs

const merge_all = "Merge all in customers"

fn expect_four_cards(tab: BrowserTab) {
  expect look_alike_cards(tab) == [
    "ada novak looks like Ada Novak",
    "Ada Novk looks like Ada Novak",
    "Ines OBrien looks like Inés O'Brien",
    "SAM LEE looks like Sam Lee",
  ]
  expect exception_cards(tab) == []
    and corrected_cells(tab) == []
    and offers(tab) == ["Merges 2 keys"]
}

test "a card shows both keys with their rows and values, and doesn't block the split" {
  tab = with_customers(misspelled_customers)
  expect_four_cards(tab)
  expect tab.texts(css(".look-alikes li:first-child .says > *"))
    == ["Ada Novak", "Boston", "rows 1, 2", "ada novak", "boston", "row 3"]
  expect tab.texts(css(".in-question td.row-number")) == ["3", "1", "2"]
  tab.click(css(".look-alikes li:last-child h3"))
  expect tab.texts(css(".in-question td.row-number")) == ["8", "7"]

  tab.click("Apply the split")
  expect tab.texts(css(".order .number")) == ["10 rows", "11 rows"]
}

test "a card shows four versions of a key's other values, and counts the rest" {
  tab = with_customers("Customer,City\nAda,Ayr\nAda,Bath\nAda,Cork\nAda,Ely\nAda,Hull\nADA,Ayr")
  expect tab.texts(css(".look-alikes .says > *"))[..7]
    == ["Ada", "Ayr", "Bath", "Cork", "Ely", "and 1 more", "rows 1, 2, 3, 4, 5"]
}

test "Merge all can raise an exception, in which the moved row has no vote, and takes one Undo" {
  tab = with_customers(misspelled_customers)
  tab.click(merge_all)
  expect corrected_cells(tab) == ["row 3, customer", "row 6, customer"] and offers(tab) == []
  expect look_alike_cards(tab) == ["Ada Novk looks like Ada Novak", "SAM LEE looks like Sam Lee"]
  expect exception_cards(tab) == ["Ada Novak has 2 versions of city"]
  expect tab.texts(css(".no-vote")) == ["No vote for row 3, whose key was changed."]
  expect tab.is_disabled("Apply the split")

  tab.click("Undo")
  expect_four_cards(tab)
  for button in ["Redo", "Keep Boston", "Apply the split"] { tab.click(button) }
  expect tab.texts(css(".order .number")) == ["8 rows", "11 rows"]
}

test "the rarer spelling can be kept, and the cards follow the corrected sheet" {
  tab = with_customers(misspelled_customers)
  tab.click("Keep Ada Novk over Ada Novak")
  expect corrected_cells(tab) == ["row 1, customer", "row 2, customer"]
  expect shown_column(tab, 1)[..4] == ["Ada Novk", "Ada Novk", "ada novak", "Ada Novk"]
  expect look_alike_cards(tab)[0] == "ada novak looks like Ada Novk"

  tab.click("Put back row 2, customer")
  expect look_alike_cards(tab)[0] == "Ada Novak looks like Ada Novk"
  edit_cell(tab, 9, "city", "reno")
  expect look_alike_cards(tab).last() == "Sam Lea looks like Sam Lee"
}

test "codes that are nearly the same get no card" {
  tab = with_sheet(near_misses())
  make_table(tab, "code", ["shelf"])
  tab.click("Check every row")
  expect look_alike_cards(tab)
    == ["tea 01 looks like TEA-01", "ACME Inc looks like Acme, Inc.", "Slaem looks like Salem"]
  expect offers(tab) == ["Merges 2 keys"]
}

test "a point or a hyphen that begins a number keeps keys apart" {
  keys = ".5 mg|5 mg|Lorazepam .5 mg|Lorazepam 5 mg|Temp -5|Temp 5|No.5|No. 5|TEA-01|tea 01"
  tab = with_sheet("Code\tShelf\n{keys.replace("|", "\ttop\n")}\ttop")
  make_table(tab, "code", ["shelf"])
  tab.click("Check every row")
  expect look_alike_cards(tab) == ["No. 5 looks like No.5", "tea 01 looks like TEA-01"]
  expect offers(tab) == ["Merges 2 keys"]
}

test "so does a comma that begins a number, and a hyphen before such a comma or point" {
  keys = "Dx -.5|Dx .5|,5 kg|5 kg|Novak,Ada|Novak, Ada|Flat,5|Flat 5"
  tab = with_sheet("Code\tShelf\n{keys.replace("|", "\ttop\n")}\ttop")
  make_table(tab, "code", ["shelf"])
  tab.click("Check every row")
  expect look_alike_cards(tab) == ["Novak, Ada looks like Novak,Ada", "Flat 5 looks like Flat,5"]
  expect offers(tab) == ["Merges 2 keys"]
}

test "neither sample has a look-alike" {
  expect look_alike_cards(at_exceptions(with_sheet(each(Sample.all).text))) == []
}

test "merging keys of two columns corrects only the cell that differs" {
  row_9 = "0114,R1,Raku firing,Saturday,Amir Nasser,amir@example.org"
  sheet = Sample.pottery.text.replace("{row_9},Member", "{row_9},member")
  tab = at_exceptions(with_sheet(sheet))
  expect tab.texts(css(".look-alikes h2")) == ["1 look-alike in class_fees"]
  expect look_alike_cards(tab) == ["R1 + member looks like R1 + Member"]
  tab.click("Keep R1 + Member over R1 + member")
  expect corrected_cells(tab) == ["row 9, rate"] and look_alike_cards(tab) == []
}

test "the tea shop with some names in capitals ends as the sample does" {
  set_time_limit(120s)
  tab = at_exceptions(with_sheet(tea_shop_with_capitals()))
  expect tab.texts(css(".look-alikes h2")) == ["2 look-alikes in customers"]
  tab.click(merge_all)
  expect corrected_cells(tab) == [9, 10, 15].map(row => "row {row}, customer_email")

  last_steps = ["Go with the majority", "Apply the split", "Download the corrected sheet as CSV"]
  for button in last_steps { tab.click(button) }
  sample = at_exceptions(with_sample("Tea shop orders", browser: "other"))
  for button in last_steps { sample.click(button) }
  expect tab.downloads().size == 1 and tab.downloads() == sample.downloads()
}

test "cards that are left unanswered don't hide the later ones" {
  rows = List.filled_by(30, at => "\nc{at},Ayr\nC{at},Ely")
  tab = with_customers("Customer,City{rows.join("")}")
  expect look_alike_cards(tab).size == 25
  tab.click("Show 5 more")
  expect look_alike_cards(tab).last() == "C29 looks like c29"
}

fn three_anns() -> Text {
  "Customer,City{"\nAnn Lee,Boston".repeat(3)}{"\nann lee,Boston".repeat(2)}\nANN LEE,Boston"
}

test "keys that she has called different aren't united by way of a third" {
  tab = with_customers(three_anns())
  expect look_alike_cards(tab) == ["ann lee looks like Ann Lee", "ANN LEE looks like Ann Lee"]
  expect offers(tab) == ["Merges 2 keys"]

  tab.click("They're different: ANN LEE and Ann Lee")
  for _ in 0..2 {
    expect look_alike_cards(tab) == ["ann lee looks like Ann Lee", "ANN LEE looks like ann lee"]
    expect offers(tab) == [] and corrected_cells(tab) == []
    tab.reload()
  }

  tab.click("Keep ann lee over Ann Lee")
  expect look_alike_cards(tab) == ["ANN LEE looks like ann lee"] and offers(tab) == []
}

test "that answer is taken back by Undo, or after a reload by asking again" {
  tab = with_customers(misspelled_customers)
  tab.click("They're different: Ada Novk and Ada Novak")
  expect look_alike_cards(tab)[1] == "Ada Novk looks like ada novak"
  expect offers(tab) == ["Merges 2 keys"]
  tab.click("Undo")
  expect_four_cards(tab)

  tab.click("Redo")
  tab.reload()
  tab.click("Ask again about Ada Novk and Ada Novak")
  expect_four_cards(tab)
}

test "that answer outlasts its table, and a new type for a column of the key" {
  tab = with_sheet("Day,Room,City\n1/13/2026,Hall,Ayr\n1/14/2026,Hall,Ayr\n1/13/2026,HALL,Ayr")
  make_table(tab, "day", ["city"], second_key: "room")
  for button in ["Check every row", "They're different: 2026-01-13 + HALL and 2026-01-13 + Hall"] {
    tab.click(button)
  }

  tab.click("Back")
  tab.click(css(".cards header button.icon"))
  tab.click("Back")
  tab.type("Type of Day", "Text")
  make_table(tab, "day", ["city"], second_key: "room")
  tab.click("Check every row")
  expect look_alike_cards(tab) == [] and offers(tab) == []

  tab.click(css(".differences button"))
  expect look_alike_cards(tab) == ["1/13/2026 + HALL looks like 1/13/2026 + Hall"]
}

test "the SQL step counts those that are unanswered, and leads back to them" {
  set_time_limit(120s)
  tab = with_customers(misspelled_customers)
  tab.click("Apply the split")
  expect tab.is_visible("4 look-alikes are unanswered.")
  tab.click("Go to the look-alikes")
  expect tab.is_focused(css("#look-alikes"))

  for button in [merge_all, "They're different: SAM LEE and Sam Lee"] { tab.click(button) }
  go_to(tab, :sql)
  expect tab.is_visible("Not yet") and tab.is_visible("1 look-alike is unanswered.")

  for button in ["Go to the look-alikes", "Keep Ada Novak over Ada Novk"] { tab.click(button) }
  go_to(tab, :sql)
  expect tab.count(css(".unanswered")) == 0
}

test "on a phone, the way back shows the look-alikes, though the exceptions come first" {
  set_time_limit(120s)
  tab = at_exceptions(with_sheet(tea_shop_with_capitals()))
  tab.resize(375, 740)
  go_to(tab, :sql)
  tab.click("Go to the look-alikes")
  expect 0.0 <= tab.bounding_box(css(".look-alikes h2")).y < 500.0
  expect not tab.overflows_horizontally(css("html"))
}

test "a table's card counts its look-alikes, and doesn't say Always" {
  set_time_limit(120s)
  tab = with_customers(three_anns())
  tab.click("Back")
  expect tab.texts(css(".evidence .badge")) == ["2 look-alikes"]
  edit_cell(tab, 1, "city", "Troy")
  expect tab.texts(css(".evidence .badge")) == ["1 exception", "2 look-alikes"]
  for button in ["Undo", "Check every row", merge_all, "Back"] { tab.click(button) }
  expect tab.texts(css(".evidence .badge")) == ["Always"]
}

test "the cards can be answered one after another by keyboard" {
  set_time_limit(120s)
  tab = with_customers(three_anns().replace("ANN LEE,Boston", "ANN LEE,Troy"))
  tab.press_in("Keep Ann Lee over ann lee", "enter")
  tab.press("tab")
  expect tab.is_focused("Keep Ann Lee over ANN LEE")
  for key in ["tab", "tab", "enter"] { tab.press(key) }
  expect look_alike_cards(tab) == [] and tab.is_visible("1 pair called different")
}
