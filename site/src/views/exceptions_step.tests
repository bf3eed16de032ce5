import test_tabs { BrowserTab, css, role }
import ./helpers {
  at_exceptions, corrected_cells, edit_cell, exception_cards, make_table, shown_column,
  with_customers, with_sample, with_sheet,
}

with test_tabs

fn corrections(tab: BrowserTab) -> List<Text> { tab.texts(css(".corrections p")) }

test "the split waits until every exception is settled" {
  tab = at_exceptions(with_sample("Tea shop orders"))
  expect exception_cards(tab) == [
    "maya@example.com has 2 versions of address",
    "05401 has 2 versions of city",
    "0027 has 2 versions of unit_price",
  ]
  expect tab.texts(css(".says small"))[..2] == ["rows 1, 2, 9, 10", "row 24"]
  expect tab.texts(css(".in-question .disputed")) == ["80 Brighton Ave"]

  for answer in ["Keep 12 Linden St", "Keep Burlington", "Keep 11.00"] {
    expect tab.is_disabled("Apply the split")
    tab.click(answer)
  }

  expect tab.is_visible("No row contradicts the split.") and not tab.is_disabled("Apply the split")
  expect corrections(tab)
    == ["$1.10 → $11.00", "80 Brighton Ave → 12 Linden St", "Burlingon → Burlington"]

  tab.click("Put back row 34, city")
  expect exception_cards(tab) == ["05401 has 2 versions of city"]
    and tab.is_disabled("Apply the split")
}

test "the rows in question follow the card that she picks, with the odd one first" {
  tab = at_exceptions(with_sample("Tea shop orders"))
  tab.click(css(".exceptions li:last-child h2"))
  expect tab.texts(css(".in-question td.row-number")) == ["15", "1", "8", "23", "28", "34"]

  // Row 34 is in another exception too, and is marked for that here as well.
  expect tab.texts(css(".in-question .disputed")) == ["1.10", "Burlingon"]
}

test "the rarer version can win, and a double click settles only one exception" {
  tab = at_exceptions(with_sample("Tea shop orders"))
  tab.double_click("Keep 80 Brighton Ave")
  expect corrections(tab) == List.filled(4, Text("12 Linden St → 80 Brighton Ave"))
  expect tab.is_visible("2 left to settle")
}

test "the majority settles them in one step, which Undo takes back" {
  tab = at_exceptions(with_sample("Tea shop orders"))
  tab.click("Go with the majority")
  expect tab.is_visible("3 cells corrected") and exception_cards(tab) == []
  tab.click("Undo")
  expect tab.is_visible("3 left to settle")
}

test "a value of her own goes to all the key's rows" {
  tab = at_exceptions(with_sample("Tea shop orders"))
  tab.click(css(".exceptions li:last-child button", text: "Type something else"))
  tab.type("unit_price", "$12")
  tab.click("Save")
  expect tab.is_visible("6 cells corrected") and exception_cards(tab).size == 2
}

test "if both addresses are right, the address belongs to the order" {
  tab = at_exceptions(with_sample("Tea shop orders"))
  tab.click("Nothing's wrong: leave address in orders")
  expect exception_cards(tab).size == 2 and corrections(tab) == []
  tab.click("Back")
  expect tab.texts(css(".cards > li:first-child .chip"))
    == ["order_date ×", "customer_email ×", "address ×"]
}

test "two people with one name are separated by a key that's really new" {
  tab = at_exceptions(with_sample("Pottery class bookings"))
  tab.click("Give 0161 496 0190 its own key")
  for (name, refusal) in [
    ("Sam Lee ", "That's the key it has now."),
    (" ", "A key can't be blank."),
  ] {
    tab.type("student", name)
    tab.click("Save")
    expect tab.texts(role(:alert)) == [refusal]
  }

  tab.type("student", "Samuel Lee")
  tab.click("Save")
  expect corrections(tab) == ["Sam Lee → Samuel Lee", "Sam Lee → Samuel Lee"]
  expect not exception_cards(tab).any(card => card.contains("Lee"))
}

test "a missing key is filled in from a row that matches, or its row is emptied" {
  tab = at_exceptions(with_sample("Pottery class bookings"))
  expect exception_cards(tab)[1] == "A row has class, day and teacher_email but no class_code"
  tab.click(css(".exceptions li:nth-child(2) button", text: "It's H1"))
  expect corrections(tab) == ["(empty) → H1"]
  expect exception_cards(tab) == ["Sam Lee has 2 versions of phone"]

  tab.click("Undo")
  tab.click(css(".exceptions li:first-child button", text: "Empty these cells"))
  expect corrections(tab) == ["£30 → (empty)"]
}

const moving_house = """
  Customer,Zip,City,Item
  Ada,02134,Boston,tea
  Ada,02134,Boston,cup
  Ada,02134,Boston,pot
  Ada,02134,Boston,tray
  Ada,02139,Cambridge,jug
  Bo,02139,Cambridge,tea
  Bo,02139,Cambridge,cup
  Cy,05401,Burlington,tea
  Cy,05401,Burlington,pot
  Cy,05401,Burlingon,jug
  """

fn with_zips_in_customers(sheet: Str) -> BrowserTab {
  tab = with_sheet(sheet)
  make_table(tab, "customer", ["zip", "city"])
  make_table(tab, "zip", ["city"])
  tab.click("Check every row")
  tab
}

fn expect_ada_in_cambridge(tab: BrowserTab) {
  expect shown_column(tab, 2) == List.filled(7, Text("02139")) + List.filled(3, Text("05401"))
  expect shown_column(tab, 3)
    == List.filled(7, Text("Cambridge")) + List.filled(3, Text("Burlington"))
  expect tab.is_visible("9 cells corrected")
  expect tab.texts(css("[aria-label='The sheet'] tr:has(.fixed) .row-number"))
    == ["1", "2", "3", "4", "10"]
}

test "moving one customer doesn't change another's city" {
  tab = with_zips_in_customers(moving_house)
  for button in ["Keep 02139", "Go with the majority"] { tab.click(button) }
  expect_ada_in_cambridge(tab)
}

test "rows that were moved by hand have no vote after a reload, but their version can be kept" {
  tab = with_zips_in_customers(moving_house)
  for row in 1..=4 { edit_cell(tab, row, "zip", "02139") }
  tab.reload()
  expect tab.texts(css(".no-vote")) == ["No vote for rows 1, 2, 3, 4, whose key was changed."]
  tab.click("Go with the majority")
  expect_ada_in_cambridge(tab)

  for button in ["Undo", "Keep Boston"] { tab.click(button) }
  expect shown_column(tab, 3)[..7] == List.filled(7, Text("Boston"))
}

test "rows that the majority moves have no vote in the same press" {
  rows = "Ada,02139,Cambridge{"\nAda,02139,".repeat(2)}{"\nAda,02134,Boston".repeat(2)}"
  tab = with_zips_in_customers("Customer,Zip,City\n{rows}")
  tab.click("Go with the majority")
  expect shown_column(tab, 2) == List.filled(5, Text("02139"))
  expect shown_column(tab, 3) == List.filled(5, Text("Cambridge"))
}

test "putting a row's key back restores its vote" {
  tab = with_zips_in_customers(moving_house)
  edit_cell(tab, 10, "zip", "02139")
  expect tab.texts(css(".no-vote")) == ["No vote for row 10, whose key was changed."]
  tab.click("Put back row 10, zip")
  expect tab.count(css(".no-vote")) == 0
    and exception_cards(tab).has("05401 has 2 versions of city")
}

test "two rows of seven aren't a majority, and nor are two of four" {
  skus: List<(Text, Text)> = [
    ("A", "4,4,5,6,7,8,9"), ("B", "4,4,5,6"), ("C", "4,4,4,5,6"), ("D", "4,,"),
  ]
  rows = skus.flat_map(((sku, prices)) => prices.split(',').list().map(price => "{sku},{price}"))
  tab = with_sheet("SKU,Price\n{rows.join("\n")}")
  make_table(tab, "sku", ["price"])
  tab.click("Check every row")
  expect tab.is_visible("Settles 2. Empty cells have no vote.")

  tab.click("Go with the majority")
  expect corrections(tab) == ["5 → 4", "6 → 4", "(empty) → 4", "(empty) → 4"]
  expect tab.is_visible("4 cells corrected")
  expect exception_cards(tab) == ["A has 6 versions of price", "B has 3 versions of price"]
  expect tab.is_disabled("Apply the split")
}

const phones = """
  Customer,Phone
  Ada,n/a
  Ada,n/a
  Ada,555-0101
  Bob,-
  Bob,-
  Bob,555-0102
  Cy,555-0103
  Cy,555-0103
  Cy,N/A
  Di,555-0104
  Di,555-0104
  Di,-
  """

test "the majority leaves a card that a placeholder would win, and she can keep either version" {
  tab = with_sheet(phones)
  make_table(tab, "customer", ["phone"])
  tab.click("Check every row")
  expect exception_cards(tab).size == 4 and tab.is_visible("Settles 2. Empty cells have no vote.")

  tab.click("Go with the majority")
  expect corrected_cells(tab) == ["row 9, phone", "row 12, phone"]
  expect exception_cards(tab) == ["Ada has 2 versions of phone", "Bob has 2 versions of phone"]

  (ada, bob) = each(("n/a", "555-0102"), ("555-0101", "-"))
  for kept in [ada, bob] { tab.click("Keep {kept}") }
  expect shown_column(tab, 2)
    == [ada, bob, "555-0103", "555-0104"].flat_map(phone => List.filled(3, Text(phone)))
}

test "a card shows four versions and six row numbers, and one majority gets no button" {
  tab = with_customers(
    "Customer,City{"\nAda,Ayr".repeat(8)}\nAda,Bath\nAda,Cork\nAda,Ely\nAda,Hull\nAda,York"
  )
  expect exception_cards(tab) == ["Ada has 6 versions of city"]
  expect tab.texts(css(".says b")) == ["Ayr", "Bath", "Cork", "Ely"]
  expect tab.texts(css(".says small"))[0] == "rows 1, 2, 3, 4, 5, 6 and 2 more"
  expect not tab.is_visible("Go with the majority")

  tab.click("Show 2 more")
  expect tab.texts(css(".says b"))[4..] == ["Hull", "York"]
}

test "25 cards are shown, and the rest are counted" {
  rows = List.filled_by(27, at => "\nc{at},Ayr\nc{at},Ely")
  tab = with_customers("Customer,City{rows.join("")}")
  expect exception_cards(tab).size == 25
  expect tab.screen().contains("There are 2 more.") and tab.is_visible("27 left to settle")
}

test "she types a missing key that no other row suggests" {
  tab = with_customers("Customer,City\nAda,Ayr\n,Ely")
  expect exception_cards(tab) == ["A row has city but no customer"]
  expect tab.count(css(".version")) == 1 and tab.count(css(".version button")) == 0

  tab.click("Type the key")
  tab.type("customer", "Bob")
  tab.click("Save")
  expect corrected_cells(tab) == ["row 2, customer"] and corrections(tab) == ["(empty) → Bob"]
  expect tab.is_visible("No row contradicts the split.")
}

// The heading of the outlined card, and then the numbers of the rows in question.
fn outlined(tab: BrowserTab) -> List<Text> {
  tab.texts(css(".card[aria-current=true] > :is(h2, h3)"))
    + tab.texts(css(".in-question td.row-number"))
}

test "one card is outlined, of either sort and in any table, and the first is once it has gone" {
  tab = with_sheet(
    "Customer,City,Item,Price\nAda,Ayr,tea,5\nAda,Ayr,tea,5\nADA,Ayr,TEA,5\nADA,Ely,cup,8"
  )
  make_table(tab, "customer", ["city"])
  make_table(tab, "item", ["price"])
  tab.click("Check every row")
  first = outlined(tab)
  expect first == ["ADA has 2 versions of city", "4", "3"]

  // All three cards begin at row 3.
  tab.click(css("h3", text: "ADA looks like Ada"))
  expect outlined(tab) == ["ADA looks like Ada", "3", "4", "1", "2"]
  tab.click(css("h3", text: "TEA looks like tea"))
  expect outlined(tab) == ["TEA looks like tea", "3", "1", "2"]

  tab.click("They're different: TEA and tea")
  expect outlined(tab) == first
  tab.click("Undo")
  expect outlined(tab)[0] == "TEA looks like tea"
}
