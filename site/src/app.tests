import random
import test_tabs { BrowserTab, css, open_tab, role }
import ./views/helpers {
  accept_all, at_exceptions, exception_cards, go_to, with_sample, with_sheet,
}

with test_tabs

test "the later steps are closed until there's a sheet, and once it's forgotten" {
  tab = open_tab("/")
  expect tab.is_disabled(role(:tab, "Tables"))
  tab.click("Tea shop orders")
  expect not tab.is_disabled(role(:tab, "Tables"))
  expect tab.texts(role(:tab)) == ["Paste", "Columns", "Tables", "Exceptions", "SQL"]

  tab.click("Back")
  tab.click("Forget it")
  tab.reload()
  expect tab.is_disabled(role(:tab, "Tables")) and not tab.is_visible("Carry on")
}

test "Undo goes back to the step where the decision was made" {
  tab = at_exceptions(with_sample("Tea shop orders"))
  tab.click("Undo")
  expect tab.is_visible("Choose the tables") and tab.is_visible("Keep it as one table")
}

test "saved decisions that don't suit their sheet are dropped" {
  tab = with_sample("Tea shop orders")
  tab.click("Find the tables")
  saved = tab.stored(:local, "project") else panic("it was saved")
  (field, entry) = each(
    ("fixes", `{"row":99,"column":0,"value":"x"}`),
    ("differences", `{"columns":[99],"one":["a"],"other":["A"]}`),
    ("differences", `{"columns":[2],"one":["a","b"],"other":["A"]}`),
  )
  damaged = saved.replace("\"{field}\":[]", "\"{field}\":[{entry}]")
  expect damaged != saved
  tab.store(:local, "project", damaged)
  tab.reload()
  expect tab.is_visible("Check the columns")
}

test "work that was saved before there were look-alikes, or columns left out, still opens" {
  tab = at_exceptions(with_sample("Tea shop orders"))
  saved = tab.stored(:local, "project") else panic("it was saved")
  var older = copy saved
  for field in [`,"left_out":[]`, `,"differences":[]`][..each(1, 2)] {
    expect older.contains(field)
    older = older.replace(field, "")
  }

  tab.store(:local, "project", older)
  tab.reload()
  expect tab.is_visible("3 left to settle")
}

test "every step fits a phone" {
  tab = open_tab("/")
  tab.resize(375, 740)
  steps = [
    "Tea shop orders",
    "Find the tables",
    "Accept all",
    "Check every row",
    "Go with the majority",
    "Apply the split",
  ]
  for button in steps {
    expect not tab.overflows_horizontally(css("html"))
    tab.click(button)
  }

  expect not tab.overflows_horizontally(css("html"))
}

test "on a phone, a step opens at its top" {
  tab = open_tab("/")
  tab.resize(375, 500)
  tab.click("Tea shop orders")
  expect tab.bounding_box(css(".bar")).y == 0.0
}

test "another tab can swap in a smaller sheet at any step" {
  set_time_limit(120s)
  small = with_sheet("a,b\n1,2")
  step = each(Step.columns, :tables, :exceptions, :sql)
  go_to(small, step)
  saved = small.stored(:local, "project") else panic("it was saved")
  heading = small.texts(css("h1"))

  tab = with_sample("Tea shop orders", browser: "other")
  accept_all(tab)
  go_to(tab, step)
  tab.store(:local, "project", saved)
  expect tab.texts(css("h1")) == heading
}

test "no run of clicks and keys breaks the page" {
  set_time_limit(180s)
  tab = with_sample(each("Tea shop orders", "Pottery class bookings"))
  accept_all(tab)
  if each(false, true) { tab.click("Check every row") }
  tab.run_random_steps(60)
}

test "no run of clicks and keys breaks the page once columns are left out" {
  set_time_limit(180s)
  tab = with_sample("Tea shop orders")
  accept_all(tab)
  for button in ["Back", "Leave out Address", "Leave out Zip"] { tab.click(button) }
  tab.run_random_steps(60)
}

fn with_file(text: Str) -> BrowserTab {
  tab = open_tab("/")
  tab.add_file("sheet.csv", "text/csv", text.bytes)
  tab.drop_files("Your sheet", ["sheet.csv"])
  tab
}

test "a file of 20,000 rows goes through every step" {
  set_time_limit(180s)
  var rng = random.new(1), text = "Customer,Street,Zip,City,SKU,Price,Day,Qty"
  for row in 0..20_000 {
    (customer, product) = (rng.below(2000), rng.below(300))
    street = if row % 500 == 0 { "typo" } else { "{customer} Mill Rd" }
    place = "{(customer % 200).zero_pad(5)},t{customer % 200}"
    text.add(
      "\nc{customer},{street},{place},p{product},${product}.50,{row % 28 + 1}/1/2026,{rng.below(9)}"
    )
  }

  tab = at_exceptions(with_file(text))
  for button in ["Go with the majority", "Apply the split"] { tab.click(button) }
  expect tab.texts(css(".order .number")) == ["300 rows", "200 rows", "2,000 rows", "20,000 rows"]
}

test "500 look-alikes among 50,000 rows are merged at once" {
  set_time_limit(180s)
  var text = "Customer,City"
  for customer in 1..=10_000 {
    for row in 1..=5 {
      word = if customer <= 500 and row == 5 { "CUSTOMER" } else { "Customer" }
      text.add("\n{word} {customer},Town {customer % 50}")
    }
  }

  tab = at_exceptions(with_file(text))
  expect tab.texts(css(".look-alikes h2")) == ["500 look-alikes in customers"]
  tab.click("Merge all in customers")
  expect tab.is_visible("500 cells corrected")
  tab.click("Apply the split")
  expect tab.texts(css(".order .number")) == ["10,000 rows", "50,000 rows"]
}

test "Undo goes back 200 decisions" {
  set_time_limit(300s)
  tab = with_sheet("Item,Qty\ntea,4")
  for number in 1..=201 {
    tab.type("Name of Qty", "q{number}")
    tab.press("enter")
  }

  for _ in 0..200 { tab.click("Undo") }
  expect tab.value("Name of Qty") == "q1" and tab.is_disabled("Undo")
}

test "the example in README.md runs as shown" {
  tab = with_sheet("""
    Customer,Zip,Product,Price,Qty
    Ada,02134,Tea,4.50,2
    Bob,10001,Tea,4.50,1
    Ada,02134,Jam,3.00,1
    Cy,60614,Jam,3.00,3
    Bob,10001,Oats,2.25,2
    Ada,02143,Oats,2.25,4
    """)
  expect tab.is_visible("Stays text, so 02134 keeps its leading zero.")
  accept_all(tab)
  tab.click("Check every row")
  expect exception_cards(tab) == ["Ada has 2 versions of zip"]
  tab.click(css(".version:has([aria-label='Keep 02134']) button", text: "Keep this"))
  tab.click("Apply the split")
  expect tab.texts(css(".order code")) == ["products", "customers", "records"]

  tables = ["products", "customers", "records"].map(name => {
    tab.click(role(:tab, name))
    tab.texts(css(".cells :is(th, td)")).join(" ")
  })

  expect tables == [
    "product price Tea 4.50 Jam 3.00 Oats 2.25",
    "customer zip Ada 02134 Bob 10001 Cy 60614",
    "id customer product qty 1 Ada Tea 2 2 Bob Tea 1 3 Ada Jam 1 4 Cy Jam 3 5 Bob Oats 2 6 Ada Oats 4",
  ]

  tab.click("Download")
  expect tab.downloads()[0].name == "tables.sql"
}
