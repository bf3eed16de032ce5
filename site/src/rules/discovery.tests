import random
import /test/staging { corrected }
import ../samples/samples { Sample }
import ./helpers { Value, generated_sheet, sheet_of, tea_shop_with_capitals }

fn suggest_for(sheet: Sheet, left_out: Size? = none) -> List<Suggestion> {
  suggest(
    sheet,
    sheet.all_columns().filter(column => column != left_out),
    sheet.headers,
    corrected(sheet).kinds,
  )
}

fn found_in(text: Str, left_out: Size? = none) -> List<Text> {
  sheet = sheet_of(text)
  suggest_for(sheet, left_out: left_out).map(found => {
    key = found.key.map(at => copy sheet.headers[at]).join(" + ")
    "{found.name}: {key} > {found.members.map(at => copy sheet.headers[at]).join(", ")}"
  })
}

test "things inside things are found, despite their exceptions" {
  expect found_in(Sample.tea_shop.text) == [
    "orders: Order no > Order date, Customer email",
    "customers: Customer email > Customer name, Address, Zip",
    "zips: Zip > City, State",
    "products: SKU > Product, Unit price",
  ]
}

test "a key of two columns is found" {
  expect found_in(Sample.pottery.text) == [
    "classes: Class code > Class, Day, Teacher email",
    "teachers: Teacher email > Teacher",
    "students: Student > Phone",
    "class_fees: Class code + Rate > Fee",
  ]
}

test "six rows are enough, even with an exception" {
  text = """
    Customer,Address,Product,Price
    Ada,1 Mill Rd,Tea,4.50
    Bob,2 High St,Tea,4.50
    Ada,1 Mill Rd,Jam,3.00
    Cy,3 Low St,Jam,3.00
    Bob,2 High St,Oats,2.25
    Ada,9 New Rd,Oats,2.25
    """
  expect found_in(text) == ["customers: Customer > Address", "products: Product > Price"]
}

test "unrelated, unique, constant and nearly empty columns suggest nothing" {
  var rng = random.new(u64(each(0..10))), text = "Id,Country,Color,Size,Day,Note"
  for row in 0..200 {
    note = if rng.below(25) == 0 { "fragile" } else { "" }
    text.add("\n{row},US,c{rng.below(5)},s{rng.below(3)},d{rng.below(60)},{note}")
  }

  expect found_in(text) == []
}

test "a line's total isn't taken for a thing" {
  var rng = random.new(1), text = "Product,Price,Qty,Total"
  for _ in 0..100 {
    (product, quantity) = (rng.below(6), rng.below(4) + 1)
    text.add("\np{product},{product * 7 + 11}.00,{quantity},{(product * 7 + 11) * quantity}.00")
  }

  expect found_in(text) == ["products: Product > Price"]
}

test "suggestions never take the same column" (rows: List<[Value; 4]>) {
  found = suggest_for(generated_sheet(rows + rows))
  taken = found.flat_map(suggestion => copy suggestion.members)
  expect Set.of(taken).size == taken.size
}

test "a zip code that's nearly as varied as the customers isn't taken for their key" {
  var text = "Customer,Street,Zip code"
  for row in 0..200 { text.add("\nc{row % 50},s{row % 50},z{row % 50 % 46}") }
  expect found_in(text) == ["customers: Customer > Street, Zip code"]
}

test "a few names in capitals don't change the suggestions" {
  expect found_in(tea_shop_with_capitals()) == found_in(Sample.tea_shop.text)
}

test "leaving a column out gives the suggestions that deleting it would" {
  text = each(Sample.all).text
  sheet = sheet_of(text)
  for column in sheet.all_columns() {
    deleted = sheet.only(sheet.all_columns().filter(other => other != column))
    expect found_in(text, left_out: column) == found_in(deleted.to_csv())
  }
}
