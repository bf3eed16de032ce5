// Sheets to try the page on. Each has a few mistakes of the kind that real ones collect.

const tea_shop_csv: Str = embed "tea_shop.csv"
const pottery_csv: Str = embed "pottery.csv"

pub table Sample | title: Str               | main_name: Str | text: Str {
  tea_shop       | "Tea shop orders"        | "order_lines"  | tea_shop_csv
  pottery        | "Pottery class bookings" | "bookings"     | pottery_csv
}

// What a sheet's main table is called until she names it.
pub fn first_main_name(text: Str) -> Text {
  Sample.all.first_where(sample => sample.text == text)?.main_name else "records"
}
