// Reads numbers as people write them in a spreadsheet, such as -$1,200.50 or 12,50 €. They stay
// as digits throughout, so nothing is ever rounded.

const currencies: List<Text> = ["$", "€", "£", "¥", "₹"]

// Any whole number of this many digits fits in a database's 64-bit integer.
const max_whole_digits = 18

// SQLite keeps a decimal as a float, which is only sure to give back this many digits.
const max_decimal_digits = 15

pub data Number { is_negative: Bool, currency: Text, whole: Text, fraction: Text }

// `point` is the decimal mark, which is '.' or ','. The other one may separate thousands.
pub fn read(cell: Str, point: Ascii) -> Number? {
  (currency, amount) = without_currency(cell.trim_prefix("-"))
  (grouped, fraction) = amount.cut(point)
  whole = try without_separators(grouped, if point == '.' { ',' } else { '.' })

  // Writing 007 as a number would lose its zeros.
  if not are_digits(whole) or (whole.size > 1 and whole.starts_with("0")) { return none }
  if fraction is some(digits) and not are_digits(digits) { return none }

  Number { is_negative: cell.starts_with("-"), currency, whole, fraction: fraction else "" }
}

pub fn are_digits(text: Str) -> Bool { not text.is_empty() and text.bytes.all(c => c.is_digit()) }

fn without_currency(text: Str) -> (Str, Str) {
  for currency in currencies {
    if text.strip_prefix(currency) is some(rest) { return (currency, rest.trim_start()) }
    if text.strip_suffix(currency) is some(rest) { return (currency, rest.trim_end()) }
  }

  ("", text)
}

fn without_separators(text: Str, separator: Ascii) -> Text? {
  if not text.has(separator) { return Text(text) }

  groups = text.split(separator).list()
  if not (1 <= groups[0].size <= 3) or groups[1..].any(group => group.size != 3) { return none }
  groups.map(group => Text(group)).join("")
}

// The plain spelling, padded to a number of decimal places. A database has no negative zero.
fn Number.spelled(self, places: Int) -> Text {
  is_zero = @whole == "0" and @fraction.bytes.all(c => c == '0')
  sign = if @is_negative and not is_zero { "-" } else { "" }
  if places == 0 { "{sign}{@whole}" } else { "{sign}{@whole}.{@fraction.pad_end(places, '0')}" }
}

// Respells a column of numbers, so that all have the same decimal places. Returns none if a cell
// isn't a number, or if a database couldn't keep them all exactly.
pub fn respell(cells: [Text], point: Ascii, are_whole: Bool) -> List<Text>? {
  var numbers = List<Number?>(), currency = "", places = 0, whole_digits = 0
  for cell in cells {
    if cell.is_empty() {
      numbers.push(none)
      continue
    }

    number = try read(cell, point)
    if currency.is_empty() { currency = number.currency }

    // Dropping the signs would make $5 and €5 the same amount.
    if not number.currency.is_empty() and number.currency != currency { return none }
    places = max(places, number.fraction.size)
    whole_digits = max(whole_digits, number.whole.size)
    numbers.push(number)
  }

  if are_whole and (places > 0 or whole_digits > max_whole_digits) { return none }
  if not are_whole and whole_digits + places > max_decimal_digits { return none }
  numbers.map(number => number?.spelled(places) else "")
}
