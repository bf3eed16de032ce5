// Reads numbers as people write them in a spreadsheet, such as -$1,200.50 or 12,50 €. They stay
// as digits throughout, so nothing is ever rounded.
import ./amounts { all_digits, bare, has_leading_zero, is_in_thousands, is_same_amount, numeral }

const currencies: List<Text> = ["$", "€", "£", "¥", "₹"]

// Any whole number of this many digits fits in a database's 64-bit integer.
const max_whole_digits = 18

// SQLite keeps a decimal as a float, which is only sure to give back this many digits.
const max_decimal_digits = 15

type Point = Ascii where it == '.' or it == ','

type Number { is_negative: Bool, currency: Text, whole: Text, fraction: Text }
  claim @whole.size > 0 and all_digits(@whole) and all_digits(@fraction)

// The number is what the cell says.
spec fn says(cell: Str, point: u8, number: Number) -> Bool {
  bare(cell, point) == numeral(number.is_negative, number.whole, point, number.fraction)
    and is_in_thousands(cell, point)
    and not has_leading_zero(cell)
}

// `point` is the decimal mark. The other one may separate thousands.
fn read(cell: Str, point: Point) -> Number? {
  claim if result is some(number) { says(cell, point, number) }

  is_negative = cell.starts_with("-")
  (currency, amount) = without_currency(cell.trim_prefix("-"), proof_only(point))
  (whole, fraction) = try read_digits(amount, point)

  // Writing 007 as a number would lose its zeros.
  if whole.size > 1 and whole.starts_with("0") { return none }

  proof amounts.leading_zero_shows(cell, is_negative, whole, point, fraction)
  Number { is_negative, currency, whole, fraction }
}

// The digits before the decimal mark, and those after it.
fn read_digits(amount: Str, point: Point) -> (Text, Text)? {
  claim if result is some((whole, fraction)) {
    whole.size > 0
      and all_digits(whole)
      and all_digits(fraction)
      and bare(amount, point) == numeral(false, whole, point, fraction)
      and is_in_thousands(amount, point)
  }

  (grouped, after_point) = amount.cut(point)
  whole = try without_separators(grouped, point)
  fraction = after_point else return (whole, "")
  if not are_digits(fraction) { return none }

  prove amount == grouped + [point] + fraction
  prove bare(fraction, point) == fraction
  (whole, fraction)
}

pub fn are_digits(text: Str) -> Bool {
  claim result == (text.size > 0 and all_digits(text))

  not text.is_empty() and text.bytes.all(c => c.is_digit())
}

pub fn has_currency(cell: Str) -> Bool { currencies.any(currency => cell.contains(currency)) }

fn without_currency(text: Str, point: ProofOnly<u8>) -> (Str, Str) {
  claim bare(text, point) == bare(result.1, point)
  claim if is_in_thousands(result.1, point) { is_in_thousands(text, point) }

  for currency in currencies {
    if text.strip_prefix(currency) is some(rest) {
      amount = rest.trim_start()
      spec before = currency.bytes + rest.bytes[..rest.size - amount.size]
      proof amounts.ornaments_are_ignored(before, amount, [], point)
      return (currency, amount)
    }

    if text.strip_suffix(currency) is some(rest) {
      amount = rest.trim_end()
      spec after = rest.bytes[amount.size..] + currency.bytes
      proof amounts.ornaments_are_ignored([], amount, after, point)
      return (currency, amount)
    }
  }

  ("", text)
}

// If there's any separator, there has to be one in every fourth place from the end.
fn without_separators(text: Str, point: Point) -> Text? {
  claim if result is some(digits) {
    digits.size > 0 and all_digits(digits) and digits == bare(text, point)
  }

  claim if result is not none { is_in_thousands(text, point) }

  separator: Ascii = if point == '.' { ',' } else { '.' }
  if text.is_empty() or text[0] == separator { return none }

  is_grouped = text.has(separator)
  var digits = ""
  for at, c in text.bytes {
    invariant every earlier in 0..at {
      if is_grouped and (text.size - earlier) % 4 == 0 {
        text[earlier] == separator
      } else {
        amounts.is_digit(text[earlier])
      }
    }

    if is_grouped and (text.size - at) % 4 == 0 {
      if c != separator { return none }
    } else {
      if not c.is_digit() { return none }
      digits.push(c)
    }
  }

  digits
}

// The plain spelling, padded to a number of decimal places. A database has no negative zero.
fn Number.spelled(self, places: Int) -> Text {
  proved require places >= @fraction.size
  claim is_spelling(result, self, places)

  is_zero = @whole == "0" and @fraction.bytes.all(c => c == '0')
  sign = if @is_negative and not is_zero { "-" } else { "" }
  plain = if places == 0 {
    "{sign}{@whole}"
  } else {
    "{sign}{@whole}.{@fraction.pad_end(places, '0')}"
  }

  spec padded = @fraction.bytes + repeated_byte('0', places - @fraction.size)
  proof amounts.digits_are_characters(@fraction)
  proof amounts.numeral_reads_back(@is_negative and not is_zero, @whole, '.', padded)
  proof amounts.zeros_multiply(@whole.bytes + @fraction.bytes, places - @fraction.size)
  prove if is_zero { value_of_digits(@whole.bytes + @fraction.bytes, 10) == 0 } by {
    amounts.zeros_are_worthless(@whole.bytes + @fraction.bytes)
  }

  plain
}

spec fn is_spelling(plain: [u8], number: Number, places: Int) -> Bool {
  count = value_of_digits(number.whole.bytes + number.fraction.bytes, 10)
  amounts.is_numeral(plain, '.')
    and amounts.whole_of(plain, '.') == number.whole
    and amounts.fraction_of(plain, '.').size == places
    and amounts.units(plain, '.')
      == (if number.is_negative { -count } else { count }) * 10.power(places - number.fraction.size)
}

proof fn spelling_keeps_amount(cell: Str, point: Point, number: Number, places: Int, plain: [u8]) {
  require says(cell, point, number) and is_spelling(plain, number, places)
  require places >= number.fraction.size
  claim is_same_amount(cell, point, plain)

  amounts.numeral_reads_back(number.is_negative, number.whole, point, number.fraction)
}

// Respells a column of numbers, so that all have the same decimal places. Returns none if a cell
// isn't a number, or if a database couldn't keep them all exactly.
pub fn respell(cells: [Text], point: Point, are_whole: Bool) -> List<Text>? {
  claim if result is some(plain) {
    plain.size == cells.size
      and every at, cell in cells { is_respelling(cell, point, are_whole, plain[at]) }
  }

  var numbers = List<Number?>(), currency = "", places = 0, whole_digits = 0
  for done, cell in cells {
    invariant numbers.size == done and places >= 0
    invariant every at, found in numbers {
      if found is some(number) {
        cells[at] != ""
          and says(cells[at], point, number)
          and number.fraction.size <= places
          and number.whole.size <= whole_digits
      } else {
        cells[at] == ""
      }
    }

    if cell.is_empty() {
      numbers.push(none)
      continue
    }

    number = try read(cell, point)
    if currency.is_empty() { currency = number.currency }

    // Dropping the signs would make $5 and €5 the same amount.
    if not number.currency.is_empty() and number.currency != currency { return none }
    places = max(places, number.fraction.size)
    whole_digits = max(whole_digits, number.whole.size)
    numbers.push(number)
  }

  if are_whole and (places > 0 or whole_digits > max_whole_digits) { return none }
  if not are_whole and whole_digits + places > max_decimal_digits { return none }

  var plain = List<Text>()
  for done, found in numbers {
    invariant plain.size == done
    invariant every at, cell in plain { is_respelling(cells[at], point, are_whole, cell) }

    if found is some(number) {
      spelled = number.spelled(places)
      proof spelling_keeps_amount(cells[done], point, number, places, spelled)
      plain.push(spelled)
    } else {
      plain.push("")
    }
  }

  plain
}

// An empty cell stays empty. Any other has no leading zero to lose, keeps its amount exactly, and
// fits in a database.
pub spec fn is_respelling(written: Str, point: u8, are_whole: Bool, plain: Str) -> Bool {
  if written == "" { return plain == "" }
  not has_leading_zero(written)
    and is_same_amount(written, point, plain)
    and if are_whole { amounts.is_plain_integer(plain) } else { amounts.is_plain_decimal(plain) }
}
