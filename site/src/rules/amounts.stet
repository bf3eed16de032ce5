// What a written number means. Only claims use this, and it shares no code with numbers.stet.
// `point` is the decimal mark throughout, which is '.' or ','.
part proofs/amounts

pub spec fn is_digit(c: u8) -> Bool { '0' <= c <= '9' }

pub spec fn all_digits(text: [u8]) -> Bool {
  every c in text { is_digit(c) }
}

// Its first digit is a zero, and another digit comes straight after, as in 007, -007, $007 or
// 01.10.
pub spec fn has_leading_zero(cell: [u8]) -> Bool {
  first = cell.find_where(c => is_digit(c)) else return false
  cell[first] == '0' and first + 1 < cell.size and is_digit(cell[first + 1])
}

pub spec fn separator_for(point: u8) -> u8 {
  if point == '.' { ',' } else { '.' }
}

// Each separator comes before exactly three digits, so that 1,5 isn't taken for fifteen.
pub spec fn is_in_thousands(cell: [u8], point: u8) -> Bool {
  every at, c in cell {
    if c == separator_for(point) {
      at + 3 < cell.size
        and is_digit(cell[at + 1])
        and is_digit(cell[at + 2])
        and is_digit(cell[at + 3])
        and (at + 4 == cell.size or not is_digit(cell[at + 4]))
    }
  }
}

// A space, or a byte of a currency's sign.
pub spec fn is_ornament(c: u8) -> Bool { c.is_space() or "$€£¥₹".bytes.has(c) }

// The cell without what has no bearing on its amount.
pub spec fn bare(cell: [u8], point: u8) -> [u8] {
  cell.filter(c => not is_ornament(c) and c != separator_for(point))
}

spec fn has_minus(text: [u8]) -> Bool { text.size > 0 and text[0] == '-' }

spec fn unsigned(text: [u8]) -> [u8] {
  if has_minus(text) { text[1..] } else { text }
}

pub spec fn whole_of(text: [u8], point: u8) -> [u8] { unsigned(text).cut(point).0 }

pub spec fn fraction_of(text: [u8], point: u8) -> [u8] { unsigned(text).cut(point).1 else [] }

// It's just digits, perhaps with a minus before them and a decimal mark among them.
pub spec fn is_numeral(text: [u8], point: u8) -> Bool {
  (whole, fraction) = (whole_of(text, point), fraction_of(text, point))
  whole.size > 0
    and all_digits(whole)
    and all_digits(fraction)
    and (fraction.size > 0 or unsigned(text) == whole)
}

// How many of its last decimal place a numeral is worth. -12.50 is worth -1250.
pub spec fn units(text: [u8], point: u8) -> Int {
  count = value_of_digits(whole_of(text, point) + fraction_of(text, point), 10)
  if has_minus(text) { -count } else { count }
}

// `plain` is a numeral for exactly the amount that's written.
pub spec fn is_same_amount(written: [u8], point: u8, plain: [u8]) -> Bool {
  given = bare(written, point)
  added_places = fraction_of(plain, '.').size - fraction_of(given, point).size
  is_in_thousands(written, point)
    and is_numeral(given, point)
    and is_numeral(plain, '.')
    and added_places >= 0
    and units(plain, '.') == units(given, point) * 10.power(added_places)
}

// A numeral that fits a database's 64-bit integer.
pub spec fn is_plain_integer(text: [u8]) -> Bool {
  is_numeral(text, '.') and fraction_of(text, '.').size == 0 and whole_of(text, '.').size <= 18
}

// A numeral with few enough digits for a float to give them all back.
pub spec fn is_plain_decimal(text: [u8]) -> Bool {
  is_numeral(text, '.') and whole_of(text, '.').size + fraction_of(text, '.').size <= 15
}
