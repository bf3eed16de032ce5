part of amounts

pub spec fn numeral(is_negative: Bool, whole: [u8], point: u8, fraction: [u8]) -> [u8] {
  sign: [u8] = if is_negative { ['-'] } else { [] }
  if fraction.size == 0 { sign + whole } else { sign + whole + [point] + fraction }
}

pub proof fn numeral_reads_back(is_negative: Bool, whole: [u8], point: u8, fraction: [u8]) {
  require whole.size > 0 and all_digits(whole) and all_digits(fraction)
  require point == '.' or point == ','

  spec text = numeral(is_negative, whole, point, fraction)
  spec count = value_of_digits(whole + fraction, 10)
  claim whole_of(text, point) == whole and fraction_of(text, point) == fraction
  claim is_numeral(text, point)
  claim units(text, point) == if is_negative { -count } else { count }
}

pub proof fn zeros_multiply(digits: [u8], count: Int) {
  require count >= 0
  decreases count
  claim value_of_digits(digits + repeated_byte('0', count), 10)
    == value_of_digits(digits, 10) * 10.power(count)

  if count > 0 { zeros_multiply(digits, count - 1) }
}

pub proof fn zeros_are_worthless(digits: [u8]) {
  require every c in digits { c == '0' }
  claim value_of_digits(digits, 10) == 0
}

pub proof fn digits_are_characters(digits: [u8]) {
  require all_digits(digits)
  claim digits.char_count() == digits.size
}

// Text that can go before or after an amount without changing it.
pub proof fn ornaments_are_ignored(before: [u8], amount: [u8], after: [u8], point: u8) {
  require every c in before { is_ornament(c) }
  require every c in after { is_ornament(c) }
  claim bare(before + amount + after, point) == bare(amount, point)
  claim if is_in_thousands(amount, point) { is_in_thousands(before + amount + after, point) }

  prove bare(before, point) == [] and bare(after, point) == []
}

// A leading zero is still there when the ornaments have gone, so its whole part begins with one.
pub proof fn leading_zero_shows(
  cell: [u8],
  is_negative: Bool,
  whole: [u8],
  point: u8,
  fraction: [u8],
) {
  require whole.size > 0 and all_digits(whole) and (point == '.' or point == ',')
  require bare(cell, point) == numeral(is_negative, whole, point, fraction)
  claim if has_leading_zero(cell) { whole.size > 1 and whole[0] == '0' }

  if has_leading_zero(cell) and cell.find_where(c => is_digit(c)) is some(first) {
    (before, pair, after) = (cell[..first], cell[first..first + 2], cell[first + 2..])
    prove cell == before + pair + after
    prove bare(cell, point) == bare(before, point) + pair + bare(after, point)
    sign_size = if is_negative { 1 } else { 0 }
    prove is_digit(bare(cell, point)[sign_size])

    // Only the sign can come before the first digit, so the pair begins the whole part.
    prove bare(before, point).size == sign_size
  }
}
