// Reads dates and times, and spells them as databases do.
import time
import ./amounts { all_digits, is_digit }
import ./numbers { are_digits }

const separators = ascii_set("/.-")

// A day that's in the calendar, written as 2026-03-04.
pub spec fn is_plain_date(text: [u8]) -> Bool {
  time.parsed_date(text) is some(date) and 1600 <= date.year <= 2200
}

// `written` is three numbers with a mark between each, which are `plain`'s day and month in the
// order given, and then its year.
pub spec fn is_same_day(written: [u8], is_day_first: Bool, plain: [u8]) -> Bool {
  date = time.parsed_date(plain) else return false
  (first, second) = if is_day_first { (date.day, date.month) } else { (date.month, date.day) }
  any one in 0..written.size {
    any two in one + 1..written.size {
      not is_digit(written[one])
        and not is_digit(written[two])
        and is_number(written[..one], first)
        and is_number(written[one + 1..two], second)
        and is_number(written[two + 1..], date.year)
    }
  }
}

spec fn is_number(text: [u8], number: Int) -> Bool {
  all_digits(text) and value_of_digits(text, 10) == number
}

// A day and a time that's on the clock, written as 2026-03-04 09:30:00.
pub spec fn is_plain_timestamp(text: [u8]) -> Bool {
  text.size == 19 and is_plain_date(text[..10]) and text[10] == ' ' and is_plain_time(text[11..])
}

spec fn is_plain_time(text: [u8]) -> Bool {
  text.size == 8
    and text[2] == ':'
    and text[5] == ':'
    and is_below(text[..2], 24)
    and is_below(text[3..5], 60)
    and is_below(text[6..], 60)
}

spec fn is_below(pair: [u8], limit: Int) -> Bool {
  pair.size == 2 and all_digits(pair) and (pair[0] - '0') * 10 + (pair[1] - '0') < limit
}

// They have the same day and the same time, and seconds that were left out are zero.
pub spec fn is_same_moment(written: [u8], plain: [u8]) -> Bool {
  plain.size == 19
    and written.size >= 16
    and plain[..10] == written[..10]
    and (plain[11..] == written[11..] or plain[11..] == written[11..] + ":00")
}

// Reads 2026-03-04, and nothing looser.
pub fn read_iso(cell: Str) -> Text? {
  claim (result is not none) == is_plain_date(cell)
  claim if result is some(plain) { plain == cell }

  date = try time.Date.parse(cell)

  // Anything far from our own time, such as 01-15-0042, is likelier to be a part number.
  if not (1600 <= date.year <= 2200) { return none }
  "{date}"
}

// Reads 4/3/2026 in the order given. A date that's already year first is accepted among them.
pub fn read_local(cell: Str, is_day_first: Bool) -> Text? {
  claim if result is some(plain) {
    is_plain_date(plain) and (plain == cell or is_same_day(cell, is_day_first, plain))
  }

  if read_iso(cell) is some(date) { return date }

  (first, some(rest)) = cell.cut_in(separators) else return none
  (second, some(year)) = rest.cut_in(separators) else return none
  if not (are_digits(first) and are_digits(second) and are_digits(year)) { return none }
  (day, month) = if is_day_first { (first, second) } else { (second, first) }
  date_of(year, month, day)
}

fn date_of(year: Str, month: Str, day: Str) -> Text? {
  proved require all_digits(year) and all_digits(month) and all_digits(day)
  claim if result is some(plain) {
    is_plain_date(plain)
      and time.parsed_date(plain) is some(date)
      and is_number(year, date.year)
      and is_number(month, date.month)
      and is_number(day, date.day)
  }

  if year.size != 4 or month.size > 2 or day.size > 2 { return none }
  read_iso("{year}-{two_digits(month)}-{two_digits(day)}")
}

fn two_digits(digits: Str) -> Text {
  proved require all_digits(digits) and digits.size <= 2
  claim result.size == 2 and is_number(result, value_of_digits(digits, 10))

  digits.pad_start(2, '0')
}

// Reads 2026-03-04 09:30, with or without seconds. A time zone would be lost, so it's refused.
pub fn read_timestamp(cell: Str) -> Text? {
  claim if result is some(plain) { is_plain_timestamp(plain) and is_same_moment(cell, plain) }

  (day, some(clock)) = cell.cut_in(ascii_set(" T")) else return none
  "{try read_iso(day)} {try read_time(clock)}"
}

fn read_time(clock: Str) -> Text? {
  claim if result is some(plain) {
    is_plain_time(plain) and (plain == clock or plain == clock + ":00")
  }

  (hour, some(rest)) = clock.cut(':') else return none
  (minute, written_second) = rest.cut(':')
  second = written_second else "00"
  if not (is_at_most(hour, "23") and is_at_most(minute, "59") and is_at_most(second, "59")) {
    return none
  }

  "{hour}:{minute}:{second}"
}

fn is_at_most(pair: Str, last: Str) -> Bool { pair.size == 2 and are_digits(pair) and pair <= last }
