// Reads dates and times, and spells them as databases do.
import time
import ./numbers { are_digits }

const separators = ascii_set("/.-")

// Reads 2026-03-04, and nothing looser.
pub fn read_iso(cell: Str) -> Text? {
  date = try time.Date.parse(cell)

  // Anything far from our own time, such as 01-15-0042, is likelier to be a part number.
  if not (1600 <= date.year <= 2200) { return none }
  "{date}"
}

// Reads 4/3/2026 in the order given. A date that's already year first is accepted among them.
pub fn read_local(cell: Str, is_day_first: Bool) -> Text? {
  if read_iso(cell) is some(date) { return date }

  [first, second, year] = cell.split_in(separators) else return none
  if not [first, second, year].all(part => are_digits(part)) { return none }
  (day, month) = if is_day_first { (first, second) } else { (second, first) }
  read_iso("{year}-{month.pad_start(2, '0')}-{day.pad_start(2, '0')}")
}

// Reads 2026-03-04 09:30, with or without seconds. A time zone would be lost, so it's refused.
pub fn read_timestamp(cell: Str) -> Text? {
  (day, some(clock)) = cell.cut_in(ascii_set(" T")) else return none
  var parts = clock.split(':').list()
  if parts.size == 2 { parts.push("00") }
  [hour, minute, second] = parts else return none
  if not parts.all(part => part.size == 2 and are_digits(part)) { return none }
  if hour > "23" or minute > "59" or second > "59" { return none }
  "{try read_iso(day)} {hour}:{minute}:{second}"
}
