import time

// Refusing every cell would keep the claims, so these say which ones have to be read.
test "every day of a leap year is read in either order" {
  for day in 0..366 {
    date = time.Date.of(2028, 1, 1)?.plus_days(day) else panic("it's in range")
    expect read_local("{date.day}/{date.month}/2028", true) == "{date}"
    expect read_local("{date.month.zero_pad(2)}-{date.day.zero_pad(2)}-2028", false) == "{date}"
  }
}

expect read_timestamp("1600-01-01 00:00") == "1600-01-01 00:00:00"
expect read_timestamp("2200-12-31T23:59:59") == "2200-12-31 23:59:59"

test "a day or a time that's out of shape is refused" {
  expect read_local(each("1/2/3/2026", "001/2/2026", "1//2026", "1/2/02026"), true) is none
  clock = each("9:30", "09", "09:60", "09:30:60", "09:30:", "09:30:00:00", "09:30:00.5")
  expect read_timestamp("2026-03-04 {clock}") is none
}
