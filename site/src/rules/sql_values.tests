test "a numeric has room for the longest whole part and the longest fraction together" {
  expect column_type(:decimal, ["9999999999999.99", ""], :postgres) == "numeric(15, 2)"
  expect column_type(:decimal, ["-123456789012", "0.125"], :postgres) == "numeric(15, 3)"
  expect column_type(:decimal, ["4.50"], :postgres) == "numeric(12, 2)"
}

expect column_type(:integer, ["999999999"], :postgres) == "integer"
expect column_type(:integer, ["2147483648"], :postgres) == "bigint"
expect column_type(:timestamp, ["2026-03-04 09:30:00"], :postgres) == "timestamp"
