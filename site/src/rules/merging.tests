import /test/staging { staged }
import ./helpers { sheet_of }

test "a merge takes every way that the key was written, and writes the kept one as it was" {
  stages = staged(sheet_of("Day,Room\n1/13/2026,A\n01/13/2026,A\n1/13/2026,B\n1/14/2026,A"))
  var merges = Merges()
  merges[["2026-01-13", "A"]] = ["2026-01-14", "A"]
  expect merge(stages, [0, 1], merges) == [
    Fix { row: 0, column: 0, value: "1/14/2026" },
    Fix { row: 1, column: 0, value: "1/14/2026" },
  ]
}
