// Refusing every cell would keep the claims, so this says which ones have to be read.
fn is_well_written(cell: Str, point: Ascii, separator: Ascii) -> Bool {
  (whole, fraction) = cell.cut(point)
  groups = whole.split(separator).list()
  groups.all(group => are_digits(group))
    and (groups.size == 1 or groups[0].size <= 3 and groups[1..].all(group => group.size == 3))
    and (whole == "0" or not whole.starts_with("0"))
    and are_digits(fraction else "0")
}

test "every short run of digits and marks is read just if it's well written" {
  var cells: List<Text> = [""]
  for _ in 0..9 {
    cells = cells.flat_map(cell => ["{cell}1", "{cell},", "{cell}."])
    for cell in cells + cells.map(rest => "0{rest}") {
      expect (read(cell, '.') is not none) == is_well_written(cell, '.', ',')
      expect (read(cell, ',') is not none) == is_well_written(cell, ',', '.')
    }
  }
}

// The claims pass over spaces and currency signs wherever they are.
expect read(each("1 200", "1$2", "$5$", "$-5", "- 5", "5 $ 5"), '.') is none
