part of sql_values

proof fn doubled_quotes_read_back(cell: [u8]) {
  decreases cell.size
  claim rest_of_string(cell.replace("'", "''") + "'") == some(cell)

  if cell.find_bytes("'") is some(at) {
    (before, after) = (cell[..at], cell[at + 1..])
    rest = after.replace("'", "''") + "'"
    doubled_quotes_read_back(after)
    plain_bytes_read_back(before, "''".bytes + rest, "'".bytes + after)
  } else {
    plain_bytes_read_back(cell, "'", [])
  }
}

proof fn plain_bytes_read_back(plain: [u8], rest: [u8], read: [u8]) {
  require not plain.has('\'') and rest_of_string(rest) == some(read)
  decreases plain.size
  claim rest_of_string(plain + rest) == some(plain + read)

  if plain.size > 0 { plain_bytes_read_back(plain[1..], rest, read) }
}
