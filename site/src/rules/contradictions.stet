// What it means for a row to contradict a group, and which rows do.
import ./plan { Group, is_within }
import ./sheet { Row, Sheet, cells_in, pick }

// A row with a gap in its key links to nothing, as a NULL does in SQL.
pub spec fn has_gap(key: [Text]) -> Bool {
  any cell in key { cell == "" }
}

pub fn is_missing(key: [Text]) -> Bool {
  claim result == has_gap(key)

  key.any(cell => cell.is_empty())
}

pub fn is_blank(cells: [Text]) -> Bool { cells.all(cell => cell.is_empty()) }

// A row contradicts a group if another row has the same key and different members. It also does if
// it has members but no key, since the new table would have nowhere to keep them.
pub spec fn contradicts(row: Row, group: Group, rows: [Row]) -> Bool {
  if has_gap(cells_in(row, group.key)) {
    return any cell in cells_in(row, group.members) { cell != "" }
  }

  any other in rows {
    cells_in(other, group.key) == cells_in(row, group.key)
      and cells_in(other, group.members) != cells_in(row, group.members)
  }
}

// The positions of the rows that contradict a group, in order.
pub fn contradicting_rows(sheet: Sheet, group: Group) -> List<Size> {
  proved require is_within(group, sheet.headers.size)
  claim every at in result { at < sheet.rows.size }
  claim every at, row in sheet.rows { result.has(at) == contradicts(row, group, sheet.rows) }

  disputed = disputed_keys(sheet, group)
  var found = List<Size>()
  for at, row in sheet.rows {
    key = pick(row, group.key)
    is_wrong = if is_missing(key) {
      not is_blank(pick(row, group.members))
    } else {
      disputed.has(key)
    }

    if is_wrong { found.push(at) }
  }

  found
}

// The keys that come with more than one set of members.
fn disputed_keys(sheet: Sheet, group: Group) -> Set<Row> {
  proved require is_within(group, sheet.headers.size)
  claim every row in sheet.rows {
    result.has(cells_in(row, group.key)) == any other in sheet.rows {
      cells_in(other, group.key) == cells_in(row, group.key)
        and cells_in(other, group.members) != cells_in(row, group.members)
    }
  }

  first = first_members(sheet, group)
  var disputed = Set<Row>()
  for at, row in sheet.rows {
    invariant every earlier in sheet.rows[..at] {
      if strays(earlier, group, first) { disputed.has(cells_in(earlier, group.key)) }
    }

    invariant every key in disputed {
      any other in sheet.rows {
        cells_in(other, group.key) == key and strays(other, group, first)
      }
    }

    key = pick(row, group.key)
    if first[key] != pick(row, group.members) { disputed.add(key) }
  }

  disputed
}

spec fn strays(row: Row, group: Group, first: Map<Row, Row>) -> Bool {
  any key, members in first {
    key == cells_in(row, group.key) and members != cells_in(row, group.members)
  }
}

// Each key, with the members of the first row that has it.
pub fn first_members(sheet: Sheet, group: Group) -> Map<Row, Row> {
  proved require is_within(group, sheet.headers.size)
  claim every row in sheet.rows { result.has(cells_in(row, group.key)) }
  claim every key, members in result {
    any row in sheet.rows {
      cells_in(row, group.key) == key and cells_in(row, group.members) == members
    }
  }

  var first = Map<Row, Row>()
  for row in sheet.rows {
    key = pick(row, group.key)
    if not first.has(key) { first[key] = pick(row, group.members) }
  }

  first
}
