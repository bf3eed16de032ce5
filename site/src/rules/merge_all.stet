// Chooses the merges that "Merge all" makes.
import unicode
import ./differences { Difference, RowsApart }
import ./kinds { Kind }
import ./merging { Merges }
import ./sheet { Row, cells_in, pick }
import ./table_keys { TableKey, gists }

part proofs/merge_all

// Among keys that match, each one that agrees with the foremost goes into it. `keys` are foremost
// first, and are from these columns. Her answers hold merges back by two rules, and neither could
// do the other's job:
// - An answer `here`, in this table, shows that matching isn't to be trusted for those spellings.
//   So every key that matches them is left, even one whose merge would unite nothing.
// - An answer `elsewhere` is about other columns, so no key here can be matched with it. Only its
//   rows show which merges would unite its keys, and just those are left.
pub fn sure_merges(
  keys: [TableKey],
  columns: [Size],
  kinds: [Kind],
  here: [Difference],
  elsewhere: [RowsApart],
) -> Merges {
  claim every gone, kept in result {
    gists(gone, columns, kinds) == gists(kept, columns, kinds) and digits(gone) == digits(kept)
  }

  // Two keys that she has called different don't end as one, even by way of a third.
  claim every answer in here {
    (one, other) = (answer.one, answer.other)
    one == other or (result.get(one) else one) != (result.get(other) else other)
  }

  claim every pair in elsewhere { stay_apart(pair, columns, result) }

  proposed = into_foremost(keys, columns, kinds, distrusted(here, columns, kinds))
  keeping_apart(proposed, columns, elsewhere)
}

// Leaves alone the keys whose gists are `skipped`.
fn into_foremost(keys: [TableKey], columns: [Size], kinds: [Kind], skipped: Set<Row>) -> Merges {
  claim every gone, kept in result { is_sure(gone, kept, columns, kinds, skipped) }

  var foremost = Map<Row, Size>(), merges = Merges()
  for at, key in keys {
    invariant every gist, first in foremost {
      first < at and gists(keys[first].cells, columns, kinds) == gist
    }

    shared = gists(key.cells, columns, kinds)
    if skipped.has(shared) { continue }
    if foremost.get(shared) is some(first) {
      kept = keys[first]

      // Keys that match should have the same digits. Checking means that it's so whatever a later
      // version of Unicode folds.
      if agree(key, kept) and digits(key.cells) == digits(kept.cells) {
        merges[key.cells] = kept.cells
      }
    } else {
      foremost[shared] = at
    }
  }

  merges
}

// The gists of the keys that she has called different from one that they match.
fn distrusted(answers: [Difference], columns: [Size], kinds: [Kind]) -> Set<Row> {
  claim every answer in answers {
    if gists(answer.one, columns, kinds) == gists(answer.other, columns, kinds) {
      result.has(gists(answer.one, columns, kinds))
    }
  }

  var found = Set<Row>()
  for answer in answers {
    shared = gists(answer.one, columns, kinds)
    if shared == gists(answer.other, columns, kinds) { found.add(shared) }
  }

  found
}

// A row's cells in `key`, once the keys in `columns` have been merged.
spec fn merged_key(row: Row, key: [Size], columns: [Size], merges: Merges) -> [Text] {
  kept = merges.get(cells_in(row, columns)) else return cells_in(row, key)
  key.map(column => {
    if columns.find(column) is some(at) { kept.get(at) else "" } else { row.get(column) else "" }
  })
}

// No row of one key is given the same key as a row of the other.
spec fn stay_apart(pair: RowsApart, columns: [Size], merges: Merges) -> Bool {
  key = pair.columns
  every one in pair.one {
    every other in pair.other {
      cells_in(one, key) == cells_in(other, key)
        or merged_key(one, key, columns, merges) != merged_key(other, key, columns, merges)
    }
  }
}

// Leaves out the merges that would unite two keys that she has called different in another table.
// If it would take two, both are left out, since nothing says which of them is right.
fn keeping_apart(merges: Merges, columns: [Size], apart: [RowsApart]) -> Merges {
  claim every gone, kept in result { merges.get(gone) == some(kept) }
  claim every pair in apart { stay_apart(pair, columns, result) }

  var skipped = Set<Row>()
  for done, pair in apart {
    invariant every earlier in apart[..done] { covers(skipped, earlier, columns, merges) }

    skip_those_that_meet(edit skipped, pair.one, pair.other, pair.columns, columns, merges)
    skip_those_that_meet(edit skipped, pair.other, pair.one, pair.columns, columns, merges)
  }

  var kept = copy merges
  kept.retain((gone, _) => not skipped.has(gone))
  kept
}

fn skip_those_that_meet(
  edit skipped: Set<Row>,
  rows: [Row],
  others: [Row],
  key: [Size],
  columns: [Size],
  merges: Merges,
) {
  claim every gone in old skipped { skipped.has(gone) }
  claim has_those_that_meet(skipped, rows, others, key, columns, merges)

  theirs = Set.of(others.map(row => before_and_after(row, key, columns, merges)))
  for row in rows {
    (from, to) = before_and_after(row, key, columns, merges)
    if to != from
        and theirs.any(((before, after)) => from != before and (to == before or to == after)) {
      skipped.add(pick(row, columns))
    }
  }
}

fn before_and_after(row: Row, key: [Size], columns: [Size], merges: Merges) -> (Row, Row) {
  claim result.0 == cells_in(row, key) and result.1 == merged_key(row, key, columns, merges)

  before = pick(row, key)
  kept = merges.get(pick(row, columns)) else return (before, before)
  after: Row = key.map(column => {
    if columns.find(column) is some(at) { copy kept[at] } else { copy row[column] }
  })

  (before, after)
}

fn agree(one: TableKey, other: TableKey) -> Bool {
  one.values.any(value => other.values.has(value))
}

fn digits(cells: [Text]) -> List<List<Char>> {
  cells.map(cell => cell.chars.list().filter(unicode.is_digit))
}
