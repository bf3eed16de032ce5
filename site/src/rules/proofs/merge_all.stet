part of merge_all

// The two keys match and have the same digits, and their gist isn't one that's `skipped`.
spec fn is_sure(gone: Row, kept: Row, columns: [Size], kinds: [Kind], skipped: Set<Row>) -> Bool {
  gists(gone, columns, kinds) == gists(kept, columns, kinds)
    and digits(gone) == digits(kept)
    and not skipped.has(gists(gone, columns, kinds))
}

// `skipped` has every merge that would help to unite the two keys, from either side.
spec fn covers(skipped: Set<Row>, pair: RowsApart, columns: [Size], merges: Merges) -> Bool {
  has_those_that_meet(skipped, pair.one, pair.other, pair.columns, columns, merges)
    and has_those_that_meet(skipped, pair.other, pair.one, pair.columns, columns, merges)
}

// `skipped` has each key whose merge would give one of `rows` the `key` that one of `others` has,
// or is to have.
spec fn has_those_that_meet(
  skipped: Set<Row>,
  rows: [Row],
  others: [Row],
  key: [Size],
  columns: [Size],
  merges: Merges,
) -> Bool {
  every row in rows {
    every other in others {
      (from, to) = (cells_in(row, key), merged_key(row, key, columns, merges))
      meets = to == cells_in(other, key) or to == merged_key(other, key, columns, merges)
      if meets and to != from and from != cells_in(other, key) {
        skipped.has(cells_in(row, columns))
      }
    }
  }
}
