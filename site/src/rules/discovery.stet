// Finds the separate things in a sheet. It takes the key that determines the most columns, looks
// for more things inside that one, and goes on with the columns that are left. These are only
// suggestions: whether a split holds is decided elsewhere, on every row.
import ./dependency { Codes, Partition, Target, commonest, encode, paired }
import ./kinds { Kind }
import ./matching { gist }
import ./names
import ./plan { Plan }
import ./sheet { Sheet }

// Every pair of columns is compared on each row, so only the first rows of a large sheet are used.
const max_comparisons = 8_000_000
const min_rows_used = 500

// Keys of two columns are only tried among this many, and need stronger evidence, as there are so
// many more of them.
const max_columns_to_pair = 14
const max_luck_for_pairs = 0.002

// `nested` has the columns of the suggestions inside this one, which its key determines too.
pub data Suggestion { name: Text, key: List<Size>, members: List<Size>, nested: List<Size> }

// The plan with this table added. It's none if the plan has left it nothing of its own to take.
pub fn Suggestion.added_to(self, plan: Plan) -> Plan? {
  available = plan.available(@key)
  if not @members.any(column => available.has(column)) { return none }
  plan.with_group(@name, @key, @members + @nested)
}

data Column { position: Size, header: Text, kind: Kind, codes: Codes }

// Only looks at the `kept` columns. Outer things come before those inside them. Cells that match
// are taken to be equal.
pub fn suggest(sheet: Sheet, kept: [Size], headers: [Text], kinds: [Kind]) -> List<Suggestion> {
  if sheet.rows.size < 2 { return [] }

  row_count = max(max_comparisons / max(kept.size.pow(2), 1), min_rows_used)
  rows = sheet.rows.first_items(row_count)
  columns = kept.map(position => Column {
    position,
    header: headers[position],
    kind: kinds[position],
    codes: encode(rows.map(row => gist(row[position], kinds[position]))),
  })

  // A short sheet can't give strong evidence of anything, so less is asked of it.
  max_luck = max(1.6 / F64(rows.size), 0.005)
  (found, left) = search(columns, max_luck)
  found + search_pairs(left)
}

// Returns the suggestions, and the columns that none of them takes.
fn search(columns: [Column], max_luck: F64) -> (List<Suggestion>, List<Column>) {
  determined = dependencies(columns, max_luck)
  var left = List.filled_by(columns.size, at => at), keys = List<Int>(), found = List<Suggestion>()
  while best_group(columns, determined, left, keys) is some((key, members)) {
    (inner, own) = search(one_row_each(columns[key], members.map(at => copy columns[at])), max_luck)
    nested = inner.flat_map(suggestion => copy suggestion.members).sorted()
    found.push(describe([copy columns[key]], own, nested))
    found.append(inner)
    left.retain(at => not members.has(at))
    keys.push(key)
  }

  (found, left.map(at => copy columns[at]))
}

// For each column, the others that it determines.
fn dependencies(columns: [Column], max_luck: F64) -> List<List<Int>> {
  targets = columns.map(column => Target.of(column.codes))
  List.filled_by(columns.size, key => {
    if not can_be_key(columns[key]) { return [] }
    partition = Partition.of(columns[key].codes)
    List
      .filled_by(columns.size, at => at)
      .filter(at => at != key and partition.determines(targets[at], max_luck))
  })
}

// A price may happen to tell products apart, but it isn't what they're known by. And what a
// date determines by itself is either its weekday or a coincidence.
fn can_be_key(column: Column) -> Bool {
  column.kind is :text | :integer and names.key_likeness(column.header) != :amount
}

// The key that determines the most of the columns that are left, and those columns.
fn best_group(
  columns: [Column],
  determined: [List<Int>],
  left: [Int],
  keys: [Int],
) -> (Int, List<Int>)? {
  free = left.filter(at => not keys.has(at))
  widest = try free.min_by(key => -determined[key].count(at => free.has(at)))
  group = free.filter(at => at == widest or determined[widest].has(at))
  if group.size == 1 { return none }

  // When a customer has two addresses, the address determines her better than she determines it.
  // So among columns that all but determine each other, the key is chosen by its header.
  rivals = group.filter(at => at == widest or can_stand_for(columns[at], columns[widest]))
  key = try rivals.min_by(at => -Int(names.key_likeness(columns[at].header)))
  (key, group.filter(at => at != key))
}

fn can_stand_for(rival: Column, key: Column) -> Bool {
  can_be_key(rival) and Partition.of(rival.codes).strays(Target.of(key.codes)) is not none
}

// The table that a split would make. What's inside customers has to be judged on customers, or one
// who orders often would count as evidence many times.
fn one_row_each(key: Column, members: [Column]) -> List<Column> {
  blocks = Partition.of(key.codes).blocks
  members.map(column => Column {
    ..column,
    codes: blocks.map(rows => commonest(column.codes, rows).0),
  })
}

// Finds what two columns determine together, as a class and a rate do a fee.
fn search_pairs(columns: [Column]) -> List<Suggestion> {
  parts = columns.filter(column => can_be_paired(column)).first_items(max_columns_to_pair).list()
  targets = columns.map(column => Target.of(column.codes))
  var found = List<Suggestion>()
  for at, first in parts {
    for second in parts[at + 1..] {
      if [first.position, second.position].any(position => is_taken(found, position)) { continue }
      partition = Partition.of(paired(first.codes, second.codes))
      var members = List<Column>()
      for index, column in columns {
        if column.position == first.position or column.position == second.position { continue }
        if is_taken(found, column.position) or is_key(found, column.position) { continue }
        if partition.determines(targets[index], max_luck_for_pairs) { members.push(column) }
      }

      if not members.is_empty() { found.push(describe([copy first, copy second], members, [])) }
    }
  }

  found
}

// A product and a quantity determine a line's total, but that's a sum and not a thing.
fn can_be_paired(column: Column) -> Bool {
  match column.kind {
    :text | :date | :date_day_first | :date_month_first => true
    :integer => names.key_likeness(column.header) == :id
    else => false
  }
}

fn is_taken(found: [Suggestion], position: Size) -> Bool {
  found.any(suggestion => suggestion.members.has(position))
}

fn is_key(found: [Suggestion], position: Size) -> Bool {
  found.any(suggestion => suggestion.key.has(position))
}

fn describe(key: [Column], members: [Column], nested: [Size]) -> Suggestion {
  Suggestion {
    name: names.suggest_table_name(
      key.map(column => copy column.header),
      members.map(column => copy column.header),
    ),
    key: key.map(column => column.position),
    members: members.map(column => column.position),
    nested,
  }
}
