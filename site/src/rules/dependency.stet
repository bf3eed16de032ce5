// Judges whether some columns determine another, always or nearly always, by more than luck.

// A column's cells as numbers, which are quicker to compare. An empty cell is 0.
pub type Codes = List<Int>

pub fn encode(cells: [Text]) -> Codes {
  var known = Map<Text, Int>()
  known[""] = 0
  cells.map(cell => known.get_or_insert(cell, known.size))
}

// Rows, gathered by their key.
pub type Partition { pub readonly blocks: List<List<Int>>, keyless: List<Int> }

pub fn Partition.of(key: [Int]) -> Partition {
  var blocks = Map<Int, List<Int>>(), keyless = List<Int>()
  for row, code in key {
    if code == 0 { keyless.push(row) } else { blocks.get_or_insert(code, []).push(row) }
  }

  Partition { blocks: blocks.values(), keyless }
}

// Two columns as one key, which is missing wherever either of them is.
pub fn paired(first: [Int], second: [Int]) -> Codes {
  base = (second.max() else 0) + 1
  List.filled_by(first.size, row => {
    if first[row] == 0 or second[row] == 0 { 0 } else { first[row] * base + second[row] }
  })
}

// Only a row whose key has been seen before says anything about what that key determines.
fn Partition.repeats(self) -> Int { @blocks.sum(block => block.size - 1) }

// The value that most of these rows have, and how many have it.
pub fn commonest(values: [Int], rows: [Int]) -> (Int, Int) {
  first = values[rows[0]]
  if rows.all(row => values[row] == first) { return (first, rows.size) }

  var counts = Map<Int, Int>()
  for row in rows { counts.increment(values[row]) }
  counts.into_list().max_by(((_, count)) => count) else panic("there's a row")
}

// A column, and the chance that a row's value differs from another's when nothing ties them.
pub type Target { values: Codes, variety: F64 }

pub fn Target.of(values: [Int]) -> Target {
  // Empty cells agree with each other, and so would make a column of rare notes look determined.
  (_, most) = commonest(values, List.filled_by(values.size, row => row))
  Target { values, variety: F64(values.size - most) / F64(max(values.size - 1, 1)) }
}

// How many rows would have to change for the key to determine the target. It's none if that's too
// many to call them exceptions.
pub fn Partition.strays(self, target: Target) -> Int? {
  // "Nearly always" allows a sixth of the disagreement that unrelated columns would have. A small
  // sheet is allowed more, or it could never have an exception.
  expected = target.variety * F64(@repeats())
  allowed = max(expected / 6.0, min(expected / 2.0, 2.0))

  var strays = @keyless.count(row => target.values[row] != 0)
  for block in @blocks {
    strays += block.size - commonest(target.values, block).1
    if F64(strays) > allowed { return none }
  }

  strays
}

// `max_luck` is the largest chance of a coincidence that will still be reported.
pub fn Partition.determines(self, target: Target, max_luck: F64) -> Bool {
  strays = @strays(target) else return false
  luck = chance_of_at_most(strays, @repeats(), target.variety)

  // A false lead with exceptions invites changes to good data, so it needs stronger evidence.
  @repeats() > 0 and luck <= if strays == 0 { max_luck } else { max_luck / 3.0 }
}

// The binomial distribution's lower tail. It's worked in logarithms, since its terms can be tiny.
fn chance_of_at_most(misses: Int, tries: Int, miss_chance: F64) -> F64 {
  if miss_chance <= 0.0 { return 1.0 }
  if miss_chance >= 1.0 { return 0.0 }

  odds = miss_chance / (1.0 - miss_chance)
  var log_term = F64(tries) * (1.0 - miss_chance).ln(), total = 0.0
  for count in 0..=min(misses, tries) {
    total += log_term.exp()
    log_term += (odds * F64(tries - count) / F64(count + 1)).ln()
  }

  total
}

expect (chance_of_at_most(1, 4, 0.5) - 5.0 / 16.0).abs() < 1e-9
expect chance_of_at_most(100, 5000, 0.5) < 1e-9
