// Gathers the rows that contradict a plan into exceptions that a person can settle, and turns
// her answers into fixes.
import unicode
import ./contradictions { contradicting_rows, is_missing }
import ./corrections { Fix, with_fixes }
import ./plan { Group, Plan }
import ./sheet { Row, Sheet, pick }
import ./stages { Stages }

// What some rows say, in the columns that are in question. Those of them that were `moved` to this
// key have no vote, since what they say was about the key that they had.
pub data Version { values: Row, rows: List<Size>, moved: List<Size> = [] }

fn Version.votes(self) -> Int { @rows.size - @moved.size }

// One key whose rows disagree in `columns`. The fullest version is first, and then the one with
// the most votes. If the key is missing, there's one version, and `columns` are those that have a
// value anyway.
pub data Exception { group: Group, key: Row, columns: List<Size>, versions: List<Version> }

pub fn Exception.is_keyless(self) -> Bool { is_missing(@key) }

pub fn Exception.rows(self) -> List<Size> { @versions.flat_map(version => copy version.rows) }

pub fn Exception.moved_rows(self) -> List<Size> {
  @versions.flat_map(version => copy version.moved)
}

// A cell that stands in for a value, such as n/a, a dash or nothing at all.
fn is_placeholder(cell: Str) -> Bool {
  unicode.trim(cell).equals_no_case_ascii("n/a")
    or not cell.chars.list().any(char => unicode.is_letter(char) or unicode.is_digit(char))
}

// The votes that are cast in one of the columns in question, and those that a value gets there.
spec fn votes_cast(versions: [Version], at: Int) -> Int {
  versions.sum(it => if it.values[at] == "" { 0 } else { it.rows.size - it.moved.size })
}

spec fn votes_for(versions: [Version], at: Int, value: Str) -> Int {
  versions.sum(it => if it.values[at] == value { it.rows.size - it.moved.size } else { 0 })
}

// Whether the first version beats all the others, and has more than half of the votes in each
// column. Empty cells have no vote, or an address that was typed once and left blank on a
// customer's other rows would be erased. Other placeholders vote, but never win.
pub fn Exception.has_majority(self) -> Bool {
  claim if result {
    every at, value in @versions[0].values {
      value != "" and 2 * votes_for(@versions, at, value) > votes_cast(@versions, at)
    }
  }

  claim if result {
    every value in @versions[0].values { not is_placeholder(value) }
  }

  @versions.size > 1
    and @versions[0].votes() > 0
    and @versions[1..].all(other => @versions[0].beats(other))
    and @wins_each_column()
}

// Versions that differ only in their phones are still on one side about the street.
fn Exception.wins_each_column(self) -> Bool {
  for at, leading in @versions[0].values {
    if is_placeholder(leading) { return false }

    var lead = 0
    for done, version in @versions {
      invariant lead
        == 2 * votes_for(@versions[..done], at, leading) - votes_cast(@versions[..done], at)

      value = version.values[at]
      if value == leading {
        lead += version.votes()
      } else if value != "" {
        lead -= version.votes()
      }
    }

    if lead <= 0 { return false }
  }

  true
}

fn Version.beats(self, other: Version) -> Bool {
  for at, value in other.values {
    if value.is_empty() or value == @values[at] { continue }
    if @values[at].is_empty() or @votes() <= other.votes() { return false }
  }

  true
}

// The rows to look at first: those that are outvoted, or all of them if none is.
pub fn Exception.odd_rows(self) -> List<Size> {
  @versions[if @has_majority() { 1 } else { 0 }..].flat_map(version => copy version.rows)
}

// Outer tables come first, since settling an order's customer changes what's known of customers.
pub fn find_all(stages: Stages, plan: Plan) -> List<Exception> {
  plan.groups.reversed().flat_map(group => find_for(stages, plan, group.key))
}

// The exceptions to the one group that has this key.
pub fn find_for(stages: Stages, plan: Plan, key: [Size]) -> List<Exception> {
  require plan.width == stages.corrected.headers.size

  group = plan.groups[plan.find(key) else return []]
  gather(stages, group, contradicting_rows(stages.corrected, group))
}

// How many rows a group's table has, once its exceptions are settled.
pub fn count_keys(sheet: Sheet, key: [Size]) -> Int {
  Set.of(sheet.rows.map(row => pick(row, key)).filter(cells => not is_missing(cells))).size
}

fn gather(stages: Stages, group: Group, rows: [Size]) -> List<Exception> {
  sheet = stages.corrected

  // Rows with no key have nothing in common, unless they say exactly the same.
  by_key = rows.group_by(at => {
    key = pick(sheet.rows[at], group.key)
    if is_missing(key) { pick(sheet.rows[at], group.columns()) } else { key }
  })

  by_key.map((_, same_key) => describe(stages, group, same_key))
}

fn describe(stages: Stages, group: Group, rows: [Size]) -> Exception {
  sheet = stages.corrected
  first = sheet.rows[rows[0]]
  key = pick(first, group.key)
  columns = group.members.filter(column => {
    if is_missing(key) { return not first[column].is_empty() }
    rows.any(at => sheet.rows[at][column] != first[column])
  })

  versions = rows
    .group_by(at => pick(sheet.rows[at], columns))
    .map((values, same) => Version {
      values,
      rows: same,
      moved: same.filter(at => stages.has_moved(at, group.key)),
    })
    .sorted_by(version => (version.values.count(value => value.is_empty()), -version.votes()))
  Exception { group, key, columns, versions }
}

// Writes the same values into some columns of some rows.
pub fn fill(rows: [Size], columns: [Size], values: [Text]) -> List<Fix> {
  var fixes = List<Fix>()
  for row in rows {
    for at, column in columns { fixes.push(Fix { row, column, value: values[at] }) }
  }

  fixes
}

// Makes the other rows say what this version does, spelled as it is in `sheet`. A fix that's to be
// saved is made for the written sheet, so that a column of dates or prices keeps to one style.
pub fn Exception.keep(self, kept: Version, sheet: Sheet) -> List<Fix> {
  var fixes = List<Fix>()
  for at, column in @columns {
    value = sheet.rows[kept.rows[0]][column]
    for version in @versions {
      if version.values[at] == kept.values[at] { continue }
      for row in version.rows { fixes.push(Fix { row, column, value }) }
    }
  }

  fixes
}

// For rows that have no key, a row that has their values and a key, if just one key has them.
pub fn Exception.twin(self, sheet: Sheet) -> Size? {
  first = sheet.rows[@versions[0].rows[0]]
  known = @group.columns().filter(column => not first[column].is_empty())
  var twin: Size? = none
  for at, row in sheet.rows {
    if known.any(column => row[column] != first[column]) { continue }
    key = pick(row, @group.key)
    if is_missing(key) { continue }
    if twin is some(other) and pick(sheet.rows[other], @group.key) != key { return none }
    twin = at
  }

  twin
}

// The plan in which the columns in question may differ from row to row, because they stay behind.
// A table that would have only its key left is removed.
pub fn Exception.allowed_in(self, plan: Plan) -> Plan? {
  rest = @group.members.filter(column => not @columns.has(column))
  if rest.is_empty() { plan.without_group(@group.key) } else { plan.with_members(@group.key, rest) }
}

// Settles each exception that has a majority, and leaves the rest for a person. A row that an outer
// table's majority gives another key has no vote in the inner one.
pub fn follow_majority(stages: Stages, plan: Plan) -> List<Fix> {
  var fixes = List<Fix>(), settled = copy stages
  for group in reverse plan.groups {
    clear = find_for(settled, plan, group.key).filter(it => it.has_majority())
    new_fixes = clear.flat_map(it => it.keep(it.versions[0], settled.written))

    // The next table is judged on the corrected sheet, so that gets them too, in its own spelling.
    respelled = clear.flat_map(it => it.keep(it.versions[0], settled.corrected))
    settled.written = with_fixes(settled.written, new_fixes, false)
    settled.corrected = with_fixes(settled.corrected, respelled, false)
    fixes.append(new_fixes)
  }

  fixes
}
