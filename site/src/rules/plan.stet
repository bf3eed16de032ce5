// Which columns leave the sheet, and for which tables, and which are left out altogether. Columns
// are known by their positions as they were pasted, so leaving one out disturbs no other.
import json { Json }

// A table to split off. Its key determines its members. The members move to the new table, and the
// key is copied there and also stays behind, as the link. `color` tells tables apart on the page.
pub data Group is Json { name: Text, key: List<Size>, members: List<Size>, color: Size = 0 }

pub fn Group.columns(self) -> List<Size> { @key + @members }

// The groups in the order that they leave the sheet. A table that's inside another, as zip codes
// are inside customers, leaves first. That's also an order in which a database can load them.
pub type Plan {
  pub readonly width: Size,
  pub readonly groups: List<Group>,
  pub readonly left_out: List<Size> = [],
}
  claim every group in @groups { is_within(group, @width) }
  // A key is still in the sheet when its group leaves, and no column leaves twice.
  // allow(slow-guard): A sheet has few columns, so a plan has few groups.
  claim every later in 0..@groups.size {
    every earlier in 0..later { leaves_alone(@groups[earlier], @groups[later]) }
  }
  claim every group in @groups { has_no_repeats(group.key) and has_no_repeats(group.members) }
  // A key's columns end up side by side in one table, which can then link to its group.
  // allow(slow-guard): A sheet has few columns, so a plan has few groups.
  claim every group in @groups { stays_together(group.key, @groups) }
  // No group has a column that's left out, and the last column never is.
  // allow(slow-guard): A sheet has few columns, so a plan has few groups.
  claim every group in @groups { has_none(group, @left_out) }
  claim @left_out.is_empty() or any column in 0..@width { not @left_out.has(column) }

pub Plan is Json

pub fn is_within(group: Group, width: Size) -> Bool {
  not group.key.is_empty()
    and group.key.all(column => column < width and not group.members.has(column))
    and group.members.all(column => column < width)
}

pub fn leaves_alone(earlier: Group, later: Group) -> Bool {
  earlier.members.all(column => not later.key.has(column) and not later.members.has(column))
}

pub fn has_none(group: Group, columns: [Size]) -> Bool {
  columns.all(column => not group.key.has(column) and not group.members.has(column))
}

pub fn has_no_repeats(columns: [Size]) -> Bool {
  claim result == columns.all_distinct(column => column)

  for at, column in columns {
    if columns[..at].has(column) { return false }
  }

  true
}

// Either no group takes any of these columns, or one that takes some has them all.
pub fn stays_together(key: [Size], groups: [Group]) -> Bool {
  host = holder(groups, key) else return true
  has_all(groups[host], key)
}

pub fn Plan.new(width: Size) -> Plan { Plan { width, groups: [] } }

// Every change ends here, so the code that makes one needs no proof of its own.
fn Plan.of(width: Size, take groups: List<Group>, take left_out: List<Size>) -> Plan? {
  if not left_out.is_empty() and all_but(width, left_out).is_empty() { return none }
  for later, group in groups {
    if not is_within(group, width) or not has_none(group, left_out) { return none }
    if not groups[..later].all(earlier => leaves_alone(earlier, group)) { return none }
    if groups[..later].any(earlier => earlier.key == group.key) { return none }
    if not has_no_repeats(group.key) or not has_no_repeats(group.members) { return none }

    // A foreign key can't be spread over two tables.
    if not stays_together(group.key, groups) { return none }
  }

  Plan { width, groups, left_out }
}

fn all_but(width: Size, left_out: [Size]) -> List<Size> {
  var columns = List<Size>()
  for column in 0..width {
    if not left_out.has(column) { columns.push(column) }
  }

  columns
}

// The columns that aren't left out, from left to right.
pub fn Plan.columns(self) -> List<Size> {
  claim every column in result { column < @width }
  claim every column in 0..@width { result.has(column) == not @left_out.has(column) }
  claim every at in 1..result.size { result[at - 1] < result[at] }
  claim @width == 0 or not result.is_empty()

  all_but(@width, @left_out)
}

fn has_all(group: Group, columns: [Size]) -> Bool {
  columns.all(column => group.key.has(column) or group.members.has(column))
}

// The first group to take any of these columns out of the sheet, or none if they all stay.
fn holder(groups: [Group], columns: [Size]) -> Size? {
  groups.find_where(group => columns.any(column => group.members.has(column)))
}

// The group that a table with this key is split from, or none for the main table.
pub fn Plan.host(self, key: [Size]) -> Size? { holder(@groups, key) }

pub fn Plan.find(self, key: [Size]) -> Size? { @groups.find_where(group => group.key == key) }

// The columns that aren't left out and that no group takes, from left to right.
pub spec fn staying(plan: Plan) -> [Int] {
  claim every column in 0..plan.width { result.has(column) == stays(plan, column) }

  prove every column in 0..plan.width { range_list(0, plan.width)[column] == column }

  range_list(0, plan.width).filter(column => stays(plan, column))
}

pub spec fn stays(plan: Plan, column: Int) -> Bool {
  (every gone in plan.left_out { gone != column }) and every group in plan.groups {
    every member in group.members { member != column }
  }
}

pub fn Plan.main_columns(self) -> List<Size> {
  claim result == staying(self)

  var columns = List<Size>()
  for column in 0..@width {
    if @left_out.has(column) { continue }
    if @groups.all(group => not group.members.has(column)) { columns.push(column) }
  }

  columns
}

// The columns that a table with this key could take from its host.
pub fn Plan.available(self, key: [Size]) -> List<Size> {
  columns = if @host(key) is some(host) { copy @groups[host].members } else { @main_columns() }
  columns.filter(column => not key.has(column))
}

// Adds a table, which takes those of the wanted columns that its host has. Returns none if that
// would pull a key's columns apart, or if a table has this key already.
pub fn Plan.with_group(self, name: Str, key: [Size], wanted: [Size]) -> Plan? {
  var color: Size = 1
  while @groups.any(group => group.color == color) { color += 1 }

  @with_split(Group { name, key: key.sorted(), members: wanted, color })
}

fn Plan.with_split(self, group: Group) -> Plan? {
  members = @available(group.key).filter(column => group.members.has(column))
  added = Group { ..group, members }
  host = @host(group.key)

  var groups = copy @groups
  if host is some(at) { groups[at].members.retain(column => not members.has(column)) }

  // It goes just after the tables that it links to, so that any others can link to it.
  last_linked = groups[..host else groups.size].find_last_where(other => {
    has_all(added, other.key) or other.key.any(column => members.has(column))
  })

  groups.insert(if last_linked is some(at) { at + 1 } else { 0 }, added)
  Plan.of(@width, groups, copy @left_out)
}

// Removes a table, and gives its columns back to its host.
pub fn Plan.without_group(self, key: [Size]) -> Plan? {
  var groups = copy @groups
  group = groups.remove(try @find(key))
  if holder(groups, key) is some(host) {
    groups[host].members.extend(group.members)
    groups[host].members.sort()
  }

  Plan.of(@width, groups, copy @left_out)
}

// Moves columns between a table and its host, so that it has just these members.
pub fn Plan.with_members(self, key: [Size], members: [Size]) -> Plan? {
  group = @groups[try @find(key)]
  (try @without_group(key)).with_split(Group { ..group, members })
}

pub fn Plan.with_name(self, key: [Size], name: Str) -> Plan? {
  var groups = copy @groups
  groups[try @find(key)].name = name
  Plan.of(@width, groups, copy @left_out)
}

// Leaves a column out, or returns none if it's the last. A table whose key has it is removed, since
// the rest of that key wouldn't tell its rows apart.
pub fn Plan.without_column(self, column: Size) -> Plan? {
  claim if result is some(next) {
    next.width == @width and every other: Size {
      next.left_out.has(other) == (other == column or @left_out.has(other))
    }
  }

  var rest = copy self
  for group in @groups {
    if group.key.has(column) { rest = try rest.without_group(group.key) }
  }

  var groups = copy rest.groups, left_out = copy @left_out
  for edit group in groups { group.members.retain(member => member != column) }
  left_out.push_unique(column)
  Plan.of(@width, groups, left_out)
}

// Brings a column back, to the main table.
pub fn Plan.with_column(self, column: Size) -> Plan? {
  claim if result is some(next) {
    next.width == @width and next.groups == @groups and every other: Size {
      next.left_out.has(other) == (other != column and @left_out.has(other))
    }
  }

  Plan.of(@width, @groups, @left_out.filter(other => other != column))
}
