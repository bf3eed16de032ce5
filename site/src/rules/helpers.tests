// What the tests of several rules share.
import ./plan { Plan }
import ./reading
import ./sheet { Sheet }

pub fn sheet_of(text: Str) -> Sheet {
  (reading.read(text) catch problem { panic("{problem.message()}") }).sheet
}

pub fn plan_of(width: Size, groups: List<(List<Size>, List<Size>)>) -> Plan {
  var plan = Plan(width)
  for at, (key, members) in groups {
    plan = plan.with_group("table_{at}", key, members) else panic("the group was refused")
  }

  plan
}

// There are few values and few columns, so that generated rows and groups often overlap.
pub type Value = blank | a | b
pub type Column = Size where it < 4
pub data Wish { key: Column, second_key: Column?, members: List<Column> }

pub fn generated_sheet(rows: [[Value; 4]]) -> Sheet {
  cells: List<List<Text>> = rows.map(row => {
    row.map(value => if value == :blank { Text("") } else { Text(value.name) })
  })

  Sheet.of(["w", "x", "y", "z"], cells) else panic("each row has four cells")
}

pub fn generated_plan(wishes: [Wish]) -> Plan {
  var plan = Plan(4)
  for at, wish in wishes {
    var key: List<Size> = [wish.key]
    if wish.second_key is some(second) { key.push_unique(second) }
    members: List<Size> = wish.members.map(column => Size(column))
    if plan.with_group("table_{at}", key, members) is some(next) { plan = next }
  }

  plan
}
