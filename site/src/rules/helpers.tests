// What the tests of several rules share.
import ../samples/samples { Sample }
import ./plan { Plan }
import ./reading
import ./sheet { Sheet }

pub fn sheet_of(text: Str) -> Sheet {
  (reading.read(text) catch problem { panic("{problem.message()}") }).sheet
}

// The sample, with the email and the name of rows 9, 10 and 15 in capitals.
pub fn tea_shop_with_capitals() -> Text {
  var lines = Sample.tea_shop.text.lines().map(line => Text(line))
  for row in [9, 10, 15] {
    for customer in ["maya@example.com,Maya Okafor", "tom@example.com,Tom O'Brien"] {
      lines[row] = lines[row].replace(customer, customer.upper_ascii())
    }
  }

  lines.join("\n")
}

pub fn plan_of(width: Size, groups: List<(List<Size>, List<Size>)>) -> Plan {
  var plan = Plan(width)
  for at, (key, members) in groups {
    plan = plan.with_group("table_{at}", key, members) else panic("the group was refused")
  }

  plan
}

// There are few values and few columns, so that generated rows and groups often overlap.
pub type Value = blank | a | b
pub type Column = Size where it < 4
pub data Wish { key: Column, second_key: Column?, members: List<Column> }

pub fn generated_sheet(rows: [[Value; 4]]) -> Sheet {
  cells: List<List<Text>> = rows.map(row => {
    row.map(value => if value == :blank { Text("") } else { Text(value.name) })
  })

  Sheet.of(["w", "x", "y", "z"], cells) else panic("each row has four cells")
}

pub fn generated_plan(wishes: [Wish]) -> Plan {
  var plan = Plan(4)
  for at, wish in wishes {
    var key: List<Size> = [wish.key]
    if wish.second_key is some(second) { key.push_unique(second) }
    members: List<Size> = wish.members.map(column => Size(column))
    if plan.with_group("table_{at}", key, members) is some(next) { plan = next }
  }

  plan
}

pub const misspelled_customers = """
  Customer,City,Item
  Ada Novak,Boston,tea
  Ada Novak,Boston,cup
  ada novak,boston,pot
  Ada Novk,Boston,jug
  Inés O'Brien,Salem,tea
  Ines OBrien,Salem,cup
  Sam Lee,Reno,tea
  SAM LEE,Troy,cup
  Sam Lea,Erie,pot
  Bob Marsh,Austin,tea
  Robert Marsh,Dallas,cup
  """

// Keys that are nearly the same, of which only the last three pairs are look-alikes.
pub fn near_misses() -> Text {
  keys =
    "007|7|1.1|11|A-|A|Room 101|Room 102|Troy|Tory|TEA-01|tea 01|Acme, Inc.|ACME Inc|Salem|Slaem"
  "Code\tShelf\n{keys.replace("|", "\ttop\n")}\ttop"
}
