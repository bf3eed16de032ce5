// The rules for look-alikes, written slowly from the README and with none of the real code's
// helpers, and small sheets to try them on.
import ./differences { Difference }
import ./plan { Group }
import ./sheet { Row, Sheet }

const names: List<Text> = [
  "Novak", "novak", "NO-VÁK", "Novk", "novk.", "Nvoak", "Novac", "Ovakn", "Nova", "Novak-",
  "Novak 1", "Novak 1.1", "novak 11", "Novk 11", "", "Novak .1", "novak.1", "Novak -1", "Novk -1",
  "Novak - 1", "Novak ,1", "novak,1", "Novak -.1", "Novak-,1", "Novak - .1",
]

const rates: List<Text> = ["Member", "member", "Membr"]
const cities: List<Text> = ["Boston", "boston", "Troy", ""]

pub type NameIndex = Size where it < 25
pub type RateIndex = Size where it < 3
pub type CityIndex = Size where it < 4
pub data DrawnRow { name: NameIndex, rate: RateIndex, city: CityIndex }
pub type Shape = name_has_city | name_has_both | name_alone | both_have_city

pub data World { sheet: Sheet, group: Group, apart: List<(Row, Row)> = [] }

pub fn World.of(rows: [DrawnRow], shape: Shape) -> World {
  cells: List<Row> =
    rows.map(row => [copy names[row.name], copy rates[row.rate], copy cities[row.city]])
  World {
    sheet: Sheet.of(["name", "rate", "city"], cells) else panic("each row has three cells"),
    group: match shape {
      :name_has_city => Group { name: "t", key: [0], members: [2] }
      :name_has_both => Group { name: "t", key: [0], members: [1, 2] }
      :name_alone => Group { name: "t", key: [0], members: [] }
      :both_have_city => Group { name: "t", key: [0, 1], members: [2] }
    },
  }
}

// Her answers, as the real code takes them.
pub fn World.answers(self) -> List<Difference> {
  @apart.map(((one, other)) => Difference { columns: @group.key, one, other })
}

fn bare(cell: Str) -> List<u8> {
  written = cell.replace("Á", "a").lower_ascii()
  places = List.filled_by(written.size, at => at).filter(at => written[at] != ' ')
  text = written.replace(" ", "")
  var kept = List<u8>()
  for at, byte in text.bytes {
    is_at_end = at == 0 or at == text.size - 1
    is_between_digits = not is_at_end and text[at - 1].is_digit() and text[at + 1].is_digit()
    is_before_number = match written.bytes[places[at]..] {
      ['-', '.' | ',', '0'..='9', ..] => true
      ['.' | ',' | '-', '0'..='9', ..] =>
        places[at] == 0 or written[places[at] - 1] is not 'a'..='z'
      else => false
    }

    counts = is_between_digits or (is_at_end and byte == '-') or is_before_number
    if not ".,'-".has(byte) or counts { kept.push(byte) }
  }

  kept
}

pub fn all_match(one: [Text], other: [Text]) -> Bool {
  one.map(cell => bare(cell)) == other.map(cell => bare(cell))
}

// Tries every slip of the longer cell.
fn slips_to(longer: [u8], other: [u8]) -> Bool {
  if longer.count(byte => byte is 'a'..='z') < 5 or longer == other { return false }
  for at, byte in longer {
    if byte is not 'a'..='z' { continue }
    if longer[..at] + longer[at + 1..] == other { return true }
    if other.get(at) is some('a'..='z') and longer[..at] + [other[at]] + longer[at + 1..] == other {
      return true
    }

    if longer.get(at + 1) is some('a'..='z')
        and longer[..at] + [longer[at + 1], byte] + longer[at + 2..] == other {
      return true
    }
  }

  false
}

pub fn World.key_in(self, row: Row) -> Row { @group.key.map(column => copy row[column]) }

fn World.rows_with(self, key: Row) -> List<Row> { @sheet.rows.filter(row => @key_in(row) == key) }

pub fn World.keys(self) -> List<Row> {
  var keys = List<Row>()
  for row in @sheet.rows {
    if not @key_in(row).has("") { keys.push_unique(@key_in(row)) }
  }

  keys
}

// A key leads those whose rank is greater.
fn World.rank(self, key: Row) -> (Int, Int) {
  (
    -@rows_with(key).size,
    @sheet.rows.find_where(row => @key_in(row) == key) else panic("it's a key"),
  )
}

fn World.agree(self, one: Row, other: Row) -> Bool {
  @rows_with(one).any(a => {
    @rows_with(other).any(b => @group.members.all(column => bare(a[column]) == bare(b[column])))
  })
}

fn World.look_alike(self, one: Row, other: Row) -> Bool {
  differing =
    List.filled_by(one.size, at => (bare(one[at]), bare(other[at]))).filter(((a, b)) => a != b)
  match differing {
    [] => true
    [(a, b)] => (slips_to(a, b) or slips_to(b, a)) and @agree(one, other)
    else => false
  }
}

// Each key that has a card, and the key that it's paired with.
pub fn World.cards(self) -> Map<Row, Row> {
  var cards = Map<Row, Row>()
  keys = @keys()
  for key in keys {
    leaders = keys.filter(other => {
      @look_alike(key, other)
        and @rank(other) < @rank(key)
        and not @apart.any(((a, b)) => (a == key and b == other) or (a == other and b == key))
    })

    if leaders.min_by(other => @rank(other)) is some(leader) { cards[key] = leader }
  }

  cards
}

// The key that "Merge all" leaves in place of this one.
pub fn World.after_merge_all(self, key: Row) -> Row {
  if key.has("") or @apart.any(((a, b)) => all_match(a, b) and all_match(a, key)) { return key }
  matching = @keys().filter(other => all_match(key, other))
  foremost = matching.min_by(other => @rank(other)) else panic("a key matches itself")
  if @agree(key, foremost) { foremost } else { key }
}

// The rows, once each has been given a new key.
pub fn World.rekeyed(self, new_key: fn(Row) -> Row) -> List<Row> {
  var rows = copy @sheet.rows
  for edit row in rows {
    key = new_key(@key_in(row))
    for at, column in @group.key { row[column] = key[at] }
  }

  rows
}
