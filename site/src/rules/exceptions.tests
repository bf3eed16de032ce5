import /test/staging { staged }
import ./helpers { Column, Value, Wish, generated_plan, generated_sheet, plan_of, sheet_of }
import ./split { split }

const orders = """
  customer,phone,street,zip
  Ada,111,New Rd,02139
  Ada,111,Mill Rd,02134
  Bob,222,High St,10001
  Ada,111,Mill Rd,02134
  ,222,High St,
  Cy,333,Low St,60614
  Cy,444,Low St,60614
  """

fn customers() -> Plan { plan_of(4, [([0], [1, 2, 3])]) }

test "columns that differ together are one exception, with the commonest version first" {
  [ada, keyless, cy] = find_all(staged(sheet_of(orders)), customers()) else panic("there are three")
  expect ada.key == ["Ada"] and ada.columns == [2, 3]
  expect ada.versions == [
    Version { values: ["Mill Rd", "02134"], rows: [1, 3] },
    Version { values: ["New Rd", "02139"], rows: [0] },
  ]
  expect keyless.is_keyless() and keyless.columns == [1, 2] and keyless.rows() == [4]
  expect [ada, keyless, cy].map(it => it.has_majority()) == [true, false, false]
}

test "the rarer version can be kept" {
  sheet = sheet_of(orders)
  ada = find_all(staged(sheet), customers())[0]
  fixed = with_fixes(sheet, ada.keep(ada.versions[1], sheet), false)
  expect fixed.column(2)[..4] == ["New Rd", "New Rd", "High St", "New Rd"]
  expect fixed.column(3)[..4] == ["02139", "02139", "10001", "02139"]
}

test "a missing key is only proposed if there's no doubt about it" {
  sheet = sheet_of(orders)
  expect find_all(staged(sheet), customers())[1].twin(sheet) == 2

  doubtful = sheet_of("{orders}\nDi,222,High St,10001")
  expect find_all(staged(doubtful), customers())[1].twin(doubtful) is none
}

test "the majority leaves ties and missing keys alone" {
  sheet = sheet_of(orders)
  expect follow_majority(staged(sheet), customers())
    == [Fix { row: 0, column: 2, value: "Mill Rd" }, Fix { row: 0, column: 3, value: "02134" }]
}

test "the majority settles an outer table before it judges an inner one" {
  sheet = sheet_of("customer,zip,city\nAda,1,Ayr\nAda,1,Ayr\nAda,2,Ayr\nBob,2,Ely\nBob,2,Ely")
  plan = plan_of(3, [([0], [1, 2]), ([1], [2])])
  expect follow_majority(staged(sheet), plan) == [Fix { row: 2, column: 1, value: "1" }]
}

test "settling every exception always allows the split" (
  rows: List<[Value; 4]>,
  wishes: List<Wish>,
) {
  plan = generated_plan(wishes)
  var sheet = generated_sheet(rows)
  for _ in 0..=rows.size * plan.groups.size {
    exception = find_all(staged(sheet), plan).first() else break
    expect split(sheet, plan) fails _
    fixes = if exception.is_keyless() {
      fill(exception.rows(), exception.columns, ["", "", "", ""])
    } else {
      exception.keep(exception.versions[1], sheet)
    }

    sheet = with_fixes(sheet, fixes, false)
  }

  expect split(sheet, plan).join() == sheet.rows
}

test "a value that was typed once outvotes any number of empty cells" {
  sheet = sheet_of("customer,street\nAda,\nAda,Mill Rd\nAda,")
  expect follow_majority(staged(sheet), plan_of(2, [([0], [1])])) == fill([0, 2], [1], ["Mill Rd"])
}

test "the majority never empties a cell" (rows: List<[Value; 4]>, wishes: List<Wish>) {
  sheet = generated_sheet(rows)
  expect follow_majority(staged(sheet), generated_plan(wishes)).all(fix => not fix.value.is_empty())
}

test "the majority's value is copied as it was written, so its column keeps to one style" {
  written = sheet_of("item,price\ntea,\"1,5\"\ntea,\"1,5\"\ntea,\"2,5\"")
  expect staged(written).corrected.column(1) == ["1.5", "1.5", "2.5"]
  expect follow_majority(staged(written), plan_of(2, [([0], [1])])) == fill([2], [1], ["1,5"])
}

test "the majority leaves a street alone that as many rows have, with whatever phones" {
  more = each("", "\nAda,High St,4")
  sheet =
    sheet_of("who,street,phone\nAda,Mill Rd,1\nAda,Mill Rd,1\nAda,High St,2\nAda,High St,3{more}")
  expect follow_majority(staged(sheet), plan_of(3, [([0], [1, 2])])) == []
}

// The rows that have the same key as this one, which is in their first column.
fn namesakes(sheet: Sheet, row: Row) -> List<Row> { sheet.rows.filter(other => other[0] == row[0]) }

test "the majority only replaces a value with one that more of its key's rows have" (
  rows: List<[Value; 4]>,
) {
  sheet = generated_sheet(rows)
  for fix in follow_majority(staged(sheet), plan_of(4, [([0], [1, 2, 3])])) {
    votes = namesakes(sheet, sheet.rows[fix.row]).map(row => copy row[fix.column])
    replaced = sheet.rows[fix.row][fix.column]
    against = if replaced.is_empty() { 0 } else { votes.count(vote => vote == replaced) }
    expect votes.count(vote => vote == fix.value) > against
  }
}

test "a full version that most of a key's rows have always wins" (others: List<[Value; 3]>) {
  winner: [Value; 4] = [:a, :a, :b, :a]
  losers: List<[Value; 4]> = others.map(it => [Value.a, it[0], it[1], it[2]])
  sheet = generated_sheet(losers + List.filled(losers.size + 1, winner))
  fixes = follow_majority(staged(sheet), plan_of(4, [([0], [1, 2, 3])]))
  expect with_fixes(sheet, fixes, false).rows.all(row => row == ["a", "a", "b", "a"])
}

// A row as it was pasted, and perhaps one of its cells as she changed it.
data Edited { cells: [Value; 4], change: (Column, Value)? }

fn edited_stages(rows: [Edited]) -> Stages {
  var fixes = List<Fix>()
  for row, edited in rows {
    (column, value) = edited.change else continue
    fixes.push(Fix { row, column, value: if value == :blank { "" } else { value.name } })
  }

  staged(generated_sheet(rows.map(row => row.cells)), fixes: fixes)
}

test "the majority only writes what wins among the rows that were pasted with the key" (
  rows: List<Edited>,
  wishes: List<Wish>,
) {
  stages = edited_stages(rows)
  nested = plan_of(4, [([0], [1, 2]), ([1], [2])])
  for plan in [nested, plan_of(4, [([0, 1], [2])]), generated_plan(wishes)] {
    fixes = follow_majority(stages, plan)
    after = with_fixes(stages.written, fixes, false)
    for fix in fixes {
      group = plan.groups.first_where(it => it.members.has(fix.column)) else panic("it's a member")
      key = pick(after.rows[fix.row], group.key)
      var votes = List<Text>()
      for at, row in stages.written.rows {
        is_voter = [stages.pasted, after].all(sheet => pick(sheet.rows[at], group.key) == key)
        if is_voter and row[fix.column] != "" { votes.push(row[fix.column]) }
      }

      expect votes.count(vote => vote == fix.value) > votes.count(vote => vote != fix.value)
    }
  }
}

test "no number of rows that were moved to a key keeps its own row from winning" (
  others: List<[Value; 4]>,
) {
  pasted = generated_sheet(others.map(it => [Value.b, it[1], it[2], it[3]]) + [[Value.a; 4]])
  stages = staged(pasted, fixes: fill(List.filled_by(others.size, at => Size(at)), [0], ["a"]))
  fixes = follow_majority(stages, plan_of(4, [([0], [1, 2, 3])]))
  expect with_fixes(stages.written, fixes, false).rows.all(row => row == ["a", "a", "a", "a"])
}

// Two rows that say Ayr are given the key of a row that says Ely, by way of another key.
fn winner(pasted_key: Str, key: Str, trims: Bool) -> Text {
  pasted = sheet_of("key\tcity\n{pasted_key}\tAyr\n{pasted_key}\tAyr\n{key}\tEly")
  fixes = fill([0, 1], [0], ["elsewhere"]) + fill([0, 1], [0], [Text(key)])
  copy follow_majority(
    staged(pasted, fixes: fixes, trims: trims),
    plan_of(2, [([0], [1])]),
  )[0].value
}

test "a key that's put back, trimmed or respelled keeps its vote, and any other loses it" {
  trims = each(true, false)
  for (pasted_key, key) in [
    ("Ada", "Ada"),
    (" Ada ", "Ada"),
    ("$1,200", "1200"),
    ("5.0", "5"),
    ("5", "5.00"),
    ("2,5", "2,50 €"),
    ("13/1/2026", "2026-01-13"),
    ("2026-01-13", "1/13/2026"),
    ("2026-01-13T09:30", "2026-01-13 09:30:00"),
  ] {
    expect (pasted_key, winner(pasted_key, key, trims)) == (pasted_key, "Ayr")
  }

  for (pasted_key, key) in [
    ("Ada", "ada"),
    ("", "Ada"),
    ("007", "7"),
    ("50", "5"),
    ("n/a", "5"),
    ("v1.10", "v1.1"),
    ("13/1/2026", "2026-01-14"),
  ] {
    expect (pasted_key, winner(pasted_key, key, trims)) == (pasted_key, "Ely")
  }
}

// It's empty if it's 0. There are enough values for the commonest to have less than half.
type Price = Int where 0 <= it <= 4

test "a key is settled just if a value has more than half of its votes" (
  own: List<Price>,
  moved: List<Price>,
) {
  cells: List<Text> = (own + moved).map(price => if price == 0 { Text("") } else { "{price}" })
  rows: List<Row> =
    List.filled_by(cells.size, at => [if at < own.size { "A" } else { "B" }, cells[at]])
  pasted = Sheet.of(["sku", "price"], rows) else panic("each row has two cells")
  stages = staged(pasted, fixes: fill(List.filled_by(rows.size, at => Size(at)), [0], ["A"]))
  plan = plan_of(2, [([0], [1])])

  votes = cells[..own.size].filter(cell => cell != "")
  most = votes.first_where(vote => 2 * votes.count(other => other == vote) > votes.size)
  expected = cells.map(cell => copy (most else cell))
  expect with_fixes(stages.written, follow_majority(stages, plan), false).column(1) == expected
  expect find_all(stages, plan).any(it => it.has_majority()) == (expected != cells)
}

table Entry | text: Str  | is_real: Bool {
  phone     | "555-0101" | true
  unknown   | "unknown"  | true
  zero      | "0"        | true
  initials  | "NA"       | true
  longer    | "n/a yet"  | true
  chinese   | "无"       | true
  arabic    | "٣"        | true
  lower     | "n/a"      | false
  mixed     | "N/a"      | false
  spaced    | " N/A "    | false
  dash      | "—"        | false
  marks     | "?? -"     | false
  space     | " "        | false
  empty     | ""         | false
}

test "most rows' value is written to the rest just if it isn't a placeholder" {
  (most, odd, trims) = (each(Entry.all), each(Entry.all), each(true, false))
  pasted = sheet_of("who\tphone\nAda\t{most.text}\nAda\t{odd.text}\nAda\t{most.text}")
  stages = staged(pasted, trims: trims)
  expected = if most.is_real and odd != most {
    fill([1], [1], [Text(most.text)])
  } else if odd.is_real and stages.written.rows[0][1] == "" {
    fill([0, 2], [1], [Text(odd.text)])
  } else {
    []
  }

  plan = plan_of(2, [([0], [1])])
  expect follow_majority(stages, plan) == expected
  expect find_all(stages, plan).any(it => it.has_majority()) == (expected != [])
}

test "the majority never writes a placeholder, whatever the tables" (
  entries: [Entry; 2],
  drawn: List<[Value; 4]>,
  wishes: List<Wish>,
) {
  rows: List<Row> = drawn.map(row => {
    row.map(value => Text(if value == :blank { "" } else { entries[Int(value) - 1].text }))
  })

  pasted = Sheet.of(["w", "x", "y", "z"], rows) else panic("each row has four cells")
  for plan in [plan_of(4, [([0], [1, 2]), ([1], [2])]), generated_plan(wishes)] {
    for fix in follow_majority(staged(pasted, trims: false), plan) {
      expect entries.any(entry => entry.is_real and entry.text == fix.value)
    }
  }
}

test "a placeholder still votes, and only holds up a card if it would be written" {
  tied = sheet_of("who,phone\nAda,n/a\nAda,-\nAda,555\nAda,555")
  expect follow_majority(staged(tied), plan_of(2, [([0], [1])])) == []

  for (phone, expected) in [("n/a", fill([2], [2], ["Ayr"])), ("555", [])] {
    sheet = sheet_of("who,phone,city\nAda,n/a,Ayr\nAda,n/a,Ayr\nAda,{phone},Ely")
    expect follow_majority(staged(sheet), plan_of(3, [([0], [1, 2])])) == expected
  }
}
