import ./helpers { Value, Wish, generated_plan, generated_sheet, plan_of, sheet_of }
import ./split { split }

const orders = """
  customer,phone,street,zip
  Ada,111,New Rd,02139
  Ada,111,Mill Rd,02134
  Bob,222,High St,10001
  Ada,111,Mill Rd,02134
  ,222,High St,
  Cy,333,Low St,60614
  Cy,444,Low St,60614
  """

fn customers() -> Plan { plan_of(4, [([0], [1, 2, 3])]) }

test "columns that differ together are one question, with the commonest version first" {
  [ada, keyless, cy] = find_all(sheet_of(orders), customers()) else panic("there are three")
  expect ada.key == ["Ada"] and ada.columns == [2, 3]
  expect ada.versions == [
    Version { values: ["Mill Rd", "02134"], rows: [1, 3] },
    Version { values: ["New Rd", "02139"], rows: [0] },
  ]
  expect keyless.is_keyless() and keyless.columns == [1, 2] and keyless.rows() == [4]
  expect [ada, keyless, cy].map(it => it.has_majority()) == [true, false, false]
}

test "the rarer version can be kept" {
  sheet = sheet_of(orders)
  ada = find_all(sheet, customers())[0]
  fixed = with_fixes(sheet, ada.keep(ada.versions[1], sheet), false)
  expect fixed.column(2)[..4] == ["New Rd", "New Rd", "High St", "New Rd"]
  expect fixed.column(3)[..4] == ["02139", "02139", "10001", "02139"]
}

test "a missing key is only proposed if there's no doubt about it" {
  sheet = sheet_of(orders)
  expect find_all(sheet, customers())[1].twin(sheet) == 2

  doubtful = sheet_of("{orders}\nDi,222,High St,10001")
  expect find_all(doubtful, customers())[1].twin(doubtful) is none
}

test "the majority leaves ties and missing keys alone" {
  sheet = sheet_of(orders)
  expect follow_majority(sheet, sheet, customers())
    == [Fix { row: 0, column: 2, value: "Mill Rd" }, Fix { row: 0, column: 3, value: "02134" }]
}

test "the majority settles an outer table before it judges an inner one" {
  sheet = sheet_of("customer,zip,city\nAda,1,Ayr\nAda,1,Ayr\nAda,2,Ayr\nBob,2,Ely\nBob,2,Ely")
  plan = plan_of(3, [([0], [1, 2]), ([1], [2])])
  expect follow_majority(sheet, sheet, plan) == [Fix { row: 2, column: 1, value: "1" }]
}

test "answering every question always allows the split" (
  rows: List<[Value; 4]>,
  wishes: List<Wish>,
) {
  plan = generated_plan(wishes)
  var sheet = generated_sheet(rows)
  for _ in 0..=rows.size * plan.groups.size {
    exception = find_all(sheet, plan).first() else break
    expect split(sheet, plan) fails _
    fixes = if exception.is_keyless() {
      fill(exception.rows(), exception.columns, ["", "", "", ""])
    } else {
      exception.keep(exception.versions[1], sheet)
    }

    sheet = with_fixes(sheet, fixes, false)
  }

  expect split(sheet, plan).join() == sheet.rows
}

test "a value that was typed once outvotes any number of empty cells" {
  sheet = sheet_of("customer,street\nAda,\nAda,Mill Rd\nAda,")
  expect follow_majority(sheet, sheet, plan_of(2, [([0], [1])])) == fill([0, 2], [1], ["Mill Rd"])
}

test "the majority never empties a cell" (rows: List<[Value; 4]>, wishes: List<Wish>) {
  sheet = generated_sheet(rows)
  expect follow_majority(sheet, sheet, generated_plan(wishes)).all(fix => not fix.value.is_empty())
}

test "the majority's value is copied as it was written, so its column keeps to one style" {
  written = sheet_of("item,price\ntea,\"1,5\"\ntea,\"1,5\"\ntea,\"2,5\"")
  corrected = sheet_of("item,price\ntea,1.5\ntea,1.5\ntea,2.5")
  expect follow_majority(corrected, written, plan_of(2, [([0], [1])])) == fill([2], [1], ["1,5"])
}

test "the majority leaves a street alone that as many rows have, with whatever phones" {
  more = each("", "\nAda,High St,4")
  sheet =
    sheet_of("who,street,phone\nAda,Mill Rd,1\nAda,Mill Rd,1\nAda,High St,2\nAda,High St,3{more}")
  expect follow_majority(sheet, sheet, plan_of(3, [([0], [1, 2])])) == []
}

// The rows that have the same key as this one, which is in their first column.
fn namesakes(sheet: Sheet, row: Row) -> List<Row> { sheet.rows.filter(other => other[0] == row[0]) }

test "the majority only replaces a value with one that more of its key's rows have" (
  rows: List<[Value; 4]>,
) {
  sheet = generated_sheet(rows)
  for fix in follow_majority(sheet, sheet, plan_of(4, [([0], [1, 2, 3])])) {
    votes = namesakes(sheet, sheet.rows[fix.row]).map(row => copy row[fix.column])
    replaced = sheet.rows[fix.row][fix.column]
    against = if replaced.is_empty() { 0 } else { votes.count(vote => vote == replaced) }
    expect votes.count(vote => vote == fix.value) > against
  }
}

test "a full version that most of a key's rows have always wins" (others: List<[Value; 3]>) {
  winner: [Value; 4] = [:a, :a, :b, :a]
  losers: List<[Value; 4]> = others.map(it => [Value.a, it[0], it[1], it[2]])
  sheet = generated_sheet(losers + List.filled(losers.size + 1, winner))
  fixes = follow_majority(sheet, sheet, plan_of(4, [([0], [1, 2, 3])]))
  expect with_fixes(sheet, fixes, false).rows.all(row => row == ["a", "a", "b", "a"])
}
