// "Merge all" among tables whose keys share columns.
import /test/staging { staged }
import ./corrections { Fix, with_fixes }
import ./differences { Difference, RowsApart, in_table, rows_elsewhere }
import ./helpers { sheet_of }
import ./merge_all { sure_merges }
import ./merging { Merges, merge }
import ./plan { Group }
import ./sheet { Row, Sheet, pick }
import ./stages { Stages }
import ./table_keys { keys_of }

// The first three match, and the last matches none.
table Spelling | text: Str {
  spaced       | "Jan Li"
  joined       | "Janli"
  capitals     | "JAN LI"
  other        | "Ada"
}

type Table = first | second | first_two | outer_two | all_three

table key_of(which: Table) -> List<Size> {
  :first     => [0]
  :second    => [1]
  :first_two => [0, 1]
  :outer_two => [0, 2]
  :all_three => [0, 1, 2]
}

// Keys agree if they share a row's `is_paid`.
data Drawn { cells: [Spelling; 3], is_paid: Bool }
type Place = Size where it < 8

// Two rows whose keys she has called different.
data Answer { which: Table, one: Place, other: Place }

type Work { pasted: Sheet, fixes: List<Fix> = [], answers: List<Difference> = [] }

fn Work.of(drawn: [Drawn]) -> Work {
  rows: List<Row> = drawn.map(row => row.cells.map(cell => Text(cell.text)) + ["{row.is_paid}"])
  Work { pasted: Sheet.of(["x", "y", "z", "paid"], rows) else panic("each row has four cells") }
}

fn Work.stages(self) -> Stages { staged(@pasted, fixes: @fixes) }

// Returns false if the two rows have one key, so that she can't have been asked.
fn Work.call_different(edit self, answer: Answer) -> ignorable Bool {
  (rows, columns) = (copy @stages().written.rows, key_of(answer.which))
  (one, other) = (pick(rows[answer.one], columns), pick(rows[answer.other], columns))
  if one == other { return false }
  @answers.push(Difference { columns, one, other })
  true
}

fn Work.merges(self, key: List<Size>, elsewhere: [RowsApart]) -> Merges {
  stages = @stages()
  keys = keys_of(stages.corrected, stages.kinds, Group { name: "t", key, members: [3] })
  sure_merges(keys, key, stages.kinds, in_table(@answers, key, stages, true), elsewhere)
}

// The merges that a table would make if it were the only one.
fn Work.proposed(self, key: List<Size>) -> Merges { @merges(key, []) }

fn Work.merge_all(self, key: List<Size>) -> Merges {
  @merges(key, rows_elsewhere(@answers, key, @stages(), @fixes, true))
}

fn Work.press(edit self, key: List<Size>) {
  new_fixes = merge(@stages(), key, @merge_all(key))
  @fixes.append(new_fixes)
}

type Act = call_different(Answer) | merge_all(Table)

test "no run of Merge alls, in any tables, unites two keys that she has called different" (
  drawn: [Drawn; 8],
  acts: List<Act>,
) {
  var work = Work.of(drawn), answered = List<Answer>()
  for act in acts {
    match act {
      :call_different(answer) => if work.call_different(answer) { answered.push(answer) }
      :merge_all(which) => work.press(key_of(which))
    }

    rows = copy work.stages().corrected.rows
    for answer in answered {
      key = key_of(answer.which)
      expect pick(rows[answer.one], key) != pick(rows[answer.other], key)
    }
  }
}

// The pairs of rows, one from each side of an answer, that have one key after some merges.
fn Work.united(self, key: [Size], merges: List<(Row, Row)>) -> List<(Int, Int, Int)> {
  before = @pasted.rows
  after = copy with_fixes(@pasted, merge(@stages(), key, Map.of_pairs(merges)), true).rows
  var pairs = List<(Int, Int, Int)>()
  for at, answer in @answers {
    for one in 0..before.size {
      for other in 0..before.size {
        if pick(before[one], answer.columns) == answer.one
            and pick(before[other], answer.columns) == answer.other
            and pick(after[one], answer.columns) == pick(after[other], answer.columns) {
          pairs.push((at, one, other))
        }
      }
    }
  }

  pairs
}

test "Merge all skips just the merges that would unite two such keys, alone or with another" (
  drawn: [Drawn; 8],
  answers: [Answer; 2],
  which: Table,
) {
  var work = Work.of(drawn)
  for answer in answers { work.call_different(answer) }

  key = key_of(which)
  proposed = work.proposed(key).map((gone, kept) => (copy gone, copy kept))
  harmless = proposed.filter(one => {
    work.united(key, [one]) == [] and proposed.all(other => {
      work.united(key, [one, other]).all(pair => work.united(key, [other]).has(pair))
    })
  })

  expect work.merge_all(key) == Map.of_pairs(harmless)
}

// Rows whose keys all agree, with an answer about the first two.
fn answered(rows: Str, which: Table) -> Work {
  var work = Work { pasted: sheet_of("x,y,z,paid\n{rows}") }
  work.call_different(Answer { which, one: 0, other: 1 })
  work
}

test "a third spelling can go into one of the two, but the two don't both go into a third" {
  one_way = answered("Jan Li,tea\nJanli,tea\nJAN LI,tea", :first)
  expect one_way.merge_all([0, 1]).keys() == [["JAN LI", "tea"]]

  both_ways =
    answered("Jan Li,tea\nJanli,tea\nJAN LI,tea\nJAN LI,tea\nJan Li,cup\nJan Li,CUP", :first)
  expect both_ways.merge_all([0, 1]).keys() == [["Jan Li", "CUP"]]
}

test "an answer leaves a third spelling alone in its own table, and only there" {
  rows = "Jan Li,tea\nJanli,tea\nJAN LI,tea"
  expect answered(rows, :first).merge_all([0]).is_empty()
  expect answered(rows, :first_two).merge_all([0]).keys() == [["JAN LI"]]
}

test "two keys that one Merge all has respelled aren't united by the next" {
  var work = answered("ADA,tea\nADA,TEA\nAda,cup\nAda,cup\nAda,CUP", :first_two)
  for key in [key_of(:first), key_of(:second)] { work.press(key) }
  expect work.stages().corrected.column(0) == List.filled(5, Text("Ada"))
  expect work.stages().corrected.column(1) == ["tea", "TEA", "cup", "cup", "cup"]
}

test "an answer is heeded if its key has a date, and not for rows that now have other keys" {
  var work = answered("Jan Li,1/13/2026\nJanli,01/13/2026", :first_two)
  expect work.proposed([0]).size == 1 and work.merge_all([0]).is_empty()

  work.fixes = [Fix { row: 0, column: 0, value: "Bo" }, Fix { row: 1, column: 0, value: "BO" }]
  expect work.merge_all([0]).keys() == [["BO"]]
}
