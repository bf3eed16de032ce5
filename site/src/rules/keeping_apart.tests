// "Merge all" among tables whose keys share columns.
import ./corrections { Fix, with_fixes }
import ./differences { Difference, apart_in }
import ./exceptions { Stages }
import ./helpers { staged }
import ./merging { Merges, merge, sure_merges }
import ./plan { Group }
import ./sheet { Row, Sheet, pick }
import ./table_keys { keys_of }

// The first three match, and the last matches none.
table Spelling | text: Str {
  spaced       | "Jan Li"
  joined       | "Janli"
  capitals     | "JAN LI"
  other        | "Ada"
}

type Table = first | second | first_two | outer_two | all_three

table key_of(which: Table) -> List<Size> {
  :first     => [0]
  :second    => [1]
  :first_two => [0, 1]
  :outer_two => [0, 2]
  :all_three => [0, 1, 2]
}

// Keys agree if they share a row's `is_paid`.
data Drawn { cells: [Spelling; 3], is_paid: Bool }
type Place = Size where it < 8

// Two rows whose keys she has called different.
data Answer { which: Table, one: Place, other: Place }

type Work { pasted: Sheet, fixes: List<Fix> = [], answers: List<Difference> = [] }

fn Work.of(drawn: [Drawn]) -> Work {
  rows: List<Row> = drawn.map(row => row.cells.map(cell => Text(cell.text)) + ["{row.is_paid}"])
  Work { pasted: Sheet.of(["x", "y", "z", "paid"], rows) else panic("each row has four cells") }
}

fn Work.stages(self) -> Stages { staged(@pasted, fixes: @fixes) }

// Returns false if the two rows have one key, so that she can't have been asked.
fn Work.call_different(edit self, answer: Answer) -> ignorable Bool {
  (rows, columns) = (copy @stages().written.rows, key_of(answer.which))
  (one, other) = (pick(rows[answer.one], columns), pick(rows[answer.other], columns))
  if one == other { return false }
  @answers.push(Difference { columns, one, other })
  true
}

// The merges that a table would make if it were the only one.
fn Work.proposed(self, key: List<Size>) -> Merges {
  stages = @stages()
  keys = keys_of(stages.corrected, stages.kinds, Group { name: "t", key, members: [3] })
  sure_merges(keys, key, stages.kinds, apart_in(@answers, key, stages, true))
}

fn Work.merge_all(self, key: List<Size>) -> Merges { @proposed(key) }

type Act = call_different(Answer) | merge_all(Table)

test "no run of Merge alls, in any tables, unites two keys that she has called different" (
  drawn: [Drawn; 8],
  acts: List<Act>,
) {
  var work = Work.of(drawn), answered = List<Answer>()
  for act in acts {
    match act {
      :call_different(answer) => if work.call_different(answer) { answered.push(answer) }
      :merge_all(which) => {
        key = key_of(which)
        work.fixes.append(merge(work.stages(), key, work.merge_all(key)))
      }
    }

    rows = copy work.stages().corrected.rows
    for answer in answered {
      key = key_of(answer.which)
      expect pick(rows[answer.one], key) != pick(rows[answer.other], key)
    }
  }
}

// The pairs of rows, one from each side of an answer, that have one key after some merges.
fn Work.united(self, key: [Size], merges: List<(Row, Row)>) -> List<(Int, Int, Int)> {
  before = @pasted.rows
  after = copy with_fixes(@pasted, merge(@stages(), key, Map.of_pairs(merges)), true).rows
  var pairs = List<(Int, Int, Int)>()
  for at, answer in @answers {
    for one in 0..before.size {
      for other in 0..before.size {
        if pick(before[one], answer.columns) == answer.one
            and pick(before[other], answer.columns) == answer.other
            and pick(after[one], answer.columns) == pick(after[other], answer.columns) {
          pairs.push((at, one, other))
        }
      }
    }
  }

  pairs
}

test "Merge all skips just the merges that would unite two such keys, alone or with another" (
  drawn: [Drawn; 8],
  answers: [Answer; 2],
  which: Table,
) {
  var work = Work.of(drawn)
  for answer in answers { work.call_different(answer) }

  key = key_of(which)
  proposed = work.proposed(key).map((gone, kept) => (copy gone, copy kept))
  harmless = proposed.filter(one => {
    work.united(key, [one]) == [] and proposed.all(other => {
      work.united(key, [one, other]).all(pair => work.united(key, [other]).has(pair))
    })
  })

  expect work.merge_all(key) == Map.of_pairs(harmless)
}
