import json
import /test/staging
import ./corrections { TypedSheet }
import ./doubts { in_sheet }
import ./helpers { sheet_of }

// Each can be read in no way, in one, or in two that disagree.
table Cell    | number: Str | date: Str {
  either      | "1.200"     | "3/4/2026"
  also_either | "1,200"     | "5/6/2026"
  one_way     | "2,5"       | "13/1/2026"
  other_way   | "2.5"       | "1/13/2026"
  spaced      | " 2.5"      | " 1/13/2026"
  plain       | "7"         | "2026-05-06"
  odd         | "tbc"       | ""
}

fn spelling(cell: Cell, are_dates: Bool) -> Text {
  if are_dates { cell.date } else { cell.number }
}

fn changed(decisions: Decisions, change: CellChange, pasted: Sheet) -> Decisions {
  apply(change, decisions, pasted, in_sheet(pasted)).decisions
}

fn corrected(decisions: Decisions, pasted: Sheet) -> TypedSheet {
  staging.corrected(pasted, fixes: decisions.fixes, trims: decisions.trims, chosen: decisions.kinds)
}

// What the first cell says in the corrected sheet, or none if it's left as text.
fn first_value(decisions: Decisions, pasted: Sheet) -> Text? {
  typed = corrected(decisions, pasted)
  if typed.kinds[0] == :text { none } else { typed.sheet.rows[0][0].without_trailing_zeros() }
}

test "making a fix, or putting it back, never gives another cell a different value" {
  set_time_limit(120s)
  chosen = each([none] + Kind.all.map(kind => some(kind)))
  samples = Cell.all.flat_map(cell => [false, true].map(are_dates => spelling(cell, are_dates)))
  for untouched in samples {
    for old_cell in samples {
      pasted = sheet_of("cell\trow\n{untouched}\t1\n{old_cell}\t2")
      first = Decisions { ..Decisions.first(pasted, "main"), kinds: [chosen, none] }
      for value in samples {
        fixed = changed(first, :fix([Fix { row: 1, column: 0, value }]), pasted)
        for (before, after) in [(first, fixed), (fixed, changed(fixed, :put_back(1, 0), pasted))] {
          if first_value(before, pasted) is some(was) and first_value(after, pasted) is some(now) {
            expect (old_cell, value, now) == (old_cell, value, was)
          }
        }
      }
    }
  }
}

test "a fix that leaves no cell in doubt lets its column take the type that now fits" {
  for (cells, value, kind) in [
    ("7\n8", "2,5", Kind.decimal_comma),
    ("2,5\n2,5", "3,5", :decimal_comma),
    ("1,200\n8", "2.5", :decimal),
    ("1,200\nn/a", "8", :integer),
    ("5/5/2026\n6/6/2026", "1/13/2026", :date_month_first),
  ] {
    pasted = sheet_of("cell\tnote\n{cells}\tx")
    fixed =
      changed(Decisions.first(pasted, "main"), :fix([Fix { row: 1, column: 0, value }]), pasted)
    expect corrected(fixed, pasted).kinds[0] == kind
  }
}

type Place = Size where it < 3

type Act =
  | fix(Place, Cell)
  | merge(Place, Cell)
  | put_back(Place)
  | switch_trimming
  | reload
  | choose(Kind)

fn after(act: Act, decisions: Decisions, pasted: Sheet, are_dates: Bool) -> Decisions {
  change: CellChange = match act {
    :fix(row, cell) => :fix([Fix { row, column: 0, value: spelling(cell, are_dates) }])
    :merge(row, cell) => :merge([Fix { row, column: 0, value: spelling(cell, are_dates) }])
    :put_back(row) => :put_back(row, 0)
    :switch_trimming => :set_trims(not decisions.trims)
    :reload =>
      return json.try_decode<Decisions>(json.encode(decisions)) else panic("it was just saved")
    :choose(kind) => return Decisions { ..decisions, kinds: [kind, none] }
  }

  changed(decisions, change, pasted)
}

test "no run of corrections takes another cell from one number or date to another" (
  cells: [Cell; 3],
  acts: List<Act>,
) {
  are_dates = each(false, true)
  pasted = sheet_of("cell\tnote{cells.map(cell => "\n{spelling(cell, are_dates)}\tx").join("")}")
  var decisions = Decisions.first(pasted, "main")

  // The number or date that each cell has had since she last corrected it or chose a type.
  var meant = Map<Size, Text>()
  for act in [Act.reload] + acts {
    decisions = after(act, decisions, pasted, are_dates)
    match act {
      :fix(row, _) | :merge(row, _) | :put_back(row) => _ = meant.swap_remove(row)
      :choose(_) => meant.clear()
      :switch_trimming | :reload => {}
    }

    typed = corrected(decisions, pasted)
    if typed.kinds[0] == :text { continue }
    for row, cell in typed.sheet.column(0) {
      value = cell.without_trailing_zeros()
      expect meant.get_or_insert(row, value) == value
    }
  }
}

test "a fix that's made by way of text ends just as it does when it's made at once" {
  set_time_limit(120s)
  (are_dates, untouched) = (each(false, true), each(Cell.all))
  for old_cell in Cell.all {
    rows = [untouched, old_cell].map(cell => "\n{spelling(cell, are_dates)}\tx")
    pasted = sheet_of("cell\tnote{rows.join("")}")
    first = Decisions.first(pasted, "main")
    for cell in Cell.all {
      at_once = after(:fix(1, cell), first, pasted, are_dates)
      var slowly = copy first
      for act in [Act.fix(1, :odd), :switch_trimming, :reload, :switch_trimming] {
        slowly = after(act, slowly, pasted, false)
      }

      slowly = after(:fix(1, cell), slowly, pasted, are_dates)
      expect corrected(slowly, pasted) == corrected(at_once, pasted)
    }
  }
}

test "a change says which columns it held back, and what each was last read as" {
  pasted = sheet_of("code\tprice\n1\t1.200\n1.0\t2,5\n2 0\t7")
  first = Decisions.first(pasted, "main")
  fixes = [Fix { row: 2, column: 0, value: "20" }, Fix { row: 1, column: 1, value: "2.5" }]
  held = apply(:merge(fixes), first, pasted, in_sheet(pasted)).held
  expect held.into_list() == [(0, :text), (1, :decimal_comma)]

  // Only a merge is kept from making one value of 1 and 1.0.
  expect apply(:fix(fixes), first, pasted, in_sheet(pasted)).held.keys() == [1]
}
