// Makes a change to some cells. If a column's other cells would then mean something else, the
// column is held back as text until she chooses its type.
import unicode
import ./corrections { Fix, with_fixes }
import ./kinds { Doubt, Kind, Typed, turns_round, type_column }
import ./project { Decisions }
import ./sheet { Sheet }

// Each way that she can change what the cells say.
pub type CellChange =
  | fix(List<Fix>)
  | merge(List<Fix>)
  | put_back(row: Size, column: Size)
  | set_trims(Bool)

// `held` has each column that the change held back, with the last kind other than text that it had.
// That's text if it has never been anything else.
pub data Outcome { decisions: Decisions, held: Map<Size, Kind> }

pub fn apply(
  change: CellChange,
  decisions: Decisions,
  pasted: Sheet,
  doubts: [List<Doubt>],
) -> Outcome {
  var next = with_change(decisions, change), held = Map<Size, Kind>()
  before = with_fixes(pasted, decisions.fixes, decisions.trims)
  after = with_fixes(pasted, next.fixes, next.trims)
  for column, chosen in decisions.kinds {
    (old_cells, cells) = (before.column(column), after.column(column))
    if cells == old_cells { continue }

    old_kind = type_column(old_cells, chosen, doubts: doubts[column]).kind
    was_text = old_kind == :text
    last_kind = if was_text {
      earlier_kind(decisions, pasted, column, doubts[column])
    } else {
      old_kind
    }

    next.earlier_kinds[column] = last_kind

    // One cell may be all that shows whether 1,200 is 1.2, or 3/4/2026 is in April. If a change
    // shows the opposite, either could be the slip, however long the column has been text since.
    typed = type_column(cells, chosen, doubts: doubts[column])
    is_reread = turns_round(cells, last_kind, typed.kind)

    // A merge may take away the one cell that kept its column text. She didn't ask to merge any
    // others, such as 1 and 1.0.
    merges_more = change is :merge(_) and was_text and unites_cells(cells, typed)

    if is_reread or merges_more {
      next.hold_back(column)
      held[column] = last_kind
    }
  }

  Outcome { decisions: next, held }
}

fn with_change(decisions: Decisions, change: CellChange) -> Decisions {
  var next = copy decisions
  match change {
    :fix(fixes) | :merge(fixes) => next.fixes.extend(fixes)
    :put_back(row, column) => next.fixes.retain(fix => fix.row != row or fix.column != column)
    :set_trims(is_on) => next.trims = is_on
  }

  next
}

// Work that an older version saved has no earlier kinds, but it began with the pasted cells.
fn earlier_kind(decisions: Decisions, pasted: Sheet, column: Size, doubts: [Doubt]) -> Kind {
  if decisions.earlier_kinds.get(column) is some(kind) { return kind }

  cells: List<Text> = pasted.column(column).map(cell => Text(unicode.trim(cell)))
  type_column(cells, decisions.kinds[column], doubts: doubts).kind
}

fn unites_cells(cells: [Text], typed: Typed) -> Bool {
  Set.of(typed.cells).size < Set.of(cells).size
}
