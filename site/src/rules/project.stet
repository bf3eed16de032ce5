// What's kept between visits: the text that was pasted, and what has been decided about it.
// Everything else that the page shows is worked out from these.
import json { Json }
import unicode
import ./corrections { Fix }
import ./differences { Difference }
import ./kinds { Doubt, Kind, turns_round, type_column }
import ./names
import ./plan { Plan }
import ./sheet { Sheet }

pub table Step | label: Str {
  paste        | "Paste"
  columns      | "Columns"
  tables       | "Tables"
  exceptions   | "Exceptions"
  sql          | "SQL"
}

pub Step is Json

pub data Source is Json { title: Text, text: Text, has_headers: Bool }

// `step` is here so that Undo returns to where a decision was made. For each column whose cells
// have changed, `earlier_kinds` has the last kind other than text that it had before that. It's
// text if the column has never been anything else.
pub data Decisions is Json {
  step: Step,
  headers: List<Text>,
  kinds: List<Kind?>,
  trims: Bool,
  fixes: List<Fix>,
  plan: Plan,
  main_name: Text,
  differences: List<Difference> = [],
  earlier_kinds: Map<Size, Kind> = Map(),
}

pub data Project is Json { source: Source, decisions: Decisions }

pub fn Decisions.first(sheet: Sheet, main_name: Str) -> Decisions {
  Decisions {
    step: if sheet.rows.is_empty() { :paste } else { :columns },
    headers: sheet.headers,
    kinds: List.filled(sheet.width(), none),
    trims: true,
    fixes: [],
    plan: Plan(sheet.width()),
    main_name,
  }
}

pub fn Project.empty() -> Project {
  Project {
    source: Source { title: "", text: "", has_headers: true },
    decisions: Decisions.first(Sheet.empty(), ""),
  }
}

// Saved decisions may have been changed by hand, or made by a version that read the text otherwise.
pub fn Decisions.suit(self, sheet: Sheet) -> Bool {
  claim result
    == (@headers.size == sheet.headers.size
      and @kinds.size == sheet.headers.size
      and @plan.width == sheet.headers.size
      and (every difference in @differences { difference.suits(sheet.headers.size) })
      and every fix in @fixes {
        fix.row < sheet.rows.size and fix.column < sheet.rows[fix.row].size
      })

  [@headers.size, @kinds.size, @plan.width].all(width => width == sheet.width())
    and @differences.all(difference => difference.suits(sheet.width()))
    and @fixes.all(fix => fix.row < sheet.rows.size and fix.column < sheet.width())
}

pub fn Decisions.with_fixes(
  self,
  pasted: Sheet,
  doubts: [List<Doubt>],
  take fixes: List<Fix>,
) -> Decisions {
  @with_cells(pasted, doubts, fixes, @trims)
}

pub fn Decisions.with_trims(self, pasted: Sheet, doubts: [List<Doubt>], trims: Bool) -> Decisions {
  @with_cells(pasted, doubts, @fixes, trims)
}

// One cell may be all that shows whether 1,200 is 1.2, or 3/4/2026 is in April. If a change to it
// shows the opposite, either could be the slip, so the column is text until she chooses. That's so
// however long the column has been text in between.
fn Decisions.with_cells(
  self,
  pasted: Sheet,
  doubts: [List<Doubt>],
  take fixes: List<Fix>,
  trims: Bool,
) -> Decisions {
  before = corrections.with_fixes(pasted, @fixes, @trims)
  after = corrections.with_fixes(pasted, fixes, trims)
  var next = Decisions { ..self, fixes, trims }
  for column, chosen in @kinds {
    (old_cells, cells) = (before.column(column), after.column(column))
    if cells == old_cells { continue }

    var was = type_column(old_cells, chosen, doubts: doubts[column]).kind
    if was == :text { was = @earlier_kind(pasted, column, doubts[column]) }
    next.earlier_kinds[column] = was

    now = type_column(cells, chosen, doubts: doubts[column]).kind
    if turns_round(cells, was, now) { next.kinds[column] = Kind.text }
  }

  next
}

// Work that an older version saved has no earlier kinds, but it began with the pasted cells.
fn Decisions.earlier_kind(self, pasted: Sheet, column: Size, doubts: [Doubt]) -> Kind {
  if @earlier_kinds.get(column) is some(kind) { return kind }

  cells: List<Text> = pasted.column(column).map(cell => Text(unicode.trim(cell)))
  type_column(cells, @kinds[column], doubts: doubts).kind
}

// A merge may take away the one cell that kept its column text. If another kind would make one
// value of two cells, such as 1 and 1.0, the column stays text, since she didn't ask to merge
// those.
pub fn Decisions.with_merge(
  self,
  pasted: Sheet,
  doubts: [List<Doubt>],
  kinds_before: [Kind],
  merge: [Fix],
) -> Decisions {
  var next = @with_fixes(pasted, doubts, @fixes + merge)
  written = corrections.with_fixes(pasted, next.fixes, @trims)
  for column in Set.of(merge.map(fix => fix.column)) {
    if kinds_before[column] != :text { continue }
    cells = written.column(column)
    typed = type_column(cells, next.kinds[column], doubts: doubts[column])
    if Set.of(typed.cells).size < Set.of(cells).size { next.kinds[column] = Kind.text }
  }

  next
}

// A new table gives way if its name is taken, so that the others keep theirs.
pub fn Decisions.with_plan(self, next: Plan) -> Decisions {
  var taken =
    [names.table_name(@main_name)] + @plan.groups.map(group => names.table_name(group.name))
  var plan = copy next
  for group in next.groups {
    if @plan.find(group.key) is not none { continue }
    name = names.unused_table_name(group.name, taken)
    plan = plan.with_name(group.key, name) else panic("a name doesn't change what a plan allows")
    taken.push(names.table_name(name))
  }

  Decisions { ..self, plan }
}

// Whether starting over would lose anything.
pub fn Decisions.has_work(self, first: Decisions) -> Bool {
  self != Decisions { ..first, step: @step, earlier_kinds: @earlier_kinds }
}
