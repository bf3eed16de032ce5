// What's kept between visits: the text that was pasted, and what has been decided about it.
// Everything else that the page shows is worked out from these.
import json { Json }
import ./corrections { Fix }
import ./differences { Difference }
import ./kinds { Kind }
import ./names
import ./plan { Plan }
import ./sheet { Sheet }

pub table Step | label: Str {
  paste        | "Paste"
  columns      | "Columns"
  tables       | "Tables"
  exceptions   | "Exceptions"
  sql          | "SQL"
}

pub Step is Json

pub data Source is Json { title: Text, text: Text, has_headers: Bool }

// `step` is here so that Undo returns to where a decision was made. `kinds` has what each column is
// set to, by her choice or by `hold_back`, or none if it's inferred. For each column whose cells
// have changed, `earlier_kinds` has the last kind other than text that it had before that. It's
// text if the column has never been anything else.
pub data Decisions is Json {
  step: Step,
  headers: List<Text>,
  kinds: List<Kind?>,
  trims: Bool,
  fixes: List<Fix>,
  plan: Plan,
  main_name: Text,
  differences: List<Difference> = [],
  earlier_kinds: Map<Size, Kind> = Map(),
}

pub data Project is Json { source: Source, decisions: Decisions }

pub fn Decisions.first(sheet: Sheet, main_name: Str) -> Decisions {
  Decisions {
    step: if sheet.rows.is_empty() { :paste } else { :columns },
    headers: sheet.headers,
    kinds: List.filled(sheet.width(), none),
    trims: true,
    fixes: [],
    plan: Plan(sheet.width()),
    main_name,
  }
}

pub fn Project.empty() -> Project {
  Project {
    source: Source { title: "", text: "", has_headers: true },
    decisions: Decisions.first(Sheet.empty(), ""),
  }
}

// Saved decisions may have been changed by hand, or made by a version that read the text otherwise.
pub fn Decisions.suit(self, sheet: Sheet) -> Bool {
  claim result
    == (@headers.size == sheet.headers.size
      and @kinds.size == sheet.headers.size
      and @plan.width == sheet.headers.size
      and (every difference in @differences { difference.suits(sheet.headers.size) })
      and every fix in @fixes {
        fix.row < sheet.rows.size and fix.column < sheet.rows[fix.row].size
      })

  [@headers.size, @kinds.size, @plan.width].all(width => width == sheet.width())
    and @differences.all(difference => difference.suits(sheet.width()))
    and @fixes.all(fix => fix.row < sheet.rows.size and fix.column < sheet.width())
}

// Keeps a column as text until she chooses its type. From then on that's just what a choice of text
// does, so the two are saved alike, and only the change that made the hold reports it.
pub fn Decisions.hold_back(edit self, column: Size) { @kinds[column] = Kind.text }

// A new table gives way if its name is taken, so that the others keep theirs.
pub fn Decisions.with_plan(self, next: Plan) -> Decisions {
  var taken =
    [names.table_name(@main_name)] + @plan.groups.map(group => names.table_name(group.name))
  var plan = copy next
  for group in next.groups {
    if @plan.find(group.key) is not none { continue }
    name = names.unused_table_name(group.name, taken)
    plan = plan.with_name(group.key, name) else panic("a name doesn't change what a plan allows")
    taken.push(names.table_name(name))
  }

  Decisions { ..self, plan }
}

// Whether starting over would lose anything.
pub fn Decisions.has_work(self, first: Decisions) -> Bool {
  self != Decisions { ..first, step: @step, earlier_kinds: @earlier_kinds }
}
