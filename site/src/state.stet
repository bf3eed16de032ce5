// The project that's open, all that follows from it, and every way to change it.
import storage
import extra/undo
import widgets/toasts
import ./rules/corrections { Fix, TypedSheet }
import ./rules/differences { Difference }
import ./rules/discovery
import ./rules/doubts
import ./rules/dump { Dump }
import ./rules/exceptions
import ./rules/holding_back { CellChange }
import ./rules/kinds { Kind }
import ./rules/look_alikes { LookAlikes }
import ./rules/merge_all
import ./rules/merging { Merges }
import ./rules/names
import ./rules/plan { Group, Plan }
import ./rules/project { Decisions, Project, Source, Step }
import ./rules/reading { Reading }
import ./rules/schema { Schema, Table }
import ./rules/sheet { Sheet }
import ./rules/stages { Stages }
import ./samples/samples { first_main_name }

const project_key = "project"
const blank_name_notice = "A name needs a letter or a digit."

var history = undo.History<Decisions>.new(max_steps: 200)

live saved = storage.slot(
  project_key,
  Project.empty(),
  shows_notice: false,
  on.outside_change: @history.clear(),
)

pub live has_save_failed = @saved.has_failed
pub live can_undo = @history.can_undo()
pub live can_redo = @history.can_redo()

pub live source = @saved.value.source

pub live pasted = reading.read(@source.text, has_headers: @source.has_headers) catch _ {
  Reading { sheet: Sheet.empty() }
}

pub live has_sheet = not @pasted.sheet.rows.is_empty()

live first_decisions = Decisions.first(@pasted.sheet, first_main_name(@source.text))

live decisions = if @saved.value.decisions.suit(@pasted.sheet) {
  @saved.value.decisions
} else {
  @first_decisions
}

pub live has_work = @has_sheet and @decisions.has_work(@first_decisions)

// Each decision has a name of its own, so that a change to one doesn't redo the others' work.
pub live step = if @has_sheet { @decisions.step } else { Step.paste }
pub live plan = @decisions.plan
pub live kept_columns = @plan.columns()
pub live fixes = @decisions.fixes
pub live trims = @decisions.trims
pub live chosen_kinds = @decisions.kinds
live main_name = @decisions.main_name
live headers = @decisions.headers
pub live called_different = @decisions.differences

pub live column_doubts = doubts.in_sheet(@pasted.sheet)

// `written` has the fixes, and `corrected` also has each column spelled as its kind is. Both still
// have the columns that are left out, so show or hand over only `kept_columns`.
pub live written = corrections.with_fixes(@pasted.sheet, @fixes, @trims)
live typed = corrections.with_kinds(@written, @chosen_kinds, @column_doubts)
pub live corrected = @typed.sheet
pub live kinds = @typed.kinds

pub live stages = Stages {
  pasted: @pasted.sheet,
  written: @written,
  corrected: @corrected,
  kinds: @kinds,
}

pub live changes =
  corrections.changes(@pasted.sheet, @fixes).filter(change => @kept_columns.has(change.column))

pub live design = Schema.of(@plan, @main_name, @headers, @kinds)
pub live column_names = @design.column_names

pub live suggestions = discovery.suggest(@corrected, @kept_columns, @column_names, @kinds)
pub live unsettled = exceptions.find_all(@stages, @plan)

// Each table's look-alikes, in the same order as the exceptions.
pub live alike = @plan.groups.reversed().map(group => look_alikes_in(group))

// An accepted table's have been found already, which can take seconds in a large sheet.
pub fn count_look_alikes(group: Group) -> Int {
  if @alike.first_where(it => it.group == group) is some(found) { return found.pairs.size }
  look_alikes_in(group).pairs.size
}

fn look_alikes_in(group: Group) -> LookAlikes {
  look_alikes.find(@corrected, @kinds, group, answers_in(group))
}

fn answers_in(group: Group) -> List<Difference> {
  differences.in_table(@called_different, group.key, @stages, @trims)
}

// The merges that "Merge all" makes in a table.
pub fn sure_merges(found: LookAlikes) -> Merges {
  key = found.group.key
  elsewhere = differences.rows_elsewhere(@called_different, key, @stages, @fixes, @trims)
  merge_all.sure_merges(found.keys, key, @kinds, answers_in(found.group), elsewhere)
}

// It's none while any row contradicts the plan. All the SQL comes from this.
pub live finished = applied(@typed, @plan, @main_name, @headers)

fn applied(sheet: TypedSheet, chosen: Plan, name: Str, titles: [Text]) -> Dump? {
  Dump.of(sheet, chosen, name, titles) catch _ { return none }
}

pub fn open(new_source: Source, sheet: Sheet) {
  name = first_main_name(new_source.text)
  erase()
  @saved.set(Project { source: new_source, decisions: Decisions.first(sheet, name) })
}

pub fn forget() {
  erase()
  @saved.set(Project.empty())
}

// Saving over a project isn't enough. That save may fail, and the slot keeps copies of what it
// couldn't wholly read.
fn erase() {
  @history.clear()
  for suffix in ["", ".unread", ".replaced"] {
    _ = Storage.set(:local, "{project_key}{suffix}", none)
  }

  @saved.read_again()
}

pub fn go_to(next: Step) { save(Decisions { ..@decisions, step: next }) }

// Makes a change that Undo can take back.
fn decide(take next: Decisions) {
  if next == @decisions { return }
  @history.record(@decisions)
  save(next)
}

pub fn choose_kind(column: Size, kind: Kind) {
  var next = @decisions
  next.kinds[column] = kind
  decide(next)
}

pub fn rename_column(column: Size, entered: Str) {
  name = names.column_name(entered)
  if names.snake_case(entered).is_empty() {
    toasts.show(blank_name_notice, kind: :error)
  } else if @column_names.find(name) is some(other) and other != column {
    toasts.show("Another column is already called {name}.", kind: :error)
  } else {
    var next = @decisions
    next.headers[column] = name
    decide(next)
  }
}

pub fn rename_table(table: Table, entered: Str) {
  name = names.table_name(entered)
  if names.snake_case(entered).is_empty() {
    toasts.show(blank_name_notice, kind: :error)
  } else if @design.tables.any(other => other.name == name and other.key != table.key) {
    toasts.show("Another table is already called {name}.", kind: :error)
  } else if table.is_main() {
    decide(Decisions { ..@decisions, main_name: name })
  } else {
    replan(@plan.with_name(table.key, name))
  }
}

// A plan's methods give none for a change that can't be made. Returns whether this one was.
pub fn replan(next: Plan?) -> ignorable Bool {
  if next is some(plan) {
    decide(@decisions.with_plan(plan))
  } else {
    toasts.show("That would separate the columns of a table's key.", kind: :error)
  }

  next is not none
}

pub fn leave_out(column: Size) {
  next = @plan.without_column(column) else return
  removed = @design.tables.filter(table => table.key.has(column)).map(table => copy table.name)
  replan(next)
  for name in removed {
    toasts.show("Removed the table {name}, whose key had {@column_names[column]}.", kind: :warning)
  }
}

pub fn fix(take new_fixes: List<Fix>) { change_cells(:fix(new_fixes)) }

// Gives a cell back what was pasted.
pub fn restore(row: Size, column: Size) { change_cells(:put_back(row, column)) }

// `key` has the columns of the table whose keys these are.
pub fn merge(key: [Size], merges: Merges) {
  change_cells(:merge(merging.merge(@stages, key, merges)))
}

pub fn set_trims(is_on: Bool) { change_cells(:set_trims(is_on)) }

// One odd value can turn a whole column to text, which she needs to know. It's no news that a
// column is held back if it has never been anything but text, or that trimming has changed a kind.
fn change_cells(change: CellChange) {
  kinds_before = copy @kinds
  outcome = holding_back.apply(change, @decisions, @pasted.sheet, @column_doubts)
  decide(outcome.decisions)
  for column, kind in @kinds {
    name = @column_names[column]
    if outcome.held.get(column) is some(last_kind) and last_kind != :text {
      toasts.show(
        "{name} now reads another way, so it's text until you choose its type.",
        kind: :warning,
      )
    } else if kind != kinds_before[column] and change is not :set_trims(_) {
      toasts.show("{name} is now read as {kind.noun}.", kind: :warning)
    }
  }
}

pub fn call_different(take difference: Difference) {
  decide(Decisions { ..@decisions, differences: @called_different + [difference] })
}

pub fn ask_again(difference: Difference) {
  decide(Decisions { ..@decisions, differences: @called_different.filter(it => it != difference) })
}

pub fn undo_last() {
  var earlier = @decisions
  if @history.undo(edit earlier) { save(earlier) }
}

pub fn redo_last() {
  var later = @decisions
  if @history.redo(edit later) { save(later) }
}

fn save(take next: Decisions) { @saved.set(Project { source: @source, decisions: next }) }
