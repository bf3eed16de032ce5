// The fourth step, where the rows that contradict the split are settled, and look-alikes merged.
import icons { Icon }
import ../rules/card_ids { CardId, exception_id, look_alike_id }
import ../rules/exceptions
import ../rules/table_keys { key_label }
import ../state
import ./exception_card { ExceptionCard }
import ./look_alike_list { LookAlikeLists }
import ./sheet_grid { ExceptionGrid, LookAlikeGrid, SheetGrid }
import ./workbench { NextButton, Workbench }

const cards_shown = 25

pub view ExceptionsStep() {
  var chosen: CardId? = none

  live open = state.unsettled
  live ids = @open.map(exception => exception_id(exception))
    + state.alike.flat_map(found => found.pairs.map(pair => look_alike_id(found, pair)))
  live current_id = if @chosen is some(id) and @ids.has(id) { @chosen } else { @ids.first() }
  live clear_count = @open.count(exception => exception.has_majority())

  <Workbench
    title="Settle the exceptions"
    lead="A table has room for one version of each thing. The split waits until no row says otherwise."
  >
    if @open.is_empty() {
      <p class="alert success" role="status">
        <Icon name={icons.circle_check}/>
        "No row contradicts the split."
      </p>
    } else if @clear_count > 1 {
      <div class="row">
        <button on.click={follow_majority()}>
          <Icon name={icons.check_check}/>
          "Go with the majority"
        </button>
        <small class="muted">
          "Settles {@clear_count.with_commas()}. Empty cells have no vote."
        </small>
      </div>
    }
    <ul class="exceptions stack" tabindex="-1" hidden={@open.is_empty()}>
      for exception in @open.first_items(cards_shown) key exception_id(exception) {
        <ExceptionCard
          exception={exception}
          is_current={@current_id == exception_id(exception)}
          on.select={@chosen = exception_id(exception)}
        />
      }
    </ul>
    if @open.size > cards_shown {
      <p class="muted">
        "There are {(@open.size - cards_shown).with_commas()} more. So many may mean that a table has a column that isn't its own."
      </p>
    }
    <LookAlikeLists current_id={@current_id} on.select={@chosen = value}/>
    <Differences/>
    <Corrections/>
    view preview() {
      if @current_id is some(id) { <RowsOfCard key={id} id={id}/> }
      <SheetGrid/>
    }
    view next() {
      if not @open.is_empty() {
        <small class="left" role="status">"{@open.size.with_commas()} left to settle"</small>
      }
      <NextButton step={:sql} label="Apply the split" disabled={not @open.is_empty()}/>
    }
  </Workbench>
}

view RowsOfCard(id: CardId) {
  match id {
    :exception(_, _) => {
      exception = state.unsettled.first_where(it => exception_id(it) == id) else return
      <ExceptionGrid exception={exception}/>
    }
    :look_alike(color, _) => {
      found = state.alike.first_where(it => it.group.color == color) else return
      pair = found.pairs.first_where(it => look_alike_id(found, it) == id) else return
      <LookAlikeGrid found={found} pair={pair}/>
    }
  }
}

fn follow_majority() {
  state.fix(exceptions.follow_majority(state.stages, state.plan))
}

// Undo's history ends with a reload, so each of these answers can be taken back by itself.
view Differences() {
  live listed = state.called_different.filter(it => state.plan.find(it.columns) is not none)

  if @listed.is_empty() { return }

  <h2>"{@listed.size.with_noun("pair", "pairs")} called different"</h2>
  <ul class="differences card">
    for at, difference in @listed key at {
      pair = "{key_label(difference.one)} and {key_label(difference.other)}"
      <li>
        <div>
          <small class="muted">
            {state.design.table_of(state.plan.find(difference.columns)).name}
          </small>
          <p>{pair}</p>
        </div>
        <button
          class="ghost small"
          aria-label="Ask again about {pair}"
          on.click={state.ask_again(difference)}
        >
          "Ask again"
        </button>
      </li>
    }
  </ul>
}

// Every cell that no longer has what was pasted, each of which can be put back.
view Corrections() {
  if state.changes.is_empty() { return }

  <h2>"{state.changes.size.with_noun("cell", "cells")} corrected"</h2>
  <ul class="corrections card">
    for change in state.changes key (change.row, change.column) row_height 56 {
      place = "row {change.row + 1}, {state.column_names.get(change.column) else ""}"
      <li>
        <div>
          <small class="muted">{place}</small>
          <p><del>{or_empty(change.before)}</del> " → " <ins>{or_empty(change.after)}</ins></p>
        </div>
        <button
          class="ghost small"
          aria-label="Put back {place}"
          on.click={state.restore(change.row, change.column)}
        >
          "Put back"
        </button>
      </li>
    }
  </ul>
}

fn or_empty(cell: Str) -> Str {
  if cell.is_empty() { "(empty)" } else { cell }
}
