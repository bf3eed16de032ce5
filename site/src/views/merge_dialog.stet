// Merges any two of a table's keys.
import text_search
import widgets/combobox
import widgets/dialog
import widgets/toasts
import ../rules/plan { Group }
import ../rules/sheet { Row }
import ../rules/table_keys { TableKey, keys_of }
import ../state

const keys_offered = 50

pub view MergeDialog(group: Group, on.close) {
  var picked_to_go: Row? = none
  var picked_to_keep: Row? = none

  live keys = keys_of(state.corrected, state.kinds, group)

  // Another tab may change the sheet, so the picks are looked up afresh.
  live going = @keys.first_where(key => key.cells == @picked_to_go).map(it => copy it)
  live staying = @keys.first_where(key => key.cells == @picked_to_keep).map(it => copy it)
  live is_ready = @going is not none and @staying is not none and @picked_to_go != @picked_to_keep

  fn merge() {
    (some(gone), some(kept)) = (copy @going, copy @staying) else return
    state.merge(group.key, Map.of_pairs([(copy gone.cells, copy kept.cells)]))
    toasts.show("Merged {gone.label()} into {kept.label()}.", kind: :success)
    on.close()
  }

  <dialog.Dialog aria-label="Merge two keys" on.close={on.close()}>
    <form class="stack" on.submit={if @is_ready { merge() }}>
      <h2>"Merge two keys"</h2>
      <KeyPicker label="The key to merge" keys={@keys} picked={edit @picked_to_go}/>
      <KeyPicker label="The key to keep" keys={@keys} picked={edit @picked_to_keep}/>
      <p class="muted" role="status">
        if @going is some(gone) and @staying is some(kept) and @is_ready {
          "{kept.label()} is written to the {gone.rows.size.with_noun("row", "rows")} of {gone.label()}."
        } else {
          "Pick two different keys."
        }
      </p>
      <footer>
        <button type="button" on.click={on.close()}>"Cancel"</button>
        <button class="primary" disabled={not @is_ready}>"Merge"</button>
      </footer>
    </form>
  </dialog.Dialog>
}

view KeyPicker(label: Str, keys: [TableKey], edit picked: Row?) {
  var typed = ""

  live labels = keys.map(key => key.label())
  live folded = @labels.map(it => text_search.fold(it))
  live options = nearest(@labels, @folded, @typed).map(at => copy keys[at])

  <label>
    {label}
    <combobox.Combobox
      placeholder="Type part of it"
      mode={:auto_highlight}
      text={@typed}
      options={@options}
      on.input={
        @typed = value
        @picked = none
      }
      on.pick={
        @typed = value.label()
        @picked = value.cells
      }
    >
      view row(key) {
        <span style.white-space="pre-wrap">{key.label()}</span>
        <small class="muted">" ({key.rows.size.with_noun("row", "rows")})"</small>
      }
    </combobox.Combobox>
  </label>
}

// The places of the labels that have what was typed. The exact and the short come first, so that
// one that's part of many others can still be picked.
fn nearest(labels: [Text], folded: [Text], typed: Str) -> List<Int> {
  wanted = text_search.fold(typed)
  List
    .filled_by(labels.size, at => at)
    .filter(at => folded[at].contains(wanted))
    .sorted_by(at => (labels[at] != typed, labels[at].size))
    .first_items(keys_offered)
    .list()
}
