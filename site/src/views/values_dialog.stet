// Asks for new values for some cells.
import widgets/dialog
import ../rules/sheet { Row }

// With `is_new_key`, the values have to be filled in, and can't be left as they were.
pub view ValuesDialog(
  title: Str,
  labels: [Text],
  initial: Row,
  detail: Str = "",
  is_new_key: Bool = false,
  on.save: Row,
  on.close,
) {
  var values = initial
  var problem: Text? = none

  fn save() {
    @problem = objection(@values, initial, is_new_key)
    if @problem is not none { return }
    on.save(@values)
    on.close()
  }

  <dialog.Dialog aria-label={title} on.close={on.close()}>
    <form class="stack" on.submit={save()}>
      <h2>{title}</h2>
      if not detail.is_empty() { <p class="muted">{detail}</p> }
      <div class="columns" style.--column-width="10rem" style.--gap="0.75rem">
        for at, label in labels key at {
          <label>
            <span class="identifier">{label}</span>
            // An input would drop a cell's line breaks.
            if initial[at].has('\n') {
              <textarea value={edit @values[at]}></textarea>
            } else {
              <input value={edit @values[at]}/>
            }
          </label>
        }
      </div>
      if @problem is some(message) { <p class="alert danger" role="alert">{message}</p> }
      <footer>
        <button type="button" on.click={on.close()}>"Cancel"</button>
        <button class="primary">"Save"</button>
      </footer>
    </form>
  </dialog.Dialog>
}

fn objection(values: Row, initial: Row, is_new_key: Bool) -> Text? {
  if values.any(value => value.has(0)) { return "A database can't store the NUL character." }
  if not is_new_key { return none }
  if values.any(value => value.is_blank()) { return "A key can't be blank." }
  if values.map(value => Text(value.trim())) == initial { return "That's the key it has now." }
  none
}
