// What the cards of exceptions and of look-alikes are both made of.
import ../rules/sheet { Row }
import ./cells { tint }

pub const versions_shown = 4
const row_numbers_shown = 6

pub view Card(color: Size, is_current: Bool, children: view(), on.select) {
  // allow(a11y): A keyboard selects a card by reaching any of its buttons.
  <li
    class="card tint-{tint(color)}"
    aria-current={is_current}
    on.click={on.select()}
    on.focusin={on.select()}
  >
    children()
  </li>
}

// What some rows say, with its buttons. `details` has each version of their other values.
pub view VersionLine(says: Str, rows: [Size], details: [Row] = [], children: view()) {
  <div class="version">
    <div class="says">
      <b>{says}</b>
      for at, values in details.first_items(versions_shown) key at {
        <small>{spoken(values)}</small>
      }
      if details.size > versions_shown {
        <small>"and {(details.size - versions_shown).with_commas()} more"</small>
      }
      <small class="muted">{row_numbers(rows)}</small>
    </div>
    children()
  </div>
}

pub fn spoken(values: [Text]) -> Text {
  values.map(value => if value.is_empty() { Text("(empty)") } else { copy value }).join(" · ")
}

pub fn row_numbers(rows: [Size]) -> Text {
  numbers = rows.sorted().first_items(row_numbers_shown).map(row => "{row + 1}").join(", ")
  if rows.size == 1 { return "row {numbers}" }
  if rows.size <= row_numbers_shown { return "rows {numbers}" }
  "rows {numbers} and {(rows.size - row_numbers_shown).with_commas()} more"
}
