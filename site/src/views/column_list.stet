// Columns, in a sentence or in a field that picks them.
import widgets/combobox
import ../state

// Draws "a, b and c", in the tint of whatever it's inside.
pub view ColumnList(columns: [Size]) {
  for at, column in columns key at {
    if at > 0 {
      if at == columns.size - 1 { " and " } else { ", " }
    }
    <code class="column">{state.column_names.get(column) else ""}</code>
  }
}

pub view ColumnPicker(label: Str, chosen: [Size], offered: [Size], on.change: List<Size>) {
  var typed = ""

  <combobox.MultiSelect
    aria-label={label}
    placeholder={if chosen.is_empty() { "Add a column" } else { "Add" }}
    no_options="There are no other columns to add."
    chosen={options(chosen)}
    options={options(offered).filter(option => option.label.contains(@typed.lower_ascii()))}
    on.search={@typed = value}
    on.change={on.change(value.filter_map(option => Size.of(try option.value.to_int())))}
  />
}

fn options(columns: [Size]) -> List<combobox.Option> {
  columns.map(column => combobox.Option {
    value: "{column}",
    label: state.column_names.get(column) else "",
  })
}
