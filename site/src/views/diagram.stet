// The tables as boxes, with a line for each link.
import extra/zoomable { Zoomable }
import ../rules/exceptions
import ../rules/layout { Place, line_middle, line_of, link_path }
import ../rules/schema { Schema, Table }
import ../state
import ./cells { tint }

// A picture of few tables is padded to this size, so that they aren't blown up to fill the frame.
const min_width = 760
const min_height = 270
const margin = 40

pub view Diagram() {
  design = state.design
  picture = layout.arrange(design)
  width = max(picture.width + 2 * margin, min_width)
  height = max(picture.height + margin, min_height)

  <div class="diagram">
    <Zoomable label="The tables and their links" fills={true}>
      <svg
        viewBox="{(picture.width - width) / 2} {(picture.height - height) / 2} {width} {height}"
        role="img"
        aria-label={describe(design)}
      >
        for from in picture.places key from.table {
          for link in design.tables[from.table].links {
            <path
              class="link tint-{tint(design.tables[link].color)}"
              d={link_path(design, from, picture.places[link])}
            />
          }
        }
        for place in picture.places key design.tables[place.table].color {
          <TableBox design={design} table={design.tables[place.table]} place={place}/>
        }
      </svg>
    </Zoomable>
  </div>
}

fn describe(design: Schema) -> Text {
  links = design.tables.flat_map(table => {
    table.links.map(link => "{table.name} links to {design.tables[link].name}")
  })

  if links.is_empty() { "One table, {design.main().name}" } else { links.join(", ") }
}

view TableBox(design: Schema, table: Table, place: Place) {
  live table_key = table.key
  live row_count = if @table_key.is_empty() {
    state.corrected.rows.size
  } else {
    exceptions.count_keys(state.corrected, @table_key)
  }

  <g class="table tint-{tint(table.color)}" transform="translate({place.x} {place.y})">
    <rect class="body" width={place.width} height={place.height} rx="7"/>
    <path
      class="top"
      d="M1 {layout.title_height}V7q0-6 6-6H{place.width - 7}q6 0 6 6V{layout.title_height}Z"
    />
    <text class="title" x="10" y="20">{shortened(table.name)}</text>
    <text class="count" x={place.width - 10} y="20">{@row_count.with_noun("row", "rows")}</text>
    if table.is_main() {
      <Line
        line={0}
        name={design.id_name}
        kind="integer"
        is_key={true}
        color={0}
        width={place.width}
      />
    }
    for column in table.columns {
      <Line
        line={line_of(table, column)}
        name={design.column_names[column]}
        kind={design.kinds[column].short}
        is_key={table.key.has(column)}
        color={design.home(column).color}
        width={place.width}
      />
    }
  </g>
}

view Line(line: Int, name: Str, kind: Str, is_key: Bool, color: Size, width: Int) {
  <g class="line tint-{tint(color)}" transform="translate(0 {line_middle(line)})">
    if is_key {
      <path class="key" d="M13.5 0a2.5 2.5 0 1 1-5 0a2.5 2.5 0 1 1 5 0H20v3M17 0v2.5"/>
    }
    <text class="name" class.is-key={is_key} x="26" y="4">{shortened(name)}</text>
    <text class="kind" x={width - 10} y="4">{kind}</text>
  </g>
}

fn shortened(name: Str) -> Text {
  if name.char_count() <= layout.longest_label { return name }
  "{name.first_chars(layout.longest_label - 1)}…"
}
