import ./helpers { Wish, generated_plan }
import ./kinds { Kind }

test "every table is placed once, inside the picture and clear of the others" (wishes: List<Wish>) {
  headers: List<Text> = ["a", "a much longer name than the others", "c", "d"]
  schema = Schema.of(generated_plan(wishes), "main", headers, List.filled(4, Kind.text))
  layout = arrange(schema)
  expect layout.places.size == schema.tables.size
  for at, a in layout.places {
    expect a.table == at and a.x + a.width <= layout.width and a.y + a.height <= layout.height
    for b in layout.places[..at] {
      expect a.x + a.width < b.x
        or b.x + b.width < a.x
        or a.y + a.height < b.y
        or b.y + b.height < a.y
    }
  }
}
