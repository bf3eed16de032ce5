import test_tabs { css }
import ./helpers { with_sample }

with test_tabs

test "the diagram has each table, its size, its key and its links" {
  tab = with_sample("Pottery class bookings")
  tab.click("Find the tables")
  expect tab.texts(css(".diagram .title")) == ["bookings"]

  tab.click("Accept all")
  expect tab.texts(css(".diagram .title"))
    == ["students", "teachers", "classes", "class_fees", "bookings"]
  expect tab.texts(css(".diagram .count")) == ["8 rows", "3 rows", "6 rows", "12 rows", "42 rows"]
  expect tab.texts(css(".diagram .is-key"))
    == ["student", "teacher_email", "class_code", "class_code", "rate", "id"]
  expect tab.texts(css(".diagram .kind")).last_items(6)
    == ["integer", "date", "text", "text", "text", "boolean"]
  expect tab.attribute(css(".diagram svg[role=img]"), "aria-label")
    == [
      "classes links to teachers",
      "class_fees links to classes",
      "bookings links to students",
      "bookings links to classes",
      "bookings links to class_fees",
    ].join(", ")
}

test "a link runs from the foreign key's line to the key's" {
  tab = with_sample("Tea shop orders")
  tab.click("Find the tables")
  tab.click("Accept products")
  link = tab.bounding_box(css(".diagram .link"))
  for (name, y) in [(".is-key", link.y), (".name:not(.is-key)", link.y + link.height)] {
    sku = tab.bounding_box(css(".diagram {name}", text: "sku"))
    expect sku.y < y < sku.y + sku.height
  }
}
