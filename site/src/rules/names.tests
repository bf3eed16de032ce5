expect column_name("Unit price ($)") == "unit_price"
expect column_name("customerID") == "customer_id"
expect column_name("Order #") == "order_number"
expect column_name("Straße \"Nr\"") == "straße_nr"
expect column_name("???") == "column"
expect column_name("xmin") == "xmin_value"
expect table_name("SQLite") == "my_sqlite"
expect table_name("pg_class") == "my_pg_class"
expect table_name("orders_pkey") == "orders_pkey_table"
expect made_distinct(["a", "a", "a_2", "b"]) == ["a", "a_2", "a_2_2", "b"]

expect suggest_table_name(["Customer email"], ["Address"]) == "customers"
expect suggest_table_name(["SKU"], ["Product", "Price"]) == "products"
expect suggest_table_name(["Email"], ["Name"]) == "people"
expect suggest_table_name(["Class code", "Rate"], ["Fee"]) == "class_fees"
expect suggest_table_name(["City"], []) == "cities"
expect suggest_table_name(["Class"], []) == "classes"

test "any header gives a short name that needs no escaping" (header: Text) {
  for name in [column_name(header), table_name(header.repeat(40))] {
    expect 1 <= name.size <= 56
    expect not name.has('"') and not name.has(' ') and not name.has_controls()
  }
}

test "no column has the name of one that Postgres adds" {
  name = each("tableoid", "xmin", "cmin", "xmax", "cmax", "ctid")
  expect column_name(name) == "{name}_value"
}

expect table_name("orders_id_seq") == "orders_id_seq_table"
