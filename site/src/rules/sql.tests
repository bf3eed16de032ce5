import /test/staging { corrected }
import ./helpers { plan_of, sheet_of }

const orders = """
  Customer,Zip,VIP,Price,Day,Count
  O'Neil,02134,yes,$4.5,2026-01-02,3000000000
  ,,,0.25,2026-01-03,1
  O'Neil,02134,yes,$4.5,2026-01-02,1
  """

fn written(text: Str, dialect: Dialect) -> (Text, Text) {
  typed = corrected(sheet_of(text))
  plan = plan_of(6, [([0], [1, 2])])
  finished = Dump.of(typed, plan, "Order", typed.sheet.headers) catch _ {
    panic("no row contradicts it")
  }

  (script(finished, dialect), join_query(finished.schema))
}

test "the script for Postgres" {
  expect written(orders, :postgres).0 == """
    SET client_encoding = 'UTF8';

    BEGIN;

    CREATE TABLE "table_0" (
      "customer" text NOT NULL,
      "zip" text NOT NULL,
      "vip" text NOT NULL,
      PRIMARY KEY ("customer")
    );

    CREATE TABLE "order" (
      "id" integer GENERATED BY DEFAULT AS IDENTITY (START WITH 4) PRIMARY KEY,
      "customer" text,
      "price" numeric(12, 2) NOT NULL,
      "day" date NOT NULL,
      "count" bigint NOT NULL,
      FOREIGN KEY ("customer") REFERENCES "table_0" ("customer")
    );

    INSERT INTO "table_0" ("customer", "zip", "vip") VALUES
      ('O''Neil', '02134', 'yes');

    INSERT INTO "order" ("id", "customer", "price", "day", "count") VALUES
      (1, 'O''Neil', 4.50, '2026-01-02', 3000000000),
      (2, NULL, 0.25, '2026-01-03', 1),
      (3, 'O''Neil', 4.50, '2026-01-02', 1);

    COMMIT;

    """
}

test "SQLite is told to check the links, and gets its own types" {
  sql = written("{orders}\nBo,10001,no,1,2026-01-04,1", :sqlite).0
  expect sql.starts_with("PRAGMA foreign_keys = ON;")
  for part in [`"id" integer PRIMARY KEY`, `"day" text`, `"count" integer`, `'10001', FALSE)`] {
    expect sql.contains(part)
  }
}

test "a long table is inserted in batches" {
  sql = written("{orders}{"\n,,,1,2026-01-04,1".repeat(498)}", :sqlite).0
  expect sql.count(`INSERT INTO "order"`) == 2
  expect sql.contains("VALUES\n  (501, NULL, 1.00, '2026-01-04', 1);")
}

test "the join query keeps unlinked rows, and the sheet's order" {
  expect written(orders, :postgres).1.lines().last_items(3) == [
    `FROM "order"`,
    `LEFT JOIN "table_0" ON "table_0"."customer" = "order"."customer"`,
    `ORDER BY "order"."id";`,
  ]
}

test "a key is too long if its columns are together" {
  for (size, too_long) in [(1300, 0), (1301, 1)] {
    typed = corrected(sheet_of("a,b,c\n{"x".repeat(1300)},{"y".repeat(size)},z"))
    finished = Dump.of(typed, plan_of(3, [([0, 1], [2])]), "main", typed.sheet.headers)
    expect with_long_keys(finished).size == too_long
  }
}
