import test_tabs { BrowserTab, css, role }
import ./helpers { accept_all, at_exceptions, go_to, shown_cells, with_sample, with_sheet }

with test_tabs

const orders = """
  Customer,Zip,Item
  Ada,02134,tea
  Bob,10001,tea
  Ada,02134,jam
  Bob,10001,oats
  Ada,02143,oats
  Bob,10001,rice
  ,,jam
  """

fn finished() -> BrowserTab {
  tab = at_exceptions(with_sheet(orders))
  for button in ["Keep 02134", "Apply the split"] { tab.click(button) }
  tab
}

test "there's no SQL while a row contradicts the split, however she gets there" {
  tab = with_sheet(orders)
  accept_all(tab)
  go_to(tab, :sql)
  expect tab.texts(role(:alert)) == ["There's no SQL until you've settled 1 exception, in 1 row."]
  expect not tab.is_visible("Download") and not tab.screen().contains("CREATE TABLE")

  for button in ["Go to the exceptions", "Keep 02134", "Apply the split"] { tab.click(button) }
  expect tab.is_visible("Download") and tab.screen().contains("CREATE TABLE")

  tab.click("Undo")
  expect tab.is_disabled("Apply the split")
}

test "each table's rows are shown, and so is their join" {
  tab = finished()
  expect tab.texts(css(".order code")) == ["customers", "records"]
  expect tab.texts(css(".order small")) == ["after customers"]
  expect tab.texts(css(".order .number")) == ["2 rows", "7 rows"]

  tab.click(role(:tab, "customers"))
  expect shown_cells(tab) == ["Ada", "02134", "Bob", "10001"]
  tab.click(role(:tab, "records"))
  expect tab.texts(css(".cells th")) == ["id", "customer", "item"]
  tab.click("Joined back")
  expect shown_cells(tab)[12..]
    == ["Ada", "02134", "oats", "Bob", "10001", "rice", "NULL", "NULL", "jam"]
}

test "the script is copied and downloaded for the database that she chose" {
  tab = finished()
  tab.click("Copy SQL")
  expect tab.copied()?.starts_with("SET client_encoding = 'UTF8';\n\nBEGIN;") == true

  tab.click("SQLite")
  tab.reload()
  tab.click("Download")
  tab.click("Download the corrected sheet as CSV")
  [script, sheet] = tab.downloads() else panic("there are two files")
  expect script.text().starts_with("PRAGMA")
    and script.text().contains("('Ada', '02134'),\n  ('Bob', '10001');")
  expect sheet.text() == "{orders.replace("02143", "02134")}\n".replace("\n", "\r\n")
}

test "a sheet with nothing to split is one table" {
  tab = with_sheet("Team,City\nOwls,Ayr")
  tab.click("Find the tables")
  tab.click("Keep it as one table")
  expect tab.is_visible("1 table, ready to load")
}

test "she's warned of a key that Postgres may refuse" {
  (a, b) = ("a".repeat(2601), "b")
  tab = with_sheet("Note,Tag\n{a},x\n{a},x\n{b},y\n{b},y")
  for button in ["Find the tables", "Accept notes", "Check every row", "Apply the split"] {
    tab.click(button)
  }

  expect tab.has_text(role(:alert), "A key in notes may be too long for Postgres.")
  tab.click("SQLite")
  expect tab.count(role(:alert)) == 0
}

test "the script and the sheet that she takes have her names, types and fixes" {
  tab = with_sheet("Item\tDay\tCost\tAisle\n tea \t3/4/2026\t$1,200.5\t7\njam\t5/6/2026\t$2.25\t12")
  tab.click("Day first")
  tab.type("Type of Aisle", "Text")
  tab.type("Name of Cost", "Price")
  tab.press("enter")
  tab.click("Edit row 2")
  tab.type("item", "it's jam")
  tab.click("Save")
  tab.click("Find the tables")
  tab.type("Name of records", "Stock")
  tab.press("enter")
  for button in ["Keep it as one table", "Download", "Download the corrected sheet as CSV"] {
    tab.click(button)
  }

  [script, sheet] = tab.downloads() else panic("there are two files")
  expect script.text() == """
    SET client_encoding = 'UTF8';

    BEGIN;

    CREATE TABLE "stock" (
      "id" integer GENERATED BY DEFAULT AS IDENTITY (START WITH 3) PRIMARY KEY,
      "item" text NOT NULL,
      "day" date NOT NULL,
      "price" numeric(12, 2) NOT NULL,
      "aisle" text NOT NULL
    );

    INSERT INTO "stock" ("id", "item", "day", "price", "aisle") VALUES
      (1, 'tea', '2026-04-03', 1200.50, '7'),
      (2, 'it''s jam', '2026-06-05', 2.25, '12');

    COMMIT;

    """
  expect sheet.text().lines()[1..] == ["tea,2026-04-03,1200.50,7", "it's jam,2026-06-05,2.25,12"]
}

test "a script that's too long to show is copied and downloaded whole" {
  set_time_limit(120s)
  rows = List.filled_by(1200, at => "{at},row number {at}")
  tab = with_sheet("Count,Note\n{rows.join("\n")}")
  for button in ["Find the tables", "Keep it as one table", "Copy SQL", "Download"] {
    tab.click(button)
  }

  script = tab.downloads()[0].text()
  expect script.count("'row number ") == 1200 and script.ends_with("COMMIT;\n")
  expect tab.copied() == script
}

test "the tea shop's script tells PostgreSQL its encoding, so that Inés isn't garbled" {
  tab = at_exceptions(with_sample("Tea shop orders"))
  for button in ["Go with the majority", "Apply the split", "Download", "SQLite", "Download"] {
    tab.click(button)
  }

  [postgres, sqlite] = tab.downloads().map(file => file.text()) else panic("there are two files")
  expect postgres.starts_with("SET client_encoding = 'UTF8';\n\nBEGIN;\n\nCREATE TABLE")
  expect postgres.contains("'Inés Duarte'")
  expect sqlite.starts_with("PRAGMA foreign_keys = ON;\n\nBEGIN;\n\nCREATE TABLE")
}
