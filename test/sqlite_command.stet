// Runs the very command that the page shows for SQLite, on a database that already has tables.
import exec
import io
import ../site/src/rules/dump { Dump }
import ../site/src/rules/plan { Plan }
import ../site/src/rules/reading
import ../site/src/rules/sql { Dialect }
import ./drawn
import ./staging { corrected }

const case_count = 40

fn shell(folder: Path, line: Str) -> Text {
  exec.output(exec.any_shell("sh", line), exec.Start { folder }, timeout: 60s)
}

// Makes a database with `setup`, loads the script, and returns whether anything changed.
fn is_changed_by(script: Str, setup: Str) -> Bool {
  io.with_temp_folder(folder => {
    io.save("{folder}/setup.sql", setup)
    io.save("{folder}/tables.sql", script)
    before = shell(folder, "sqlite3 -bail my.db < setup.sql && sqlite3 my.db .dump")
    before != shell(folder, "{Dialect.sqlite.load_command} 2> errors.txt; sqlite3 my.db .dump")
  })
}

fn check_own_customers() {
  sheet = reading.read("Customer,Zip,Item\nAda,02134,tea").sheet
  plan = Plan(3).with_group("customers", [0], [1]) else panic("the group was refused")
  finished = Dump.of(corrected(sheet), plan, "orders", sheet.headers)
  hers = "CREATE TABLE customers (customer, zip); INSERT INTO customers VALUES ('Bob', '10001');"
  if is_changed_by(sql.script(finished, :sqlite), hers) { panic("half of the script was loaded") }
}

// A script loads beside her other tables, and changes nothing if any of its names is taken.
fn check_drawn(seed: Int) {
  (design, script) = drawn.draw(seed).written(:sqlite)
  if not is_changed_by(script, "CREATE TABLE hers (x);") { panic("seed {seed} didn't load") }
  for table in design.tables {
    if is_changed_by(script, "CREATE TABLE \"{table.name}\" (x);") {
      panic("with seed {seed}, part of the script was loaded beside {table.name}")
    }
  }
}

fn main() {
  for seed in 0..case_count { check_drawn(seed) }
  check_own_customers()
}
