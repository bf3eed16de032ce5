// Loads the PostgreSQL scripts of drawn sheets and plans into a model of PostgreSQL, which is
// written from its manual. It isn't the real server. It takes only the statements that a script
// needs, and it refuses any value that the server would round or cut short.
import time
import ../site/src/rules/schema { Schema }
import ./drawn { Case, ForeignKey, Loaded }

const case_count = 2000
const cases_leaving_out = 500
const max_name_bytes = 63
const system_columns: List<Text> = ["tableoid", "xmin", "cmin", "xmax", "cmax", "ctid"]
const digits = ascii_set("0123456789")
const word_bytes = ascii_set_where(c => c is 'a'..='z' | 'A'..='Z' | '0'..='9' | '.' | '-' | '_')

data Refused { why: Text }

// A bare token is a keyword, a number or a mark such as a comma.
type Token = bare(Text) | name(Text) | string(Text)

fn tokens_of(script: Str) -> Deque<Token> fails Refused {
  var tokens = Deque<Token>(), at = 0
  while at < script.size {
    c = script[at]
    if c is ' ' | '\n' {
      at += 1
    } else if c is '\'' | '"' {
      text = read_quoted(script, edit at)
      tokens.push_back(if c == '"' { :name(text) } else { :string(text) })
    } else {
      end = max(script.bytes.skip(at, word_bytes), at + 1)
      tokens.push_back(:bare(script.bytes[at..end].utf8_lossy()))
      at = end
    }
  }

  tokens
}

// A quote that's doubled stands for itself.
fn read_quoted(script: Str, edit at: Int) -> Text fails Refused {
  quote = script[at]
  var text = List<u8>()
  loop {
    at += 1
    c = script.get(at) else fail Refused { why: "a quote isn't closed" }
    if c == quote {
      at += 1
      if script.get(at) != quote { return text.utf8_lossy() }
    }

    text.push(c)
  }
}

type Type = integer | bigint | numeric(Int, Int) | boolean | date | timestamp | text

// The value as the server would print it.
fn Type.stored(self, value: Token) -> Text? fails Refused {
  if value == :bare("NULL") { return none }
  kept: Text? = match (self, value) {
    (:integer, :bare(number)) => i32.of(number.to_int() else Int.max_value()).map(n => "{n}")
    (:bigint, :bare(number)) => number.to_int().map(n => "{n}")
    (:numeric(precision, scale), :bare(number)) => as_numeric(number, precision, scale)
    (:boolean, :bare("TRUE")) => "true"
    (:boolean, :bare("FALSE")) => "false"
    (:date, :string(text)) => time.Date.parse(text).map(date => "{date}")
    (:timestamp, :string(text)) => time.parse("{text.replace(" ", "T")}Z").map(_ => copy text)
    (:text, :string(text)) if not text.has(0) => text
    else => none
  }

  kept else fail Refused { why: "a column's type can't keep one of its values" }
}

fn as_numeric(number: Str, precision: Int, scale: Int) -> Text? {
  (signed, after_point) = number.cut('.')
  (whole, fraction) = (signed.trim_prefix("-"), after_point else "")
  if "{whole}{fraction}".bytes.any(c => not digits.has(c)) { return none }
  if whole.trim_prefix("0").size > precision - scale or fraction.size > scale { return none }
  if scale == 0 { Text(signed) } else { "{signed}.{fraction.pad_end(scale, '0')}" }
}

// A foreign key can only join types that compare with each other.
fn Type.family(self) -> Type {
  if self is :bigint | :numeric(_, _) { :integer } else { self }
}

type Server {
  tokens: Deque<Token>,
  tables: List<Loaded> = [],
  types: Map<(Text, Text), Type> = Map(),

  // Tables, indexes and sequences share one set of names.
  relations: Set<Text> = Set(),
  next_id: Int? = none,

  // Until the script says so, the client may take its bytes for any encoding.
  is_utf8: Bool = false,
}

fn demand(is_so: Bool, why: Str) fails Refused {
  if not is_so { fail Refused { why } }
}

fn Server.next(edit self) -> Token fails Refused {
  demand(@is_utf8, "a name or a value comes before the encoding is set")
  @tokens.pop_front() else fail Refused { why: "the script ends early" }
}

// Passes over these words if they come next.
fn Server.accept(edit self, words: Str) -> Bool {
  wanted = words.words().list()
  for at, word in wanted {
    if @tokens.get(at) != Token.bare(word) { return false }
  }

  for _ in wanted { _ = @tokens.pop_front() }
  true
}

fn Server.need(edit self, words: Str) fails Refused { demand(@accept(words), "expected {words}") }

fn Server.name(edit self) -> Text fails Refused {
  :name(name) = @next() else fail Refused { why: "expected a name" }
  demand(1 <= name.size <= max_name_bytes, "{name} is empty or too long")
  name
}

fn Server.names(edit self) -> List<Text> fails Refused {
  @need("(")
  var names: List<Text> = [@name()]
  while @accept(",") { names.push(@name()) }
  @need(")")
  demand(Set.of(names).size == names.size, "a column is listed twice")
  names
}

fn Server.number(edit self) -> Int fails Refused {
  :bare(text) = @next() else fail Refused { why: "expected a number" }
  text.to_int() else fail Refused { why: "expected a number" }
}

fn Server.column_type(edit self) -> Type fails Refused {
  if @accept("numeric (") {
    precision = @number()
    @need(",")
    scale = @number()
    @need(")")
    demand(0 <= scale <= precision <= 1000, "a numeric is out of range")
    return :numeric(precision, scale)
  }

  match @next() {
    :bare("integer") => :integer
    :bare("bigint") => :bigint
    :bare("boolean") => :boolean
    :bare("date") => :date
    :bare("timestamp") => :timestamp
    :bare("text") => :text
    else => fail Refused { why: "expected a type" }
  }
}

fn Server.find(self, name: Str) -> Size fails Refused {
  @tables.find_where(table => table.name == name) else fail Refused { why: "there's no {name}" }
}

fn Server.type_of(self, table: Str, column: Str) -> Type fails Refused {
  @types.get((Text(table), Text(column))) else fail Refused { why: "{table} has no {column}" }
}

fn Server.create(edit self) fails Refused {
  name = @name()
  demand(not @relations.has(name) and not name.starts_with("pg_"), "{name} is taken")
  @relations.add(name)
  @relations.add("{name}_pkey")

  var table = Loaded {
    name,
    columns: [],
    primary_key: [],
    not_null: [],
    foreign_keys: [],
    rows: [],
  }

  @need("(")
  loop {
    if @accept("PRIMARY KEY") {
      table.primary_key = @names()
    } else if @accept("FOREIGN KEY") {
      table.foreign_keys.push(@foreign_key(name))
    } else {
      @add_column(edit table)
    }

    if not @accept(",") { break }
  }

  @need(") ;")
  @tables.push(table)
}

fn Server.add_column(edit self, edit table: Loaded) fails Refused {
  column = @name()
  demand(not table.columns.has(column) and not system_columns.has(column), "{column} is taken")
  table.columns.push(column)
  @types[(table.name, column)] = @column_type()
  if @accept("NOT NULL") { table.not_null.push(column) }
  if @accept("GENERATED BY DEFAULT AS IDENTITY ( START WITH") {
    @next_id = @number()
    @need(") PRIMARY KEY")
    @relations.add("{table.name}_{column}_seq")
    table.primary_key = [column]
    table.not_null.push(column)
  }
}

fn Server.foreign_key(edit self, table: Str) -> ForeignKey fails Refused {
  columns = @names()
  @need("REFERENCES")
  target = @name()
  target_columns = @names()
  demand(@tables[@find(target)].primary_key == target_columns, "that isn't the key of {target}")
  own = columns.map(column => @type_of(table, column).family())
  other = target_columns.map(column => @type_of(target, column).family())
  demand(own == other, "a link to {target} joins different types")
  ForeignKey { columns, target, target_columns }
}

fn Server.insert(edit self) fails Refused {
  at = @find(@name())
  columns = @names()
  demand(columns == @tables[at].columns, "the model only takes every column, in order")
  @need("VALUES")
  loop {
    var row = List<Text?>()
    for place, column in columns {
      @need(if place == 0 { "(" } else { "," })
      value = @next()
      row.push(@type_of(@tables[at].name, column).stored(value))
    }

    @need(")")
    @check_row(@tables[at], row)
    @tables[at].rows.push(row)
    if not @accept(",") { break }
  }

  @need(";")
}

fn Server.check_row(self, table: Loaded, row: [Text?]) fails Refused {
  required = values_in(table, row, table.not_null + table.primary_key)
  demand(not required.has(none), "{table.name} has a NULL where it mustn't")
  key = values_in(table, row, table.primary_key)
  demand(not has_key(table, key), "{table.name} has a key twice")
  for link in table.foreign_keys {
    values = values_in(table, row, link.columns)
    is_found = values.has(none) or has_key(@tables[@find(link.target)], values)
    demand(is_found, "a row of {table.name} links to nothing in {link.target}")
  }
}

fn values_in(table: Loaded, row: [Text?], columns: [Text]) -> List<Text?> {
  columns.map(column => copy row[table.columns.find(column) else panic("there's no {column}")])
}

fn has_key(table: Loaded, key: [Text?]) -> Bool {
  table.rows.any(row => values_in(table, row, table.primary_key) == key)
}

fn load(script: Str) -> Server fails Refused {
  var server = Server { tokens: tokens_of(script) }
  if server.accept("SET client_encoding =") {
    server.is_utf8 = server.tokens.pop_front() == Token.string("UTF8")
    server.need(";")
  }

  server.need("BEGIN ;")
  while not server.accept("COMMIT ;") {
    if server.accept("CREATE TABLE") {
      server.create()
    } else {
      server.need("INSERT INTO")
      server.insert()
    }
  }

  demand(server.tokens.is_empty(), "something follows COMMIT")
  server
}

fn check(case: Case, design: Schema, script: Str) fails Refused {
  server = load(script)
  demand(server.tables == case.expected(design), "it has other tables, keys, links or rows")
  demand(server.next_id == case.rows.size + 1, "a new row wouldn't get the next id")
}

fn main() {
  for seed in 0..case_count + cases_leaving_out {
    case = drawn.draw(seed, leaves_out: seed >= case_count)
    (design, script) = case.written(:postgres)
    check(case, design, script) catch refused {
      Console.print("{case.text}\n{script}\nWith seed {seed}: {refused.why}.")
      panic("a script didn't load as it should")
    }
  }
}
