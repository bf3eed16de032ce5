// Names for tables and columns, which Postgres and SQLite both accept.
import unicode

// Postgres cuts a name at 63 bytes. This leaves room for the endings that are added here.
const max_bytes = 48

// Postgres has these columns in every table.
const system_columns: List<Text> = ["cmax", "cmin", "ctid", "tableoid", "xmax", "xmin"]

// Words that say a column identifies something, and don't say what.
const id_words: List<Text> = [
  "id", "no", "nr", "num", "number", "code", "key", "ref", "sku", "isbn",
]

const label_words: List<Text> = ["email", "mail", "username", "name", "title"]

// Splits "Unit price" and "unitPrice" alike, into lowercase words.
fn words(text: Str) -> List<Text> {
  var spaced = "", follows_lower = false
  for c in text.replace("#", " number ").chars {
    if follows_lower and unicode.is_upper(c) { spaced.push(' ') }
    if unicode.is_letter(c) or unicode.is_digit(c) or unicode.mark_category(c) is not none {
      spaced.push_char(c)
    } else {
      spaced.push(' ')
    }

    follows_lower = unicode.is_lower(c)
  }

  lower = unicode.lower(spaced)
  lower.words().list().map(word => Text(word))
}

// The text in snake_case. It's empty if the text has no letters or digits.
pub fn snake_case(text: Str) -> Text {
  words(text).join("_").first_bytes(max_bytes).trim_suffix("_")
}

pub fn column_name(text: Str) -> Text {
  name = snake_case(text)
  if name.is_empty() { return "column" }
  if system_columns.has(name) { "{name}_value" } else { name }
}

pub fn table_name(text: Str) -> Text {
  name = snake_case(text)
  if name.is_empty() { return "items" }

  // The databases keep such names for their own tables, indexes and sequences.
  if name.cut('_').0 is "pg" | "sqlite" { return "my_{name}" }
  if name.ends_with("_pkey") or name.ends_with("_seq") { "{name}_table" } else { name }
}

// Adds a number to the name, if that's needed to set it apart.
pub fn unused(name: Str, taken: [Text]) -> Text {
  claim not taken.has(result)

  var candidate = Text(name), number = 2
  while taken.has(candidate) {
    candidate = "{name}_{number}"
    number += 1
  }

  candidate
}

// The text itself, unless its table's name is taken. A long name is shortened before it's numbered,
// or `table_name` would cut the number off.
pub fn unused_table_name(text: Str, taken: [Text]) -> Text {
  name = table_name(text)
  if taken.has(name) { unused(table_name(name.first_bytes(max_bytes - 12)), taken) } else { text }
}

pub fn made_distinct(names: [Text]) -> List<Text> {
  claim result.size == names.size
  claim every later in 0..result.size {
    every earlier in 0..later { result[earlier] != result[later] }
  }

  var distinct = List<Text>()
  for name in names { distinct.push(unused(name, distinct)) }
  distinct
}

// How much a header sounds like what a thing is known by.
pub type Likeness = amount | detail | unknown | name | email | id

pub fn key_likeness(header: Str) -> Likeness {
  all = words(header)

  // A zip code identifies a place, but seldom the customer who lives there.
  if all.any(word => word is "zip" | "post" | "postal") { return :unknown }

  last = all.last() else return :unknown
  if id_words.has(last) { return :id }
  match last {
    "email" | "mail" | "username" => :email
    "name" | "title" => :name
    "address" | "street" | "city" | "town" | "state" | "country" | "phone" | "date" => :detail
    "price" | "fee" | "cost" | "amount" | "total" | "qty" | "quantity" | "salary" => :amount
    else => :unknown
  }
}

// What a column is about: "customer" for "Customer email", and nothing for "Email".
fn subject(header: Str) -> Text {
  words(header).filter(word => not id_words.has(word) and not label_words.has(word)).join("_")
}

// Proposes a name for a table, from the headers of its key and its other columns.
pub fn suggest_table_name(key: [Text], members: [Text]) -> Text {
  about = subject(key[0])
  first_member = subject(members.first() else "")
  if key.size > 1 and not first_member.is_empty() {
    return table_name("{about} {plural(first_member)}")
  }

  if not about.is_empty() { return table_name(plural(about)) }
  if key_likeness(key[0]) == :email { return "people" }
  table_name(plural(if first_member.is_empty() { "item" } else { first_member }))
}

fn plural(noun: Str) -> Text {
  if ["ss", "us", "x", "ch", "sh"].any(ending => noun.ends_with(ending)) { return "{noun}es" }
  if noun.ends_with("s") { return noun }
  if noun.strip_suffix("y") is some(stem) and not ["a", "e", "o", "u"].any(v => stem.ends_with(v)) {
    return "{stem}ies"
  }

  "{noun}s"
}
