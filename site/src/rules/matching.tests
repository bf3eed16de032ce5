fn matches(one: Str, other: Str) -> Bool { gist(one, :text) == gist(other, :text) }

test "capitals, accents, spaces and marks are ignored" {
  for (one, other) in [
    ("Ada Novak", "ADA  NOVAK "),
    ("Ada\u{a0}Novak", "Ada\nNovak"),
    ("Inés O'Brien", "Ines OBrien"),
    ("Ine\u{301}s O’Brien", "INÉS O'BRIEN"),
    ("Acme, Inc.", "ACME Inc"),
    ("TEA-01", "tea 01"),
    ("Søren Łoś", "Soren Los"),
    ("Straße", "STRASSE"),
    ("Işık", "IŞIK"),
    ("οδός", "ΟΔΟΣ"),
    ("Андрей", "АНДРЕИ\u{306}"),
    ("が", "か\u{3099}"),
    ("1 . 1", "1.1"),
    (" - A", "-a"),
    ("...", ""),
  ] {
    expect gist(one, :text) == gist(other, :text)
  }
}

test "a mark between digits, a hyphen at an end, and any other sign still count" {
  for (one, other) in [
    ("1.1", "11"),
    ("1.1", "1,1"),
    ("1 - 1", "11"),
    ("١.١", "١١"),
    ("007", "7"),
    ("٣", "3"),
    ("A-", "A"),
    ("A - ", "A"),
    ("-5", "5"),
    ("-", ""),
    ("C++", "C"),
    ("a_b", "ab"),
    ("a–b", "ab"),
    ("कुल", "कल"),
  ] {
    expect not matches(one, other)
  }
}

test "a point or a hyphen counts with a digit straight after it and no letter straight before" {
  for (one, other, expected) in [
    (".5 mg", "5 mg", false),
    ("Lorazepam .5 mg", "Lorazepam 5 mg", false),
    ("Lorazepam\u{a0}.5 mg", "Lorazepam 5 mg", false),
    ("Temp -5", "Temp 5", false),
    ("Temp -5", "Temp .5", false),
    ("Temp -5", "Temp-5", false),
    ("(-5)", "(5)", false),
    ("-.5", "-5", false),
    ("No..5", "No.5", false),
    ("Straße .٥", "Straße ٥", false),
    ("Straße .5", "STRASSE  .5", true),
    ("No.5", "No. 5", true),
    ("No. 5", "No 5", true),
    ("Temp - 5", "Temp 5", true),
    ("Temp .x", "Temp x", true),
    ("Rock '5", "Rock 5", true),
    ("Дом-5", "дом 5", true),
    ("Cafe\u{301}-5", "Cafe 5", true),
    ("Ọ\u{300}-5", "O 5", true),
    ("कमरा-5", "कमरा 5", true),
  ] {
    expect (one, other, matches(one, other)) == (one, other, expected)
  }
}

test "a comma counts where a point would, and so does a hyphen straight before either" {
  for (one, other, expected) in [
    (",5 kg", "5 kg", false),
    (",5 kg", ".5 kg", false),
    ("Salt ,5 kg", "Salt 5 kg", false),
    ("Dx -.5", "Dx .5", false),
    ("Dx -,5", "Dx ,5", false),
    ("Dx-.5", "Dx .5", false),
    ("Dx-.5", "DX -.5", true),
    ("Dx - .5", "Dx .5", true),
    ("Dx --5", "Dx -5", true),
    ("Dx -. 5", "Dx 5", true),
    ("Dx -.x", "Dx x", true),
    ("Flat,5", "Flat 5", true),
    ("Flat, 5", "Flat 5", true),
    ("Novak,Ada", "Novak, Ada", true),
  ] {
    expect (one, other, matches(one, other)) == (one, other, expected)
  }
}

test "no two ways of writing different amounts match, whatever is round them" {
  (before, after) = (each("", "Dx ", "(", "3 x ", "a, "), each("", " kg", "%", "."))
  var amounts = List<Text>()
  for sign in ["", "-"] {
    for digits in ["5", "15", ".5", ",5", ".15", ",15", "1.5", "1,5", "0.5", "05"] {
      amounts.push("{before}{sign}{digits}{after}")
    }
  }

  for one in amounts {
    for other in amounts {
      expect (one, other, matches(one, other)) == (one, other, one == other)
    }
  }
}

test "cells of other kinds only match when they're equal" {
  for kind in Kind.all.filter(kind => kind != :text) {
    for cell in ["-1.50", "2026-01-02 03:04:05", "true"] { expect gist(cell, kind) == cell }
  }
}

fn chars_of(text: Str) -> List<Char> { text.chars.list() }

test "a slip is one letter, or one swap, in five letters or more" {
  for (one, other, expected) in [
    ("novak", "novk", true),
    ("novak", "ovak", true),
    ("novak", "novac", true),
    ("salem", "slaem", true),
    ("allen", "alen", true),
    ("москва", "моска", true),
    ("room101", "rooms101", true),
    ("novak", "novak", false),
    ("novak", "nov", false),
    ("salem", "selam", false),
    ("troy", "tory", false),
    ("room101", "roam101", false),
    ("rooms101", "rooms102", false),
    ("rooms101", "rooms110", false),
    ("rooms101", "rooms10", false),
    ("rooms101", "rooms1o1", false),
    ("rooms1", "room1s", false),
    ("novak", "novak-", false),
  ] {
    expect (one, other, is_slip(chars_of(one), chars_of(other))) == (one, other, expected)
    expect is_slip(chars_of(other), chars_of(one)) == expected
  }
}

test "words that are a slip apart have a hash in common" {
  var words: List<Text> = [""]
  for _ in 0..5 {
    words = [Text("")] + words.flat_map(word => ["{word}a", "{word}b", "{word}я"])
  }

  for one in words.map(word => chars_of(word)) {
    for other in words.map(word => chars_of(word)).filter(it => is_slip(one, it)) {
      expect slip_hashes(one).any(hash => slip_hashes(other).has(hash))
    }
  }
}
