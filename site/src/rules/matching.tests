fn matches(one: Str, other: Str) -> Bool { gist(one, :text) == gist(other, :text) }

test "capitals, accents, spaces and marks are ignored" {
  for (one, other) in [
    ("Ada Novak", "ADA  NOVAK "),
    ("Ada\u{a0}Novak", "Ada\nNovak"),
    ("Inés O'Brien", "Ines OBrien"),
    ("Ine\u{301}s O’Brien", "INÉS O'BRIEN"),
    ("Acme, Inc.", "ACME Inc"),
    ("TEA-01", "tea 01"),
    ("Søren Łoś", "Soren Los"),
    ("Straße", "STRASSE"),
    ("Işık", "IŞIK"),
    ("οδός", "ΟΔΟΣ"),
    ("Андрей", "АНДРЕИ\u{306}"),
    ("が", "か\u{3099}"),
    ("1 . 1", "1.1"),
    (" - A", "-a"),
    ("...", ""),
  ] {
    expect gist(one, :text) == gist(other, :text)
  }
}

test "a mark between digits, a hyphen at an end, and any other sign still count" {
  for (one, other) in [
    ("1.1", "11"),
    ("1.1", "1,1"),
    ("1 - 1", "11"),
    ("١.١", "١١"),
    ("007", "7"),
    ("٣", "3"),
    ("A-", "A"),
    ("A - ", "A"),
    ("-5", "5"),
    ("-", ""),
    ("C++", "C"),
    ("a_b", "ab"),
    ("a–b", "ab"),
    ("कुल", "कल"),
  ] {
    expect not matches(one, other)
  }
}

test "cells of other kinds only match when they're equal" {
  for kind in Kind.all.filter(kind => kind != :text) {
    for cell in ["-1.50", "2026-01-02 03:04:05", "true"] { expect gist(cell, kind) == cell }
  }
}
