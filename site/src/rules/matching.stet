// When two cells are one thing, spelled two ways.
import text_search
import unicode
import ./kinds { Kind }

// Two cells of a column match if they have the same gist.
pub fn gist(cell: Str, kind: Kind) -> Text {
  if kind != :text { return cell }

  chars = folded(unicode.nfc(cell))
  var kept = ""
  for at, char in chars {
    if not is_idle_mark(chars, at) { kept.push_char(char) }
  }

  kept
}

// A cell without its capitals, accents and spaces.
fn folded(cell: Str) -> List<Char> {
  var chars = List<Char>()
  for char in cell.chars {
    if char.is_space() { continue }
    if char <= '\u{7f}' {
      chars.push(char.lower_ascii())
    } else if unicode.is_letter(char) or unicode.mark_category(char) is not none {
      // Only letters are folded this way, which would also change dashes and digits.
      for bare in text_search.fold("{unicode.fold_char(char)}").chars { chars.push(bare) }
    } else {
      chars.push(unicode.fold_char(char))
    }
  }

  chars
}

// A mark tells 1.1 from 11, and A- from A.
fn is_idle_mark(chars: [Char], at: Size) -> Bool {
  if chars[at] is not '.' | ',' | '\'' | '’' | '-' { return false }
  if at == 0 or at == chars.size - 1 { return chars[at] != '-' }
  not (unicode.is_digit(chars[at - 1]) and unicode.is_digit(chars[at + 1]))
}
