// When two cells are one thing, spelled two ways.
import text_search
import unicode
import ./kinds { Kind }

// Shorter words, such as Troy and Tory, are too often a slip apart by chance.
const min_letters = 5

const hash_base: u32 = 16_777_619
const hash_base_inverse: u32 = 899_433_627

expect hash_base *% hash_base_inverse == 1

// Two cells of a column match if they have the same gist.
pub fn gist(cell: Str, kind: Kind) -> Text {
  if kind != :text { return cell }

  (chars, number_marks) = folded(unicode.nfc(cell).chars.list())
  var kept = ""
  for at, char in chars {
    if not is_idle_mark(chars, at) or number_marks.has(at) { kept.push_char(char) }
  }

  kept
}

// A cell without its capitals, accents and spaces, and where in that the marks are that begin a
// number. Those are found here, since the spaces round them matter.
fn folded(written: [Char]) -> (List<Char>, Set<Size>) {
  var chars = List<Char>(), number_marks = Set<Size>()
  for at, char in written {
    if char.is_space() { continue }
    if begins_number(written, at) { number_marks.add(chars.size) }
    if char <= '\u{7f}' {
      chars.push(char.lower_ascii())
    } else if unicode.is_letter(char) or unicode.mark_category(char) is not none {
      // Only letters are folded this way, which would also change dashes and digits.
      for bare in text_search.fold("{unicode.fold_char(char)}").chars { chars.push(bare) }
    } else {
      chars.push(unicode.fold_char(char))
    }
  }

  (chars, number_marks)
}

// The marks in ",5 kg", "Temp -5" and "Dx -.5" do, and those in "No.5", "No. 5" and "TEA-01" don't.
fn begins_number(written: [Char], at: Size) -> Bool {
  if written[at] is not '.' | ',' | '-' { return false }
  next = written.get(at + 1) else return false
  if written[at] == '-' and next is '.' | ',' { return begins_number(written, at + 1) }
  if not unicode.is_digit(next) { return false }

  // An accent or a vowel sign is part of the letter that it follows.
  before = written[..at].last_where(char => unicode.mark_category(char) is none) else return true
  not unicode.is_letter(before)
}

// A mark tells 1.1 from 11, and A- from A.
fn is_idle_mark(chars: [Char], at: Size) -> Bool {
  if chars[at] is not '.' | ',' | '\'' | '’' | '-' { return false }
  if at == 0 or at == chars.size - 1 { return chars[at] != '-' }
  not (unicode.is_digit(chars[at - 1]) and unicode.is_digit(chars[at + 1]))
}

// Whether two gists differ by a letter that was added, dropped or changed, or by two neighboring
// letters that were swapped.
pub fn is_slip(one: [Char], other: [Char]) -> Bool {
  start = one.common_prefix(other).size
  end = one[start..].common_suffix(other[start..]).size
  is_one_edit = match (one[start..one.size - end], other[start..other.size - end]) {
    ([a], []) | ([], [a]) => unicode.is_letter(a)
    ([a], [b]) => unicode.is_letter(a) and unicode.is_letter(b)
    ([a, b], [c, d]) => a == d and b == c and unicode.is_letter(a) and unicode.is_letter(b)
    else => false
  }

  is_one_edit and max(one.count(unicode.is_letter), other.count(unicode.is_letter)) >= min_letters
}

// Hashes of a gist, and of what's left when any one of its letters is dropped. Two gists that are a
// slip apart have one in common, so they can be found without comparing every pair.
pub fn slip_hashes(chars: [Char]) -> List<u32> {
  var whole = u32(0)
  for char in reverse chars { whole = whole *% hash_base +% u32(char) }

  // `before` hashes the characters before this one, and `after` those after it, each moved one
  // place to the left. `place` is the base to the power of this one's position.
  var hashes: List<u32> = [whole], before = u32(0), place = u32(1)
  for char in chars {
    through = before +% u32(char) *% place
    after = (whole -% through) *% hash_base_inverse
    if unicode.is_letter(char) { hashes.push(before +% after) }
    before = through
    place = place *% hash_base
  }

  hashes
}
