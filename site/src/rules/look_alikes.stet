// Finds the keys of a table that may be one thing, spelled two ways.
import unicode
import ./differences { Difference }
import ./kinds { Kind }
import ./matching { is_slip, slip_hashes }
import ./plan { Group }
import ./sheet { Row, Sheet }
import ./table_keys { TableKey, keys_of }

// A key, and the foremost look-alike that leads it, by their places among their table's keys.
pub data Pair { leader: Size, follower: Size }

pub data LookAlikes { group: Group, keys: List<TableKey>, pairs: List<Pair> }

// `answers` are hers about this table, spelled as the sheet is.
pub fn find(sheet: Sheet, kinds: [Kind], group: Group, answers: [Difference]) -> LookAlikes {
  keys = keys_of(sheet, kinds, group)
  apart = Set.of(answers.map(it => (copy it.one, copy it.other)))
  var search = Search { keys, apart, leaders: places(keys) }
  for _, matching in places(keys).group_by(at => copy keys[at].gists) {
    for follower in matching { search.offer(follower, matching, _ => true) }
  }

  for part, column in group.key {
    if kinds[column] != :text { continue }
    for _, suspects in same_but_for_letters(keys, part) {
      if suspects.size > 1 { search.offer_slips(suspects, part) }
    }
  }

  pairs = places(keys)
    .map(follower => Pair { leader: search.leaders[follower], follower })
    .filter(pair => pair.leader != pair.follower)
  LookAlikes { group, keys, pairs }
}

fn places(keys: [TableKey]) -> List<Size> { List.filled_by(keys.size, at => Size(at)) }

// `leaders` has each key's foremost look-alike so far, or the key itself if it has none.
type Search { keys: [TableKey], apart: Set<(Row, Row)>, leaders: List<Size> }

// Gives a key the first of the candidates that will do, if that leads the one it has. They're
// foremost first.
fn Search.offer(edit self, follower: Size, candidates: [Size], is_alike: fn(Size) -> Bool) {
  for candidate in candidates {
    if candidate >= @leaders[follower] { return }
    if is_alike(candidate) and not @are_apart(candidate, follower) {
      @leaders[follower] = candidate
    }
  }
}

fn Search.are_apart(self, one: Size, other: Size) -> Bool {
  @apart.has((copy @keys[one].cells, copy @keys[other].cells))
    or @apart.has((copy @keys[other].cells, copy @keys[one].cells))
}

fn Search.offer_slips(edit self, suspects: [Size], part: Size) {
  chars = Map.of(suspects, at => (at, @keys[at].gists[part].chars.list()))
  var by_hash = Map<u32, List<Size>>()
  for follower in suspects {
    for hash in slip_hashes(chars[follower]) {
      edit earlier = by_hash.get_or_insert(hash, [])

      // A doubled letter gives the same hash twice.
      if earlier.last() == follower { continue }
      @offer(follower, earlier, candidate => is_slip(chars[candidate], chars[follower]))
      earlier.push(follower)
    }
  }
}

// Gathers the keys that agree, and that match apart from the letters in one of their parts.
fn same_but_for_letters(keys: [TableKey], part: Size) -> Map<(Int, Row), List<Size>> {
  var gathered = Map<(Int, Row), List<Size>>()
  for at, key in keys {
    var rest = copy key.gists
    rest[part] = without_letters(key.gists[part])
    for value in key.values { gathered.get_or_insert((value, copy rest), []).push(at) }
  }

  gathered
}

fn without_letters(text: Str) -> Text {
  var rest = ""
  for char in text.chars {
    if not unicode.is_letter(char) { rest.push_char(char) }
  }

  rest
}
