import random
import /test/staging { corrected }
import ./helpers { misspelled_customers, near_misses, sheet_of }
import ./look_alikes_model { DrawnRow, Shape, World }

// For a table that has the first column as its key, and holds the second.
fn found_in(text: Str) -> LookAlikes {
  typed = corrected(sheet_of(text))
  find(typed.sheet, typed.kinds, Group { name: "t", key: [0], members: [1] }, [])
}

fn cards(found: LookAlikes) -> List<Text> {
  found.pairs.map(pair => "{found.keys[pair.follower].label()} > {found.keys[pair.leader].label()}")
}

test "keys that match are look-alikes, and a slip is one if the keys agree" {
  expect cards(found_in(misspelled_customers)) == [
    "ada novak > Ada Novak",
    "Ada Novk > Ada Novak",
    "Ines OBrien > Inés O'Brien",
    "SAM LEE > Sam Lee",
  ]
}

test "digits, the marks that count, and short words keep keys apart" {
  expect cards(found_in(near_misses()))
    == ["tea 01 > TEA-01", "ACME Inc > Acme, Inc.", "Slaem > Salem"]
}

test "a row with no key is never a look-alike, even of a key that's only a mark" {
  expect cards(found_in("Code,Shelf\n,top\n.,top\n,top")) == []
}

test "the cards are the model's, as one pair after another is called different" (
  rows: List<DrawnRow>,
  shape: Shape,
  answers: [u8; 3],
) {
  var world = World.of(rows, shape)
  for answer in answers {
    found = find(world.sheet, [Kind.text; 3], world.group, world.answers())
    pairs =
      found.pairs.map(it => (copy found.keys[it.follower].cells, copy found.keys[it.leader].cells))
    expect Map.of_pairs(pairs) == world.cards() and Map.of_pairs(pairs).size == pairs.size

    if pairs.is_empty() { return }
    (one, other) = copy pairs[Int(answer) % pairs.size]
    world.apart.push(if answer % 3 == 0 { (one, other) } else { (other, one) })
  }
}

test "slips are found among 20,000 keys that all agree, too many to compare in pairs" {
  set_time_limit(120s)
  var rng = random.new(1), text = "Name,Country\nAda Novak,US"
  for _ in 0..20_000 {
    text.add("\n")
    for _ in 0..12 { text.push_char(Char(u8(rng.below(26) + 97))) }
    text.add(",US")
  }

  expect cards(found_in("{text}\nAda Nvoak,US")) == ["Ada Nvoak > Ada Novak"]
}
