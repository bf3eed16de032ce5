import /test/staging { staged }
import ./corrections { with_fixes }
import ./helpers { misspelled_customers, near_misses, sheet_of }
import ./look_alikes_model { DrawnRow, Shape, World }
import ./plan { Group }
import ./table_keys { keys_of }

fn merge_all(stages: Stages, group: Group, apart: [Apart]) -> List<Fix> {
  keys = keys_of(stages.corrected, stages.kinds, group)
  merge(stages, group.key, sure_merges(keys, group.key, stages.kinds, apart, []))
}

fn merge_all_in(text: Str) -> List<Text> {
  fixes = merge_all(staged(sheet_of(text)), Group { name: "t", key: [0], members: [1] }, [])
  fixes.map(fix => "{fix.row + 1}: {fix.value}")
}

test "Merge all leaves slips, and keys that don't agree" {
  expect merge_all_in(misspelled_customers) == ["3: Ada Novak", "6: Inés O'Brien"]
  expect merge_all_in(near_misses()) == ["12: TEA-01", "14: Acme, Inc."]
}

test "a key that only agrees with another that's merged is left" {
  rows = "Ann,Ayr\nAnn,Ayr\nann,Ayr\nann,Ely\nANN,Ely"
  expect merge_all_in("Name,City\n{rows}") == ["3: Ann", "4: Ann"]
}

test "a merge takes every way that the key was written, and writes the kept one as it was" {
  stages = staged(sheet_of("Day,Room\n1/13/2026,A\n01/13/2026,A\n1/13/2026,B\n1/14/2026,A"))
  var merges = Merges()
  merges[["2026-01-13", "A"]] = ["2026-01-14", "A"]
  expect merge(stages, [0, 1], merges) == [
    Fix { row: 0, column: 0, value: "1/14/2026" },
    Fix { row: 1, column: 0, value: "1/14/2026" },
  ]
}

test "merging any two keys, or all, leaves the model's sheet" (
  rows: List<DrawnRow>,
  shape: Shape,
  picks: [(u8, u8); 3],
) {
  var world = World.of(rows, shape)
  (stages, keys) = (staged(world.sheet), world.keys())
  if keys.is_empty() { return }

  for (first, second) in picks {
    expect with_fixes(world.sheet, merge_all(stages, world.group, world.apart), true).rows
      == world.rekeyed(key => world.after_merge_all(key))

    (gone, kept) = (copy keys[Int(first) % keys.size], copy keys[Int(second) % keys.size])
    by_hand = merge(stages, world.group.key, Map.of_pairs([(copy gone, copy kept)]))
    expect with_fixes(world.sheet, by_hand, true).rows
      == world.rekeyed(key => if key == gone { copy kept } else { copy key })

    if gone != kept { world.apart.push((gone, kept)) }
  }
}
