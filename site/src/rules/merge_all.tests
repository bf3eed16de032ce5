import /test/staging { staged }
import ./corrections { Fix, with_fixes }
import ./helpers { misspelled_customers, near_misses, sheet_of }
import ./look_alikes_model { DrawnRow, Shape, World }
import ./merging { merge }
import ./plan { Group }
import ./stages { Stages }
import ./table_keys { keys_of }

fn fixes_for(stages: Stages, group: Group, answers: [Difference]) -> List<Fix> {
  keys = keys_of(stages.corrected, stages.kinds, group)
  merge(stages, group.key, sure_merges(keys, group.key, stages.kinds, answers, []))
}

fn merge_all_in(text: Str) -> List<Text> {
  fixes = fixes_for(staged(sheet_of(text)), Group { name: "t", key: [0], members: [1] }, [])
  fixes.map(fix => "{fix.row + 1}: {fix.value}")
}

test "Merge all leaves slips, and keys that don't agree" {
  expect merge_all_in(misspelled_customers) == ["3: Ada Novak", "6: Inés O'Brien"]
  expect merge_all_in(near_misses()) == ["12: TEA-01", "14: Acme, Inc."]
}

test "a key that only agrees with another that's merged is left" {
  rows = "Ann,Ayr\nAnn,Ayr\nann,Ayr\nann,Ely\nANN,Ely"
  expect merge_all_in("Name,City\n{rows}") == ["3: Ann", "4: Ann"]
}

test "merging any two keys, or all, leaves the model's sheet" (
  rows: List<DrawnRow>,
  shape: Shape,
  picks: [(u8, u8); 3],
) {
  var world = World.of(rows, shape)
  (stages, keys) = (staged(world.sheet), world.keys())
  if keys.is_empty() { return }

  for (first, second) in picks {
    expect with_fixes(world.sheet, fixes_for(stages, world.group, world.answers()), true).rows
      == world.rekeyed(key => world.after_merge_all(key))

    (gone, kept) = (copy keys[Int(first) % keys.size], copy keys[Int(second) % keys.size])
    by_hand = merge(stages, world.group.key, Map.of_pairs([(copy gone, copy kept)]))
    expect with_fixes(world.sheet, by_hand, true).rows
      == world.rekeyed(key => if key == gone { copy kept } else { copy key })

    if gone != kept { world.apart.push((gone, kept)) }
  }
}
