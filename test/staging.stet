// Corrects a sheet as state.stet does, for the scripts here and for the tests of the rules.
import ../site/src/rules/corrections { Fix, TypedSheet, with_fixes, with_kinds }
import ../site/src/rules/doubts
import ../site/src/rules/kinds { Kind }
import ../site/src/rules/sheet { Sheet }
import ../site/src/rules/stages { Stages }

// `chosen` has the kinds that she has chosen, or is empty if she has chosen none.
pub fn corrected(
  pasted: Sheet,
  fixes: [Fix] = [],
  trims: Bool = true,
  chosen: [Kind?] = [],
) -> TypedSheet {
  kinds: List<Kind?> = if chosen.is_empty() {
    List.filled(pasted.width(), none)
  } else {
    chosen.list()
  }

  with_kinds(with_fixes(pasted, fixes, trims), kinds, doubts.in_sheet(pasted))
}

pub fn staged(
  pasted: Sheet,
  fixes: [Fix] = [],
  trims: Bool = true,
  chosen: [Kind?] = [],
) -> Stages {
  typed = corrected(pasted, fixes: fixes, trims: trims, chosen: chosen)
  Stages {
    pasted,
    written: with_fixes(pasted, fixes, trims),
    corrected: typed.sheet,
    kinds: typed.kinds,
  }
}
