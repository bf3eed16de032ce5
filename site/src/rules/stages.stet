// The sheet at each stage of its correction.
import unicode
import ./kinds { Kind, type_column }
import ./sheet { Sheet }

// `written` has her fixes, and is trimmed if that's on. `corrected` also has each column respelled
// as its kind is.
pub data Stages { pasted: Sheet, written: Sheet, corrected: Sheet, kinds: List<Kind> }

// Whether a row's key is no longer the one that was pasted. Trimming and respelling aren't changes.
pub fn Stages.has_moved(self, row: Size, key: [Size]) -> Bool {
  key.any(column => {
    pasted = unicode.trim(@pasted.rows[row][column])
    written = unicode.trim(@written.rows[row][column])
    if pasted == written { return false }

    respelled = type_column([pasted, written], @kinds[column]).cells
    respelled[0] != respelled[1]
  })
}
