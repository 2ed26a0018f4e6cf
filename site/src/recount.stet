// A second visit adds to a report's counted. If the report is then raised too, nothing can tell
// whether those are the same households, so its writer is asked.
import widgets/dialog
import ../../share/census { Tally }
import ../../src/board { BoardRow }

// Whether to send that correction. It asks nothing of one that the visit leaves no room for, which
// can't be saved.
pub fn confirm(row: BoardRow, corrected: Tally) -> Bool {
  (some(tally), some(found)) = (row.tally, row.found) else return true
  if found == 0 or corrected.counted <= tally.counted or corrected.absent < found { return true }
  total = corrected.counted + found
  await dialog.confirm(
    "Are these other households?",
    detail: "The second visit already adds {found}. The board would then count {total} at {row.place.name}, up from {tally.counted + found}. Go back if they're the same households.",
    accept: "Count {total}",
    decline: "Go back",
  )
}
