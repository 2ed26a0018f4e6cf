// What a team sends from the field. It may arrive late, or more than once.
import json { Json }
import ./census { Count, Tally }

// A second visit says how many of the absent households it counted.
pub type Entry = report(Tally) | withdrawal | second_visit(Count)

pub Entry is Json

// The page makes up an id for each entry. A settlement that has had none has "".
pub type EntryId = Text where it.size <= 64

// `follows` is the last entry for the settlement that the sender knew of. If there has been another
// since, the dispatch is refused, so it can't undo work that its sender never saw.
pub data Dispatch {
  id: EntryId,
  follows: EntryId,
  river_id: Text,
  settlement_id: Text,
  entry: Entry,
}

pub Dispatch is Json

// The code of that refusal.
pub const overtaken = "overtaken"
