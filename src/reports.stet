// Takes in what a team sends from the field.
import server/backend { Tx }
import ../share/census { Count, TallyV1 }
import ../share/dispatch { Dispatch, Entry, EntryId }
import ./access
import ./logbook
import ./river { Stamp }
import ./state { State }

export mutation submit(edit db: State, edit tx: Tx, sent: Dispatch) {
  // An entry may wait days for its reply, and would otherwise hold up every link meanwhile. The
  // outbox sends one at a time, which keeps them in order.
  run in background

  take_in(edit db, edit tx, sent)
}

fn take_in(edit db: State, edit tx: Tx, sent: Dispatch) {
  saved = access.river_to_change(db, tx, sent.river_id)
  var changed = saved
  is_new = changed.take_entry(sent, Stamp { user_id: tx.user_id, at: tx.now })
  if not is_new { return }

  name = saved.settlements[saved.index_of(sent.settlement_id)].place.name
  entry = if sent.entry is :report(tally) { Entry.report(tally.joined()) } else { sent.entry }
  logbook.save_river(edit db, edit tx, sent.river_id, saved, changed, :entered(name, entry))
}

// ## Only for pages from before there were groups
// A boat leaves its page open, and it would set a waiting entry aside as refused if any name below
// changed. Today's page calls `submit`.

pub type EntryV1 = report(TallyV1) | withdrawal | second_visit(Count)

pub data DispatchV1 {
  id: EntryId,
  follows: EntryId,
  river_id: Text,
  settlement_id: Text,
  entry: EntryV1,
}

export mutation file(edit db: State, edit tx: Tx, sent: DispatchV1) {
  DispatchV1 { id, follows, river_id, settlement_id, entry } = sent
  upgraded: Entry = match entry {
    :report(tally) => :report(tally.as_one_group())
    :withdrawal => :withdrawal
    :second_visit(found) => :second_visit(found)
  }

  take_in(edit db, edit tx, Dispatch { id, follows, river_id, settlement_id, entry: upgraded })
}
