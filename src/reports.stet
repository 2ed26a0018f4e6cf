// Takes in what a team sends from the field.
import server/backend { Tx }
import ../share/dispatch { Dispatch }
import ./access
import ./logbook
import ./river { Stamp }
import ./state { State }

export mutation file(edit db: State, edit tx: Tx, sent: Dispatch) {
  saved = access.river_to_change(db, tx, sent.river_id)
  var changed = saved
  is_new = changed.file(sent, Stamp { user_id: tx.user_id, at: tx.now })
  if not is_new { return }

  name = saved.settlements[saved.index_of(sent.settlement_id)].place.name
  spec to_save = changed
  logbook.save(edit db, edit tx, sent.river_id, saved, changed, :entered(name, sent.entry))
  prove access.river_to_change(db, tx, sent.river_id) == to_save
}
