// Takes in what a team sends from the field.
import server/backend { Tx }
import ../share/dispatch { Dispatch }
import ./access
import ./river { Stamp }
import ./state { State }

export mutation file(edit db: State, edit tx: Tx, sent: Dispatch) {
  var saved = access.river_to_change(db, tx, sent.river_id)
  if saved.file(sent, Stamp { user_id: tx.user_id, at: tx.now }) {
    db.put_river(sent.river_id, saved)
  }
}
