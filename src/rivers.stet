// The list of rivers.
import server/backend { Staff, Tx, User }
import server/private_rows { Private }
import ../share/trip { Trip }
import ./access
import ./river { River }
import ./state { State }

pub data ListedRiver { key id: Text, trip: Trip, is_sample: Bool }

export query list(user: User, db: State) -> List<ListedRiver> {
  access.rivers(db, user)
    .map(((id, saved)) => ListedRiver { id, trip: saved.trip, is_sample: saved.is_sample })
}

// Returns the new river's id.
export mutation add(_: Staff, edit db: State, edit tx: Tx, trip: Trip) -> Text {
  id = tx.new_id()
  db.rivers.insert(id, Private(id, River { trip }))
  id
}
