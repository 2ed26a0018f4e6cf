// A river's progress board.
import server/backend { User }
import ../share/census { Place, Tally }
import ../share/dispatch { EntryId }
import ../share/trip { Trip }
import ./access
import ./account
import ./river { Settlement, Stamp }
import ./state { State }

pub data Byline { name: Text, at: Moment }

pub data BoardRow {
  key id: Text,
  place: Place,
  tally: Tally?,
  reported: Byline?,
  last_entry_id: EntryId,
}

// The rows go from the port upward.
pub data Board { id: Text, trip: Trip, rows: List<BoardRow> }

export query get(user: User, db: State, id: Text) -> Board {
  saved = access.river(db, user.id, user.role, id)
  Board { id, trip: saved.trip, rows: saved.settlements.reversed().map(it => row_for(db, it)) }
}

fn row_for(db: State, settlement: Settlement) -> BoardRow {
  BoardRow {
    id: settlement.id,
    place: settlement.place,
    tally: settlement.report?.tally,
    reported: settlement.report.map(it => byline(db, it.stamp)),
    last_entry_id: settlement.last_entry_id,
  }
}

fn byline(db: State, stamp: Stamp) -> Byline {
  Byline { name: account.name_of(db, stamp.user_id), at: stamp.at }
}
