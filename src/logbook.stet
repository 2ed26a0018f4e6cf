// A river's logbook, which keeps what each entry and each decision replaced. A change that's logged
// is saved here too, so that the river and its logbook agree.
import server/backend { Tx, User }
import server/private_rows { Private }
import ./access
import ./board { Byline }
import ./river { River, Stamp }
import ./state { DatedStop, LogLine, State }

pub type Event = state.Event

// Saves `changed` as the river, and logs the event along with any stop that it has called off.
pub fn save_river(
  edit db: State,
  edit tx: Tx,
  river_id: Str,
  earlier: River,
  take changed: River,
  take event: Event,
) {
  claim db.rivers.row(river_id) == Private(river_id, old changed)
  claim identical(db.postings, (old db).postings)
  claim tx.user_id == (old tx).user_id and tx.role == (old tx).role and tx.now == (old tx).now

  // This follows from the claims above, but the prover doesn't work out by itself what's inside a
  // private row. Without it, `State.rules` isn't proved of the mutations that call this.
  claim if access.may_see(db, tx.user_id, tx.role, river_id) {
    access.river_to_change(db, tx, river_id) == old changed
  }

  write(edit db, edit tx, river_id, event)
  for stop in called_off(earlier, changed) { write(edit db, edit tx, river_id, :called_off(stop)) }

  db.put_river(river_id, changed)
}

pub fn called_off(earlier: River, changed: River) -> List<DatedStop> {
  earlier.settlements.filter_map(was => {
    stop = try was.stop
    if not changed.settlements.any(it => it.id == was.id and it.stop is none) { return none }
    DatedStop { name: was.place.name, day: stop.day }
  })
}

fn write(edit db: State, edit tx: Tx, river_id: Str, take event: Event) {
  line = LogLine { event, stamp: Stamp { user_id: tx.user_id, at: tx.now } }
  db.logbook.insert((river_id, tx.new_id()), Private(river_id, line))
}

pub data Line { key id: Text, event: Event, by: Byline }

// `next` is the cursor for the page of older lines, if there is one.
pub data LogPage { lines: List<Line>, next: Text? }

const page_size = 50

// The newest lines come first, and the first cursor is "".
export query page(user: User, db: State, river_id: Text, cursor: Text) -> LogPage {
  // Each line is from that river's own logbook, which the user may see.
  claim if succeeds { access.may_see(db, user.id, user.role, river_id) }
  claim if succeeds {
    every line in result.lines {
      db.logbook.row((river_id, line.id)) is some(stored)
        and access.open(db, user, stored)?.event == line.event
    }
  }

  _ = access.river(db, user, river_id)
  found = db.logbook.all().under(river_id).reversed().page(cursor, page_size, (key, stored) => {
    line = try access.open(db, user, stored)
    Line { id: key.1, event: line.event, by: board.byline(db, line.stamp) }
  })

  LogPage { lines: found.items, next: found.next }
}
