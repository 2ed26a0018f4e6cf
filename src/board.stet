// A river's progress board.
import server/backend { User }
import ../share/census { Place, Tally }
import ../share/dispatch { EntryId }
import ../share/progress { Progress, Standing }
import ../share/trip { Trip }
import ./access
import ./account
import ./river { River, Settlement, Stamp }
import ./state { State }

pub data Byline { name: Text, at: Moment }

pub data BoardRow {
  key id: Text,
  place: Place,
  standing: Standing,
  progress: Progress,
  tally: Tally?,
  reported: Byline?,
  last_entry_id: EntryId,
}

// The rows go from the port upward.
pub data Board { key id: Text, trip: Trip, rows: List<BoardRow> }

export query get(user: User, db: State, id: Text) -> Board {
  board_for(db, id, access.river(db, user.id, user.role, id))
}

fn board_for(db: State, id: Str, saved: River) -> Board {
  km_reached = saved.settlements.first_where(it => it.report is not none)?.place.km else 0
  rows = saved.settlements.reversed().map(settlement => BoardRow {
    id: settlement.id,
    place: settlement.place,
    standing: standing_of(settlement, km_reached),
    progress: progress_of(settlement),
    tally: settlement.report?.tally,
    reported: settlement.report.map(it => byline(db, it.stamp)),
    last_entry_id: settlement.last_entry_id,
  })

  Board { id, trip: saved.trip, rows }
}

fn standing_of(settlement: Settlement, km_reached: Int) -> Standing {
  match settlement.report?.tally.absent {
    none => if settlement.place.km < km_reached { :passed_over } else { :not_reached }
    0 => :all_counted
    else => :some_absent
  }
}

fn progress_of(settlement: Settlement) -> Progress {
  // No household is left off the board, or shown on it twice.
  claim result.counted + result.absent + result.unreported == settlement.place.households

  tally = settlement.report?.tally else return Progress { unreported: settlement.place.households }
  Progress { counted: tally.counted, absent: tally.absent }
}

fn byline(db: State, stamp: Stamp) -> Byline {
  Byline { name: account.name_of(db, stamp.user_id), at: stamp.at }
}
