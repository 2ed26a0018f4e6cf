// A river's progress board.
import json { Json }
import time { Date }
import server/backend { Now, User }
import ../share/census { Count, Place, Tally }
import ../share/dispatch { EntryId }
import ../share/progress { Progress, Standing }
import ../share/trip { Trip }
import ./access
import ./account
import ./return_trip { Plan }
import ./river { River, Settlement, Stamp }
import ./state { State }

pub data Byline { name: Text, at: Moment }

pub data BoardRow {
  key id: Text,
  place: Place,
  standing: Standing,
  progress: Progress,
  tally: Tally?,
  reported: Byline?,
  stop_day: Date?,
  found: Count?,
  was_called_off: Bool,
  trip_days_as_of_mooring: Int,  // as in Settlement
  is_behind: Bool,  // The boat has left it on the way back, or is making its stop there today.
  last_entry_id: EntryId,
}

// A page that was left open has the older name.
pub BoardRow is Json { trip_days_as_of_mooring as "days_confirmed" }

pub data Board {
  key id: Text,
  trip: Trip,
  is_sample: Bool,
  today: Date,
  team: List<Text>,
  last_heard_at: Moment?,
  rows: List<BoardRow>,  // from the port upward
  plan: Plan,
  approved: Byline?,
}

export query get(user: User, db: State, now: Now, id: Text) -> Board {
  board_for(db, id, access.river(db, user, id), trip.local_day(now))
}

// The board of each river that the user may see.
export query all(user: User, db: State, now: Now) -> List<Board> {
  access.rivers(db, user).map(((id, saved)) => board_for(db, id, saved, trip.local_day(now)))
}

fn board_for(db: State, id: Str, saved: River, today: Date) -> Board {
  Board {
    id,
    trip: saved.trip,
    is_sample: saved.is_sample,
    today,
    team: team_names(db, id),
    last_heard_at: saved.last_heard_at,
    rows: rows_for(db, saved, today),
    plan: return_trip.plan_for(saved, today),
    approved: saved.approval.map(stamp => byline(db, stamp)),
  }
}

fn team_names(db: State, river_id: Str) -> List<Text> {
  members = db.postings.all().keys().filter(id => db.postings.get(id) == river_id)
  members.map(id => account.name_of(db, id))
}

fn rows_for(db: State, saved: River, today: Date) -> List<BoardRow> {
  highest_report = saved.settlements.first_where(it => it.report is not none)?.place.km else 0
  behind = Set.of(saved.boat(today).behind.map(it => it.id))
  var rows = List<BoardRow>()
  for settlement in reverse saved.as_listed(saved.settlements) {
    is_passed = settlement.place.km < highest_report or today >= saved.trip.leaves_on
    rows.push(BoardRow {
      id: settlement.id,
      place: settlement.place,
      standing: standing_of(settlement, is_passed),
      progress: progress_of(settlement),
      tally: settlement.report?.tally,
      reported: settlement.report.map(it => byline(db, it.stamp)),
      stop_day: settlement.stop?.day,
      found: settlement.stop?.found,
      was_called_off: settlement.called_off_on is not none,
      trip_days_as_of_mooring: settlement.trip_days_as_of_mooring,
      is_behind: behind.has(settlement.id),
      last_entry_id: settlement.last_entry_id,
    })
  }

  rows
}

fn standing_of(settlement: Settlement, is_passed: Bool) -> Standing {
  match settlement.report?.tally.absent {
    none => if is_passed { :passed_over } else { :not_reached }
    0 => :all_counted
    _ if settlement.stop is none => :some_absent
    else => if settlement.stop?.found is none { :stop_approved } else { :revisited }
  }
}

fn progress_of(settlement: Settlement) -> Progress {
  // No household is left off the board, or shown on it twice.
  claim result.counted + result.absent + result.unreported == settlement.place.households

  tally = settlement.report?.tally else return Progress { unreported: settlement.place.households }
  found = settlement.stop?.found else 0
  Progress { counted: tally.counted + found, absent: tally.absent - found }
}

pub fn byline(db: State, stamp: Stamp) -> Byline {
  Byline { name: account.name_of(db, stamp.user_id), at: stamp.at }
}
