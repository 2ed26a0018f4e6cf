// The plan for a river's return trip, its approval, and the boat's position.
import calls { Seen }
import time { Date }
import server/backend { Now, Staff, Tx, User }
import ../share/basis { Basis }
import ../share/planner { Choice }
import ../share/trip { Position }
import ./access
import ./logbook
import ./river { River, Stamp }
import ./state { DatedStop, State }

// A plan awaits approval when there's news since the last one, and the suggestion would do better.
pub data Plan { basis: Basis, suggested: List<Choice>, awaits_approval: Bool }

pub fn plan_for(saved: River, today: Date) -> Plan {
  claim result.basis == saved.basis(today)
  claim result.suggested == saved.outlook(today).suggestion().map(it => it.choice())

  seen = saved.basis(today)
  suggested = seen.outlook.suggestion().map(it => it.choice())
  is_better = seen.would_gain_by(seen.bookings_at(suggested))
  Plan { basis: seen, suggested, awaits_approval: saved.has_news and is_better }
}

export mutation approve(
  _: Staff,
  edit db: State,
  edit tx: Tx,
  river_id: Text,
  seen: Seen<Basis>,
  choices: List<Choice>,
) {
  saved = access.river_to_change(db, tx, river_id)
  check_is_current(seen, saved, tx.now)

  var changed = saved
  changed.approve(choices, Stamp { user_id: tx.user_id, at: tx.now })
  logbook.save_river(edit db, edit tx, river_id, saved, changed, :approved(dated_stops(changed)))
}

// Nothing calls this. It has the claims of `approve`, which would swamp the proof of the store's
// rules if they stood there.
pub fn approve_saves_what_was_shown(
  staff: Staff,
  edit db: State,
  edit tx: Tx,
  river_id: Text,
  seen: Seen<Basis>,
  choices: List<Choice>,
) {
  // It's taken just when the supervisor's screen was up to date, and the stops are allowed.
  claim if access.river_to_change(old db, old tx, river_id) returns earlier {
    succeeds
      == (seen.value == earlier.basis(trip.local_day(tx.now))
        and seen.value.outlook.allows(choices))
  }

  // The stops that are saved ahead of the boat have the dates and numbers that the supervisor was
  // shown, whatever has happened since.
  claim if succeeds {
    boat = access.river_to_change(old db, old tx, river_id).boat(trip.local_day(tx.now))
    approved = access.river_to_change(db, tx, river_id)
    boat.behind.size <= approved.settlements.size
      and river.booked(approved.settlements[boat.behind.size..])
        == seen.value.timetable_for(choices)
  }

  approve(staff, edit db, edit tx, river_id, seen, choices)
}

// Turns the suggestion down. Approving the same stops anew wouldn't do, since that moves any that
// could now be sooner.
export mutation keep_stops(
  _: Staff,
  edit db: State,
  edit tx: Tx,
  river_id: Text,
  seen: Seen<Basis>,
) {
  // It's taken just when the supervisor's screen was up to date, and changes no stop or report.
  claim if access.river_to_change(old db, old tx, river_id) returns earlier {
    succeeds == (seen.value == earlier.basis(trip.local_day(tx.now)))
  }

  claim if succeeds {
    access.river_to_change(db, tx, river_id).settlements
      == access.river_to_change(old db, old tx, river_id).settlements
  }

  saved = access.river_to_change(db, tx, river_id)
  check_is_current(seen, saved, tx.now)

  kept = River { ..saved, approval: Stamp { user_id: tx.user_id, at: tx.now }, has_news: false }
  logbook.save_river(edit db, edit tx, river_id, saved, kept, :approved(dated_stops(saved)))
}

fn check_is_current(seen: Seen<Basis>, saved: River, now: Moment) {
  seen.check_unchanged(
    saved.basis(trip.local_day(now)),
    message: "The trip has changed since you saw it. Look at the stops again before you approve them.",
  )
}

fn dated_stops(saved: River) -> List<DatedStop> {
  saved.settlements.filter_map(it => DatedStop { name: it.place.name, day: try it.stop?.day })
}

// The stops that this position would call off. It's refused whenever the position would be.
export query try_position(
  staff: Staff,
  db: State,
  now: Now,
  river_id: Text,
  position: Position,
) -> List<DatedStop> {
  saved = access.river(db, User.of_staff(staff), river_id)
  var changed = copy saved
  changed.set_position(position, trip.local_day(now))
  logbook.called_off(saved, changed)
}

// `warned_of` has the stops that the supervisor was told it would call off.
export mutation set_position(
  _: Staff,
  edit db: State,
  edit tx: Tx,
  river_id: Text,
  position: Position,
  warned_of: List<DatedStop>,
) {
  saved = access.river_to_change(db, tx, river_id)
  var changed = saved
  changed.set_position(position, trip.local_day(tx.now))
  if logbook.called_off(saved, changed) != warned_of {
    fail calls.invalid(
      "The stops have changed meanwhile. Save again to see which would be called off."
    )
  }

  logbook.save_river(edit db, edit tx, river_id, saved, changed, :position_given(position))
}
