// The plan for a river's return trip, and its approval.
import calls { Seen }
import time { Date }
import server/backend { Staff, Tx }
import ../share/planner { Outlook }
import ../share/trip { Trip }
import ./access
import ./logbook
import ./river { River, Stamp }
import ./state { DatedStop, State }

pub data Booking { id: Text, day: Date }

// All that a supervisor's choice of stops depends on. `booked` has the approved stops that are
// still ahead of the boat.
pub data Basis { trip: Trip, outlook: Outlook, booked: List<Booking> }

// A plan awaits approval when there's news since the last one, and the suggestion would catch more.
pub data Plan { basis: Basis, suggested_ids: List<Text>, awaits_approval: Bool }

pub fn plan_for(saved: River, today: Date) -> Plan {
  basis = basis_for(saved, today)
  suggested = basis.outlook.suggestion()
  booked = basis.outlook.stops_at(basis.booked.map(it => it.id))
  Plan {
    basis,
    suggested_ids: suggested.map(it => it.id),
    awaits_approval: saved.has_news and planner.households(suggested) > planner.households(booked),
  }
}

fn basis_for(saved: River, today: Date) -> Basis {
  ahead = saved.settlements[saved.boat(today).next..]
  booked = ahead.filter_map(it => Booking { id: it.id, day: try it.stop?.day })
  Basis { trip: saved.trip, outlook: saved.outlook(today), booked }
}

export mutation approve(
  _: Staff,
  edit db: State,
  edit tx: Tx,
  river_id: Text,
  seen: Seen<Basis>,
  stop_ids: List<Text>,
) {
  saved = access.river_to_change(db, tx, river_id)
  seen.check_unchanged(
    basis_for(saved, trip.local_day(tx.now)),
    message: "The trip has changed since you saw it. Look at the stops again before you approve them.",
  )

  var changed = saved
  changed.approve(stop_ids, Stamp { user_id: tx.user_id, at: tx.now })
  stops =
    changed.settlements.filter_map(it => DatedStop { name: it.place.name, day: try it.stop?.day })
  logbook.save(edit db, edit tx, river_id, saved, changed, :approved(stops))
}
