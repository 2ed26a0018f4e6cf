// What a supervisor does to set a river up.
import calls { Edit, Seen }
import time { Date }
import server/backend { Now, Staff, Tx, User }
import ../share/census { Place }
import ../share/findings { Findings }
import ../share/trip { Trip }
import ./access
import ./logbook
import ./state { Correction, State }

pub data Listing { key id: Text, place: Place }

pub data Setup {
  trip: Trip,
  is_sample: Bool,
  today: Date,
  listings: List<Listing>,
  findings: Map<Text, Findings>,  // by id, for the settlements that have a report
  may_remove: Bool,
}

// The settlements are listed from the port upward.
export query get(staff: Staff, db: State, now: Now, river_id: Text) -> Setup {
  saved = access.river(db, User.of_staff(staff), river_id)
  listings =
    saved.as_listed(saved.settlements).reversed().map(it => Listing { id: it.id, place: it.place })
  var findings = Map<Text, Findings>()
  for settlement in saved.settlements {
    if settlement.findings() is some(reported) { findings[settlement.id] = reported }
  }

  Setup {
    trip: saved.trip,
    is_sample: saved.is_sample,
    today: trip.local_day(now),
    listings,
    findings,
    may_remove: saved.may_be_removed(),
  }
}

export mutation set_trip(
  _: Staff,
  edit db: State,
  edit tx: Tx,
  river_id: Text,
  change: Edit<Trip>,
) -> Trip {
  saved = access.river_to_change(db, tx, river_id)
  new_trip = change.over(saved.trip)
  if new_trip != saved.trip {
    var changed = saved
    changed.set_trip(new_trip, trip.local_day(tx.now))
    logbook.save_river(edit db, edit tx, river_id, saved, changed, :trip_changed(new_trip))
  }

  new_trip
}

// If one of them is refused, none is added.
export mutation add_places(
  _: Staff,
  edit db: State,
  edit tx: Tx,
  river_id: Text,
  places: List<Place>,
) {
  var saved = access.river_to_change(db, tx, river_id)
  spec earlier = saved
  for place in places {
    invariant saved.trip == earlier.trip and saved.keeps_made_stops(earlier, trip.local_day(tx.now))

    saved.add_settlement(tx.new_id(), place)
  }

  db.put_river(river_id, saved)
}

// `seen` has the findings from which the supervisor was shown what a new total would do.
export mutation set_place(
  _: Staff,
  edit db: State,
  edit tx: Tx,
  river_id: Text,
  id: Text,
  change: Edit<Place>,
  // allow(unchecked-edit): a page from before the form showed the findings sends none.
  seen: Seen<Findings?> = Seen.of(none),
) -> Place {
  // A new total does to the report and the stop just what the supervisor was shown.
  claim if succeeds {
    river_was = access.river_to_change(old db, old tx, river_id)
    shown = river_was.settlements[river_was.index_of(id)]
    (result.households == shown.place.households or seen.value == shown.findings())
      and any settlement in access.river_to_change(db, tx, river_id).settlements {
        settlement.is_corrected_from(shown, result, trip.local_day(tx.now))
      }
  }

  saved = access.river_to_change(db, tx, river_id)
  earlier = saved.settlements[saved.index_of(id)]
  place = change.over(earlier.place)
  (was, now) = (earlier.place.households, place.households)
  if now != was {
    seen.check_unchanged(
      earlier.findings(),
      message: "Its report or its stop has changed since you saw it. Look at the absent again before you save.",
    )
  }

  var changed = saved
  changed.set_place(id, place, trip.local_day(tx.now))
  if now != was and changed.settlements[changed.index_of(id)].findings() is some(findings) {
    correction = Correction { name: place.name, was, now, findings }
    logbook.save_river(edit db, edit tx, river_id, saved, changed, :total_corrected(correction))
  } else {
    db.put_river(river_id, changed)
  }

  place
}

export mutation remove_place(
  _: Staff,
  edit db: State,
  edit tx: Tx,
  river_id: Text,
  seen: Seen<Listing>,
) {
  var saved = access.river_to_change(db, tx, river_id)
  id = seen.value.id
  seen.check_unchanged(Listing { id, place: saved.settlements[saved.index_of(id)].place })
  saved.remove_settlement(id)
  db.put_river(river_id, saved)
}

// For a sample, or a river that was added by mistake.
export mutation remove_river(_: Staff, edit db: State, edit tx: Tx, river_id: Text) {
  if not access.river_to_change(db, tx, river_id).may_be_removed() {
    fail calls.invalid("A river can only be removed while it has no settlements.")
  }

  db.rivers.remove(river_id)
  for key in db.logbook.all().under(river_id).keys() { db.logbook.remove(key) }
  for person_id in db.postings.all().keys() {
    if db.postings.get(person_id) == river_id { db.postings.remove(person_id) }
  }
}
