// All that's saved about one river. It's a single row, so that the census's rules can be conditions
// on its type, which no mutation can skip.
must only panic explicitly

part best_plan
part fieldwork
part promises
part register
part stops
part stops_proof
part trip_change

import calls
import time { Date }
import unicode
import ../share/basis { Basis, Booking }
import ../share/census { Count, Households, Place, Tally }
import ../share/dispatch { Dispatch, EntryId }
import ../share/planner { Candidate, Outlook }
import ../share/trip { Trip }

// Who did something, and when.
pub data Stamp { user_id: Text, at: Moment }

pub data Report { tally: Tally, stamp: Stamp }

// A second stop that a supervisor has approved. Once the team has been there, `found` is how many
// of the absent households it counted.
pub data Stop { day: Date, found: Count? = none }

pub data Settlement {
  id: Text,
  place: Place,
  report: Report? = none,
  stop: Stop? = none,
  called_off_on: Date? = none,  // The boat may have been waiting here for a stop until then.
  last_entry_id: EntryId = "",
} where adds_up(place, report) and suits(stop, report)

// The settlements are in the order that the boat passes them on its way back.
pub data River {
  trip: Trip,
  settlements: List<Settlement> = [],
  last_heard_at: Moment? = none,  // when the last entry came in
  approval: Stamp? = none,
  // Something that bears on the stops has changed since they were approved.
  has_news: Bool = false,
  is_sample: Bool = false,
} where is_downstream(trip, settlements) and stops_fit(trip, settlements)

fn adds_up(place: Place, report: Report?) -> Bool {
  tally = report?.tally else return true
  tally.counted + tally.absent == place.households
}

fn suits(stop: Stop?, report: Report?) -> Bool {
  planned = stop else return true
  tally = report?.tally else return false
  tally.is_home_by(planned.day) and (planned.found else 0) <= tally.absent
}

fn is_downstream(route: Trip, settlements: [Settlement]) -> Bool {
  every i, upper in settlements {
    upper.place.km <= route.turn_km
      and every j in i + 1..settlements.size { settlements[j].place.km <= upper.place.km }
  }
}

// Each stop has a spare day to itself, and one further down has a later one.
fn stops_fit(route: Trip, settlements: [Settlement]) -> Bool {
  every i, upper in settlements {
    match upper.days_before_stop(route) {
      none => true
      some(before) => 0 <= before < route.spare_days
        and every j in i + 1..settlements.size { settlements[j].stops_after(route, before) }
    }
  }
}

fn Settlement.stops_after(self, route: Trip, days_used: Int) -> Bool {
  before = @days_before_stop(route) else return true
  before > days_used
}

// The spare days that are gone when the stop here begins, or none if there's no stop.
fn Settlement.days_before_stop(self, route: Trip) -> Int? {
  route.days_used_by(@place.km, try @stop?.day)
}

// An entry or an approval names its settlement by id, and mustn't land on another.
// `State.invariants` checks this of every saved river.
pub fn River.has_distinct_ids(self) -> Bool {
  claim if result { ids_differ(@settlements) }

  var seen = Set<Text>()
  for settlement in @settlements {
    if seen.has(settlement.id) { return false }
    seen.add(settlement.id)
  }

  true
}

pub spec fn ids_differ(settlements: [Settlement]) -> Bool {
  every i, upper in settlements {
    every j in i + 1..settlements.size { settlements[j].id != upper.id }
  }
}

pub fn River.index_of(self, id: Str) -> Size {
  claim if succeeds { result < @settlements.size and @settlements[result].id == id }

  @settlements.find_where(it => it.id == id)
    else fail calls.not_found("That settlement has been removed.")
}
