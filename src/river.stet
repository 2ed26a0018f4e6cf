// All that's saved about one river. It's a single row, so that the census's rules can be conditions
// on its type, which no mutation can skip.
must only panic explicitly

part approval
part approval_proof
part best_plan
part boat
part fieldwork
part offer
part position
part promises
part refit
part register
part stops
part trip_change

import bytes { Bytes }
import calls
import time { Date }
import unicode
import ../share/basis { Basis, Booking }
import ../share/census { Count, Group, Place, Tally }
import ../share/dispatch { Dispatch, EntryId }
import ../share/findings { Findings }
import ../share/planner { Call, Candidate, Choice, Outlook, Wait }
import ../share/trip { Km, Mooring, Position, SpareDays, Trip }

// Who did something, and when.
pub data Stamp { user_id: Text, at: Moment }

pub data Report { tally: Tally, stamp: Stamp } where tally.is_joined()

// A second stop that a supervisor has approved. Once the team has been there, `found` is how many
// of the absent households it counted.
pub data Stop { day: Date, found: Count? = none }

pub data Settlement {
  id: Text,
  place: Place,
  report: Report? = none,
  stop: Stop? = none,
  called_off_on: Date? = none,  // The boat may have been waiting here for a stop until then.
  last_entry_id: EntryId = "",
  // The spare days that were gone after the boat's stop or wait here, as of the river's `mooring`.
  // The route starts there, so it can't tell.
  trip_days_as_of_mooring: SpareDays = 0,
} where adds_up(place, report) and suits(stop, report)

// Saved rivers have the older name.
pub Settlement is Bytes { trip_days_as_of_mooring as "days_confirmed" }

// The settlements are in the order that the boat passes them on its way back. An approval puts
// those at one km in the order of their stops.
pub data River {
  trip: Trip,
  settlements: List<Settlement> = [],
  last_heard_at: Moment? = none,  // when the last entry came in
  approval: Stamp? = none,
  // Something that bears on the stops has changed since they were approved.
  has_news: Bool = false,
  is_sample: Bool = false,
  mooring: Mooring? = none,  // the last position that the timetable runs on from
  confirmation: Mooring? = none,  // a position since then that only confirmed the timetable
  listed: List<Text> = [],  // the settlements' ids as they were listed, as of the last approval
}
  where is_downstream(trip, settlements)
    and (mooring?.trip_days_used else 0) <= trip.spare_days
    and stops_fit(trip.onward_from(mooring), settlements)
    and days_stay_used(trip, mooring, settlements)

// The part of the trip that the timetable now follows.
pub fn River.route(self) -> Trip { @trip.onward_from(@mooring) }

fn River.last_position(self) -> Mooring? { trip.last_position(@mooring, @confirmation) }

// Some of its settlements, downstream, with those at one km in the order that they were listed
// there.
pub fn River.as_listed(self, settlements: [Settlement]) -> List<Settlement> {
  claim is_permutation(result, settlements)

  var places = Map<Text, Int>()
  for i, id in @listed { places[id] = i }

  settlements.sorted_by(it => (-it.place.km, places.get(it.id) else @listed.size))
}

fn adds_up(place: Place, report: Report?) -> Bool {
  tally = report?.tally else return true
  tally.counted + tally.absent == place.households
}

fn suits(stop: Stop?, report: Report?) -> Bool {
  planned = stop else return true
  tally = report?.tally else return false
  tally.is_home_by(planned.day) and (planned.found else 0) <= tally.absent
}

fn is_downstream(route: Trip, settlements: [Settlement]) -> Bool {
  every i, upper in settlements {
    upper.place.km <= route.turn_km
      and every j in i + 1..settlements.size { settlements[j].place.km <= upper.place.km }
  }
}

// Each stop has a spare day to itself, and one further down has a later one. A stop from before the
// route began is at or above its start, and `days_stay_used` has its spare day.
fn stops_fit(route: Trip, settlements: [Settlement]) -> Bool {
  every i, upper in settlements {
    match upper.route_days_before_stop(route) {
      none => true
      some(before) => before < route.spare_days
        and (if before < 0 {
          upper.place.km >= route.turn_km
        } else {
          upper.place.km <= route.turn_km
        })
        and every j in i + 1..settlements.size { settlements[j].stops_after(route, before) }
    }
  }
}

// Each stop from before the mooring was made, on a day of its own among those that it has as used.
fn days_stay_used(whole: Trip, mooring: Mooring?, settlements: [Settlement]) -> Bool {
  last = mooring else return settlements.all(
    it => it.trip_days_as_of_mooring == 0 and not it.stops_before(whole.leaves_on)
  )
  sails_on = last.position.sails_on
  every i, upper in settlements {
    upper.trip_days_as_of_mooring <= last.trip_days_used
      and (not upper.stops_before(sails_on)
        or (not upper.has_no_stop_by(last.day)
          and upper.trip_days_as_of_mooring > 0
          and every j in i + 1..settlements.size {
            not settlements[j].stops_before(sails_on)
              or settlements[j].trip_days_as_of_mooring > upper.trip_days_as_of_mooring
          }))
  }
}

fn Settlement.stops_before(self, day: Date) -> Bool { @stop is some(stop) and stop.day < day }

fn Settlement.stops_after(self, route: Trip, route_days_used: Int) -> Bool {
  before = @route_days_before_stop(route) else return true
  before > route_days_used
}

// The spare days that are gone when the stop here begins, or none if there's no stop.
fn Settlement.route_days_before_stop(self, route: Trip) -> Int? {
  route.days_used_by(@place.km, try @stop?.day)
}

// An entry or an approval names its settlement by id, and mustn't land on another.
// `State.invariants` checks this of every saved river.
pub fn River.has_distinct_ids(self) -> Bool {
  claim if result { ids_differ(@settlements) }

  var seen = Set<Text>()
  for settlement in @settlements {
    if seen.has(settlement.id) { return false }
    seen.add(settlement.id)
  }

  true
}

pub spec fn ids_differ(settlements: [Settlement]) -> Bool {
  every i, upper in settlements {
    every j in i + 1..settlements.size { settlements[j].id != upper.id }
  }
}

pub fn River.index_of(self, id: Str) -> Size {
  claim if succeeds { result < @settlements.size and @settlements[result].id == id }

  @settlements.find_where(it => it.id == id)
    else fail calls.not_found("That settlement has been removed.")
}
