// What a supervisor decides from, and the dates that a choice of stops would get. The page shows
// those dates, and the server is proved to approve the same ones.
import time { Date }
import ./planner { Candidate, Outlook }
import ./trip { Mooring, Trip }

pub data Booking { id: Text, day: Date }

// All that a supervisor's choice of stops depends on. `trip` runs on from the mooring, if there is
// one, and `booked` has the approved stops that are still ahead of the boat.
pub data Basis { trip: Trip, mooring: Mooring?, outlook: Outlook, booked: List<Booking> }

// The stops that approving `ids` would make. It goes on past the spare days, so that the page can
// show how far over they run.
pub fn Basis.bookings_at(self, ids: [Text]) -> List<Booking> {
  claim result == @timetable_for(ids)

  stops = @outlook.stops_at(ids)
  var bookings = List<Booking>(), used: Int = @outlook.days_used
  for i, stop in stops {
    invariant used == planner.days_gone(stops[..i], @outlook.days_used)
    invariant bookings == timetable(@trip, stops[..i], @outlook.days_used)

    proof planner.days_gone_add_up(stops[..i], [stop], @outlook.days_used)
    used = stop.days_after(used)
    bookings.push(Booking { id: stop.id, day: @trip.day_at(stop.km, used - 1) })
  }

  bookings
}

pub spec fn Basis.timetable_for(self, ids: [Text]) -> [Booking] {
  timetable(@trip, @outlook.stops_at(ids), @outlook.days_used)
}

// Each stop is on the last of the spare days that are gone when the boat leaves it.
pub spec fn timetable(route: Trip, stops: [Candidate], days_used: Int) -> [Booking] {
  last = stops.last() else return []
  day = route.date_at(last.km, planner.days_gone(stops, days_used) - 1)
  timetable(route, stops[..stops.size - 1], days_used) + [Booking { id: last.id, day }]
}
