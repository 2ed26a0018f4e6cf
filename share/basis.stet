// What a supervisor decides from, and the dates and numbers that a choice of stops would get. The
// page shows those, and the server is proved to approve the same ones.
import json { Json }
import time { Date }
import ./planner { Call, Choice, Outlook }
import ./trip { Km, Mooring, Trip }

// A stop with its date, and the households that it catches.
pub data Booking { id: Text, km: Km, day: Date, caught: Int }

// All that a supervisor's choice of stops depends on. `booked` has the approved stops that are
// still ahead of the boat.
pub data Basis {
  route: Trip,
  mooring: Mooring?,
  confirmation: Mooring? = none,  // a position since then that only confirmed the timetable
  outlook: Outlook,
  booked: List<Booking>,
}

// A page that was left open has the older name.
pub Basis is Json { route as "trip" }

pub fn Basis.last_position(self) -> Mooring? { trip.last_position(@mooring, @confirmation) }

// The stops that approving these would make. It goes on past the spare days, so that the page can
// show how far over they run.
pub fn Basis.bookings_at(self, choices: [Choice]) -> List<Booking> {
  claim result == @timetable_for(choices)

  stops = @outlook.stops_at(choices)
  var bookings = List<Booking>(), used: Int = @outlook.route_days_used
  for i, stop in stops {
    invariant used == planner.route_days_after(stops[..i], @outlook.route_days_used)
    invariant bookings == timetable(@route, stops[..i], @outlook.route_days_used)

    proof planner.route_days_add_up(stops[..i], [stop], @outlook.route_days_used)
    used = stop.wait.route_days_after(used)
    bookings.push(booking(stop, @route.day_at(stop.at.km, used - 1)))
  }

  bookings
}

fn booking(stop: Call, day: Date) -> Booking {
  Booking { id: stop.at.id, km: stop.at.km, day, caught: stop.at.caught_on(day) }
}

// Whether these stops catch more than the approved ones, or as many in fewer spare days.
pub fn Basis.would_gain_by(self, stops: [Booking]) -> Bool {
  (caught(stops), @route_days_after(@booked)) > (caught(@booked), @route_days_after(stops))
}

fn caught(stops: [Booking]) -> Int { stops.sum(it => it.caught) }

fn Basis.route_days_after(self, stops: [Booking]) -> Int {
  last = stops.last() else return @outlook.route_days_used
  @route.days_used_by(last.km, last.day) + 1
}

pub spec fn Basis.timetable_for(self, choices: [Choice]) -> [Booking] {
  timetable(@route, @outlook.stops_at(choices), @outlook.route_days_used)
}

// Each stop is on the last of the spare days that are gone when the boat leaves it.
pub spec fn timetable(route: Trip, stops: [Call], route_days_used: Int) -> [Booking] {
  last = stops.last() else return []
  day = route.date_at(last.at.km, planner.route_days_after(stops, route_days_used) - 1)
  timetable(route, stops[..stops.size - 1], route_days_used) + [booking(last, day)]
}
