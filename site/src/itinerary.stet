// Lays the return trip out by date, with the approved stops or with ones that are being tried.
import time { Date }
import ../../share/basis { Basis, Booking }
import ../../share/planner { Candidate, Choice }
import ../../src/board { Board, BoardRow }

// One settlement on the way down. `arrives_on` is none once it's behind the boat. `is_under_way`
// says that its stop is today, and that the visit has yet to be recorded.
pub data Leg {
  key id: Text,
  row: BoardRow,
  candidate: Candidate?,
  arrives_on: Date?,
  stop_day: Date?,
  is_under_way: Bool,
}

// The days from the boat's arrival here to its stop.
pub fn Leg.length_of_wait(self) -> Int {
  (some(arrival), some(stop)) = (@arrives_on, @stop_day) else return 0
  time.days_between(arrival, stop)
}

// The households that its stop catches.
pub fn Leg.caught(self) -> Int {
  (some(tally), some(day)) = (@row.tally, @stop_day) else return 0
  tally.home_by(day)
}

pub type DayUse = stop | wait | free

// `bookings` are the stops ahead of the boat. `days` has each spare day, and more if they run over.
pub data Itinerary {
  legs: List<Leg>,
  bookings: List<Booking>,
  days: List<DayUse>,
  trip_days_used: Int,
  ends_on: Date,
}

pub fn Itinerary.stops_ahead(self) -> List<Leg> {
  @legs.filter(leg => leg.stop_day is not none and not leg.row.is_behind)
}

// A stop that waits for the last group that's home by `day`, or else for the earliest. Returns none
// if the settlement has no group on offer.
pub fn choice_by(seen: Basis, id: Str, day: Date?) -> Choice? {
  waits = try seen.outlook.candidates.first_where(it => it.id == id)?.waits
  awaited = waits.last_where(it => day is some(by) and it.home_on <= by) else try waits.first()
  Choice { id, waits_for: awaited.home_on }
}

// An approved stop waits for the last group that it catches.
pub fn approved_choices(seen: Basis) -> List<Choice> {
  seen.booked.filter_map(it => choice_by(seen, it.id, it.day))
}

// With no `proposal`, the stops are the approved ones.
pub fn lay_out(shown: Board, proposal: List<Choice>?) -> Itinerary {
  // Each settlement has a leg, downstream. Ahead of the boat, a proposal's dates are those that
  // approving it would give, and the other dates are those that were approved.
  claim is_permutation(result.legs.map(leg => leg.row), shown.rows)
  claim are_downstream(result.legs.map(leg => leg.row))
  claim every leg in result.legs {
    leg.id == leg.row.id
      and leg.stop_day == match proposal {
        some(choices) if not leg.row.is_behind =>
          shown.plan.basis.bookings_at(choices).first_where(it => it.id == leg.id)?.day
        else => leg.row.stop_day
      }
  }

  (route, outlook) = (shown.plan.basis.route, shown.plan.basis.outlook)
  proposed = proposal.map(choices => shown.plan.basis.bookings_at(choices))
  var legs = List<Leg>(), used: Int = outlook.route_days_used
  rows = way_down(shown, is_proposal: proposal is not none)
  for i, row in rows {
    invariant legs.map(leg => leg.row) == rows[..i]

    is_under_way = row.stop_day == shown.today and row.found is none
    var leg = Leg {
      id: row.id,
      row,
      candidate: outlook.candidates.first_where(it => it.id == row.id),
      arrives_on: none,
      stop_day: row.stop_day,
      is_under_way,
    }

    if not row.is_behind {
      leg.arrives_on = route.day_at(row.place.km, used)
      if proposed is some(bookings) {
        leg.stop_day = bookings.first_where(it => it.id == row.id)?.day
      }

      if leg.stop_day is some(day) { used = route.days_used_by(row.place.km, day) + 1 }
    }

    legs.push(leg)
  }

  trip_days_used = trip_days_before_route(shown) + used
  Itinerary {
    days: day_uses(shown, legs, trip_days_used),
    legs,
    bookings: proposed else shown.plan.basis.booked,
    trip_days_used,
    ends_on: route.day_at(0, used),
  }
}

spec fn are_downstream(rows: [BoardRow]) -> Bool {
  every i in 1..rows.size { rows[i].place.km <= rows[i - 1].place.km }
}

// The rows in the order that the boat comes to them. At one km, the stops that are made or approved
// go by their days, and any that are being tried go as an approval would take them.
fn way_down(shown: Board, is_proposal: Bool) -> List<BoardRow> {
  claim is_permutation(result, shown.rows) and are_downstream(result)

  var turns = Map<Text, Int>()
  for i, candidate in shown.plan.basis.outlook.candidates { turns[candidate.id] = i }

  shown.rows.reversed().sorted_by(row => {
    day = if is_proposal and not row.is_behind { none } else { row.stop_day }
    turn = turns.get(row.id) else turns.size
    (-row.place.km, not row.is_behind, day is none, day else shown.today, turn)
  })
}

fn trip_days_before_route(shown: Board) -> Int { shown.plan.basis.mooring?.trip_days_used else 0 }

// Which of the whole trip's spare days its stop takes, counting from 0.
fn Leg.trip_days_before_stop(self, shown: Board) -> Int? {
  onward = shown.plan.basis.route.days_used_by(@row.place.km, try @stop_day)
  if onward < 0 { @row.trip_days_as_of_mooring - 1 } else { trip_days_before_route(shown) + onward }
}

fn day_uses(shown: Board, legs: [Leg], trip_days_used: Int) -> List<DayUse> {
  stop_days = legs.filter_map(leg => leg.trip_days_before_stop(shown))
  List.filled_by(max(trip_days_used, shown.trip.spare_days), day => {
    if stop_days.has(day) {
      DayUse.stop
    } else if day < trip_days_used {
      DayUse.wait
    } else {
      DayUse.free
    }
  })
}
