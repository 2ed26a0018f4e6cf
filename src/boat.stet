// Where the boat is on a given day, and how many spare days it has used.
part of river

// Where the timetable puts the boat on a given day. The settlements `behind` are past planning for:
// it has left them, or has begun its stop there. Those `ahead` are in the order that new stops
// would take.
pub data Boat { behind: List<Settlement>, ahead: List<Settlement>, route_days_used: Size }

pub fn River.boat(self, today: Date) -> Boat {
  spec km = @km_reached(today)
  claim result.behind == @settlements.filter(it => not it.is_ahead_of(km, today))
  claim is_permutation(result.ahead, @settlements.filter(it => it.is_ahead_of(km, today)))
  claim result.behind.size + result.ahead.size == @settlements.size
  claim is_in_stopping_order(result.ahead)
  claim result.route_days_used == @route_days_used(today)
  claim stops_end_by(@route(), result.behind, result.route_days_used)
  claim result.can_reach_all_ahead(@route(), today)
  claim if @last_position() is none
      and today < @trip.leaves_on
      and @settlements.all(it => it.stop?.found is none) {
    result.behind.is_empty() and result.route_days_used == 0
  }

  reached = @km_reached(today)
  var behind = List<Settlement>(), ahead = List<Settlement>()
  for settlement in @settlements {
    if settlement.is_ahead_of(reached, today) {
      ahead.push(settlement)
    } else {
      behind.push(settlement)
    }
  }

  ahead = @as_listed(ahead)
  ahead.sort_by(it => (-it.place.km, it.first_home() is none, it.first_home() else today))
  Boat { behind, ahead, route_days_used: @route_days_used(today) }
}

// The highest km that the boat has yet to leave.
fn River.km_reached(self, today: Date) -> Int {
  claim result <= @highest_km()
  claim every settlement in @settlements {
    settlement.has_no_stop_by(today) or result <= settlement.place.km
  }

  claim every settlement in @settlements {
    settlement.place.km > result
      or @route().days_used_by(settlement.place.km, today) <= @route().spare_days
  }

  // It's never put further down than it can be, which would hide a candidate.
  claim @has_come_down_to(result, today)

  route = @route()
  var reached: Int = @highest_km(), used = 0
  for i, settlement in @settlements {
    invariant reached <= @highest_km() and @has_come_down_to(reached, today)
    invariant 0 <= used <= route.spare_days
    invariant every k in 0..i { @settlements[k].route_days_on_leaving(route) <= used }
    invariant every k in 0..i {
      @settlements[k].has_no_stop_by(today) or reached <= @settlements[k].place.km
    }

    invariant every k in 0..i {
      @settlements[k].place.km > reached
        or @settlements.get(i)?.place.km == @settlements[k].place.km
        or route.days_used_by(@settlements[k].place.km, today) <= route.spare_days
    }

    km = settlement.place.km
    used = max(used, settlement.route_days_on_leaving(route))
    if not settlement.has_no_stop_by(today) { reached = min(reached, km) }
    is_last_here = @settlements.get(i + 1)?.place.km != km
    if is_last_here and route.days_used_by(km, today) > used {
      prove has_left(@settlements, km, route, today)
      reached = min(reached, km - 1)
    }
  }

  reached
}

// The boat doesn't go back above its last position.
fn River.highest_km(self) -> Km {
  min(@route().turn_km, @confirmation?.position.km else @route().turn_km)
}

// A stop uses its spare day as soon as that day begins, since the team may be out of signal.
fn Settlement.is_ahead_of(self, km_reached: Int, today: Date) -> Bool {
  @place.km <= km_reached and @has_no_stop_by(today)
}

fn Settlement.first_home(self) -> Date? { @report?.tally.groups.first()?.home_on }

pub fn River.trip_days_used(self, today: Date) -> Int {
  (@mooring?.trip_days_used else 0) + @route_days_used(today)
}

// The days used are just those of the stops and waits behind the boat, and of any wait where it is.
fn River.route_days_used(self, today: Date) -> Size {
  spec km = @km_reached(today)
  claim result <= @route().spare_days
  claim every settlement in @settlements {
    settlement.route_days_by_today(@route(), km, today) <= result
  }

  claim result == 0 or any settlement in @settlements {
    settlement.route_days_by_today(@route(), km, today) == result
  }

  (route, reached) = (@route(), @km_reached(today))
  var used: Size = 0
  for settlement in @settlements {
    used = max(used, settlement.route_days_by_today(route, reached, today))
  }

  used
}

// Behind the boat, these are the days gone when it left. Ahead of it, they're those that would be
// gone if it were there today.
fn Settlement.route_days_by_today(self, route: Trip, km_reached: Int, today: Date) -> Int {
  if @is_ahead_of(km_reached, today) {
    route.days_used_by(@place.km, today)
  } else {
    @route_days_on_leaving(route)
  }
}

// ## What the claims above mean

// Whether that's its last position, or a stop whose day has come, or just below a settlement that
// it has had time to leave.
spec fn River.has_come_down_to(self, km: Int, today: Date) -> Bool {
  km == @highest_km() or any settlement in @settlements {
    (km == settlement.place.km and not settlement.has_no_stop_by(today))
      or (km == settlement.place.km - 1
        and has_left(@settlements, settlement.place.km, @route(), today))
  }
}

// Whether the boat has had time to sail past that km, after every stop and wait there or above.
spec fn has_left(settlements: [Settlement], km: Km, route: Trip, today: Date) -> Bool {
  days_over = route.days_used_by(km, today)
  days_over > 0 and every settlement in settlements {
    settlement.place.km < km or settlement.route_days_on_leaving(route) < days_over
  }
}

// Downstream, and at one km, with the settlement whose first group is home sooner first.
spec fn is_in_stopping_order(settlements: [Settlement]) -> Bool {
  opaque

  every i, first in settlements {
    every j in i + 1..settlements.size {
      settlements[j].place.km <= first.place.km
        and if settlements[j].place.km == first.place.km
            and settlements[j].first_home() is some(later) {
              first.first_home() is some(sooner) and sooner <= later
            }
    }
  }
}

spec fn Boat.can_reach_all_ahead(self, route: Trip, today: Date) -> Bool {
  every settlement in @ahead {
    settlement.has_no_stop_by(today)
      and settlement.place.km <= route.turn_km
      and route.days_used_by(settlement.place.km, today) <= @route_days_used
  }
}
