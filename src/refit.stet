// Fits the approved stops to a new timetable, which comes from a changed trip or from a position.
part of river

// The settlements, less any stops that the route has no room for.
fn refitted(settlements: [Settlement], route: Trip, today: Date) -> List<Settlement> {
  proved require are_in_order(settlements)
  claim succeeds == visits_still_fit(settlements, route, today)
  claim if succeeds { are_in_reach(result, route, today) }
  claim if succeeds {
    result.size == settlements.size
      and stops_fit(route, result)
      and every i, settlement in result { is_refitted(settlement, settlements, i, route, today) }
  }

  var kept = List<Settlement>(), used = 0, waited = 0
  for i, settlement in settlements {
    invariant kept.size == i
      and used >= 0
      and stops_fit(route, kept)
      and stops_end_by(route, kept, used)
    invariant every k in 0..i { is_refitted(kept[k], settlements, k, route, today) }

    // `used` is the day after the latest of the stops so far that are on a spare day.
    invariant every k in 0..i {
      if settlements[k].is_on_a_spare_day(route)
          and settlements[k].route_days_before_stop(route) is some(before) {
        before < used
      }
    }

    invariant used == 0 or any k in 0..i {
      settlements[k].is_on_a_spare_day(route)
        and settlements[k].route_days_before_stop(route) == used - 1
    }

    invariant every k in 0..i {
      settlements[k].route_days_if_called_off(route, today) <= waited
    }

    invariant waited == 0 or any k in 0..i {
      settlements[k].route_days_if_called_off(route, today) == waited
    }

    if settlement.was_made_before(route, today) {
      kept.push(settlement)
    } else if settlement.place.km <= route.turn_km
        and settlement.route_days_before_stop(route) is some(before)
        and used <= before < route.spare_days {
      used = before + 1
      is_out_of_reach = before < waited and settlement.has_no_stop_by(today)
      kept.push(if is_out_of_reach { settlement.without_stop(today) } else { settlement })
    } else if settlement.stop?.found is none {
      kept.push(settlement.without_stop(today))
    } else {
      fail calls.invalid(
        "That trip has no room for the visit already made at {settlement.place.name}."
      )
    }

    waited = max(waited, settlement.route_days_if_called_off(route, today))
  }

  kept
}

// Whether the boat made a stop here on its way to where that route starts.
fn Settlement.was_made_before(self, route: Trip, today: Date) -> Bool {
  @place.km >= route.turn_km and @stops_before(route.leaves_on) and not @has_no_stop_by(today)
}

// The spare days that are gone by waiting here, which stay gone even if its stop is called off.
fn Settlement.route_days_if_called_off(self, route: Trip, today: Date) -> Int {
  @without_stop(today).route_days_on_leaving(route)
}

// ## What the claims above mean, and those of `set_trip` and `set_position`

spec fn are_in_order(settlements: [Settlement]) -> Bool {
  every i, upper in settlements {
    every j in i + 1..settlements.size {
      settlements[j].place.km <= upper.place.km
        and if (upper.stop, settlements[j].stop) is (some(first), some(then)) {
          first.day < then.day
        }
    }
  }
}

// Whether the boat can get to each stop that it has yet to make, after every stop and wait further
// up.
spec fn are_in_reach(settlements: [Settlement], route: Trip, today: Date) -> Bool {
  every i, settlement in settlements {
    if settlement.has_no_stop_by(today)
        and settlement.route_days_before_stop(route) is some(before) {
      every k in 0..i { settlements[k].route_days_on_leaving(route) <= before }
    }
  }
}

// Whether that route has the stop on one of its spare days.
spec fn Settlement.is_on_a_spare_day(self, route: Trip) -> Bool {
  @place.km <= route.turn_km
    and @route_days_before_stop(route) is some(before)
    and 0 <= before < route.spare_days
}

// Whether a stop is on a spare day of that route, and on a later one than any such stop further up.
spec fn still_fits(settlements: [Settlement], at: Int, route: Trip) -> Bool {
  require 0 <= at < settlements.size

  settlements[at].is_on_a_spare_day(route) and every i in 0..at {
    if settlements[i].is_on_a_spare_day(route)
        and settlements[i].route_days_before_stop(route) is some(before) {
      settlements[at].stops_after(route, before)
    }
  }
}

// Whether `kept` is the settlement at `at` with nothing changed, but for calling off a stop that no
// longer fits.
spec fn is_refitted(
  kept: Settlement,
  settlements: [Settlement],
  at: Int,
  route: Trip,
  today: Date,
) -> Bool {
  require 0 <= at < settlements.size

  earlier = settlements[at]
  stop = earlier.stop else return kept == earlier
  if earlier.was_made_before(route, today) { return kept == earlier }
  is_in_time = stop.day <= today or stop.found is not none or every i in 0..at {
    settlements[i].route_days_if_called_off(route, today)
      <= route.days_used_by(earlier.place.km, stop.day)
  }

  if still_fits(settlements, at, route) and is_in_time { return kept == earlier }
  stop.found is none
    and kept == Settlement {
      ..earlier,
      stop: none,
      called_off_on: if stop.day < today { stop.day } else { today },
    }
}

spec fn visits_still_fit(settlements: [Settlement], route: Trip, today: Date) -> Bool {
  every i, settlement in settlements {
    settlement.stop?.found is none
      or settlement.was_made_before(route, today)
      or still_fits(settlements, i, route)
  }
}
