// How a supervisor changes a river's trip, and what becomes of its stops.
part of river

pub fn River.set_trip(edit self, take new_trip: Trip, today: Date) {
  spec earlier = old @settlements
  spec asked = old new_trip
  spec is_too_late = (old self).last_position() is not none or any was in earlier {
    was.stop is some(stop) and (stop.day <= today or stop.found is not none)
  }

  // It's refused only if the boat wouldn't reach a settlement, or if it's too late to redraw the
  // timetable and this would, or would leave fewer spare days than are used.
  claim succeeds
    == ((every settlement in earlier { settlement.place.km <= asked.turn_km })
      and if is_too_late {
        asked == Trip {
          ..old @trip,
          river: asked.river,
          port: asked.port,
          spare_days: asked.spare_days,
        } and asked.spare_days >= (old self).days_used(today)
      })

  claim if fails {
    self == old self
  } else {
    @trip == asked and @mooring == old @mooring and @confirmation == old @confirmation and @has_news
  }

  // It calls off just the stops that no longer fit.
  claim @settlements.size == earlier.size
  claim if succeeds {
    every i, settlement in @settlements { is_refitted(settlement, earlier, i, @route(), today) }
  }

  // Whatever "fit" means, no report or visit is lost, and a plan that still works is left alone.
  claim every i, settlement in @settlements {
    settlement.report == earlier[i].report and settlement.stop?.found == earlier[i].stop?.found
  }

  claim @keeps_made_stops(old self, today)
  claim if stops_fit(@route(), earlier)
      and are_in_reach(earlier, @route(), today)
      and days_stay_used(@trip, @mooring, earlier)
      and (if @mooring is some(last) { last.day <= today }) {
    @settlements == earlier
  }

  claim if succeeds { are_in_reach(@settlements, @route(), today) }

  if @is_past_redrawing(today) { @check_keeps_what_is_sailed(new_trip, today) }
  if @settlements.first() is some(highest) and highest.place.km > new_trip.turn_km {
    fail calls.invalid("The boat has to reach {highest.place.name}, at km {highest.place.km}.")
  }

  settlements = refitted(@settlements, new_trip.onward_from(@mooring), today)
  prove every i, was in earlier { was.has_no_stop_by(today) or settlements[i] == was }
  self = River { ..self, trip: new_trip, settlements, has_news: true }
}

// A changed trip redraws the timetable from the turning point, which would undo a stop that's made,
// or a position.
fn River.is_past_redrawing(self, today: Date) -> Bool {
  @last_position() is not none or @settlements.any(it => not it.has_no_stop_by(today))
}

fn River.check_keeps_what_is_sailed(self, new_trip: Trip, today: Date) {
  if new_trip.leaves_on != @trip.leaves_on
      or new_trip.km_per_day != @trip.km_per_day
      or new_trip.turn_km != @trip.turn_km {
    fail calls.invalid(
      "The boat is on its way back, so its start, speed and turning point can't be changed. Give its position on the Return trip screen instead."
    )
  }

  used = @days_used(today)
  if new_trip.spare_days < used {
    fail calls.invalid("The boat has already used {used.with_noun("spare day", "spare days")}.")
  }
}

// Whether the boat can get to each stop that it has yet to make, after every stop and wait further
// up.
spec fn are_in_reach(settlements: [Settlement], route: Trip, today: Date) -> Bool {
  every i, settlement in settlements {
    if settlement.has_no_stop_by(today) and settlement.days_before_stop(route) is some(before) {
      every k in 0..i { settlements[k].days_gone(route) <= before }
    }
  }
}

// The settlements, less any stops that a changed trip or a position has no room for.
fn refitted(settlements: [Settlement], route: Trip, today: Date) -> List<Settlement> {
  proved require are_in_order(settlements)
  claim succeeds == visits_still_fit(settlements, route, today)
  claim if succeeds { are_in_reach(result, route, today) }
  claim if succeeds {
    result.size == settlements.size
      and stops_fit(route, result)
      and every i, settlement in result { is_refitted(settlement, settlements, i, route, today) }
  }

  var kept = List<Settlement>(), used = 0, waited = 0
  for i, settlement in settlements {
    invariant kept.size == i
      and used >= 0
      and stops_fit(route, kept)
      and stops_end_by(route, kept, used)
    invariant every k in 0..i { is_refitted(kept[k], settlements, k, route, today) }

    // `used` is the day after the latest of the stops so far that are on a spare day.
    invariant every k in 0..i {
      if settlements[k].is_on_a_spare_day(route)
          and settlements[k].days_before_stop(route) is some(before) {
        before < used
      }
    }

    invariant used == 0 or any k in 0..i {
      settlements[k].is_on_a_spare_day(route) and settlements[k].days_before_stop(route) == used - 1
    }

    invariant every k in 0..i { settlements[k].days_waited(route, today) <= waited }
    invariant waited == 0 or any k in 0..i { settlements[k].days_waited(route, today) == waited }

    if settlement.was_made_before(route, today) {
      kept.push(settlement)
    } else if settlement.place.km <= route.turn_km
        and settlement.days_before_stop(route) is some(before)
        and used <= before < route.spare_days {
      used = before + 1
      is_out_of_reach = before < waited and settlement.has_no_stop_by(today)
      kept.push(if is_out_of_reach { settlement.without_stop(today) } else { settlement })
    } else if settlement.stop?.found is none {
      kept.push(settlement.without_stop(today))
    } else {
      fail calls.invalid(
        "That trip has no room for the visit already made at {settlement.place.name}."
      )
    }

    waited = max(waited, settlement.days_waited(route, today))
  }

  kept
}

spec fn are_in_order(settlements: [Settlement]) -> Bool {
  every i, upper in settlements {
    every j in i + 1..settlements.size {
      settlements[j].place.km <= upper.place.km
        and if (upper.stop, settlements[j].stop) is (some(first), some(then)) {
          first.day < then.day
        }
    }
  }
}

// Whether the boat made a stop here on its way to where that route starts.
fn Settlement.was_made_before(self, route: Trip, today: Date) -> Bool {
  @place.km >= route.turn_km and @stops_before(route.leaves_on) and not @has_no_stop_by(today)
}

// The spare days that are gone by waiting here, which stay gone even if its stop is called off.
fn Settlement.days_waited(self, route: Trip, today: Date) -> Int {
  @without_stop(today).days_gone(route)
}

// Whether that trip has the stop on one of its spare days.
spec fn Settlement.is_on_a_spare_day(self, route: Trip) -> Bool {
  @place.km <= route.turn_km
    and @days_before_stop(route) is some(before)
    and 0 <= before < route.spare_days
}

// Whether a stop is on a spare day of that trip, and on a later one than any such stop further up.
spec fn still_fits(settlements: [Settlement], at: Int, route: Trip) -> Bool {
  require 0 <= at < settlements.size

  settlements[at].is_on_a_spare_day(route) and every i in 0..at {
    if settlements[i].is_on_a_spare_day(route)
        and settlements[i].days_before_stop(route) is some(before) {
      settlements[at].stops_after(route, before)
    }
  }
}

// Whether `kept` is the settlement at `at` with nothing changed, but for calling off a stop that no
// longer fits.
spec fn is_refitted(
  kept: Settlement,
  settlements: [Settlement],
  at: Int,
  route: Trip,
  today: Date,
) -> Bool {
  require 0 <= at < settlements.size

  earlier = settlements[at]
  stop = earlier.stop else return kept == earlier
  if earlier.was_made_before(route, today) { return kept == earlier }
  is_in_time = stop.day <= today or stop.found is not none or every i in 0..at {
    settlements[i].days_waited(route, today) <= route.days_used_by(earlier.place.km, stop.day)
  }

  if still_fits(settlements, at, route) and is_in_time { return kept == earlier }
  stop.found is none
    and kept == Settlement {
      ..earlier,
      stop: none,
      called_off_on: if stop.day < today { stop.day } else { today },
    }
}

spec fn visits_still_fit(settlements: [Settlement], route: Trip, today: Date) -> Bool {
  every i, settlement in settlements {
    settlement.stop?.found is none
      or settlement.was_made_before(route, today)
      or still_fits(settlements, i, route)
  }
}
