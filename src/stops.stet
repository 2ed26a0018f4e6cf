// What every feature needs of a stop: whether it's made, calling it off, and the days that it
// takes.
part of river

// Whether its stop, if it has one, is still to come.
fn Settlement.has_no_stop_by(self, today: Date) -> Bool {
  stop = @stop else return true
  today < stop.day and stop.found is none
}

// Calls its stop off, and notes until when the boat may have waited for it.
fn Settlement.without_stop(self, today: Date) -> Settlement {
  stop = @stop else return self
  Settlement { ..self, stop: none, called_off_on: if stop.day < today { stop.day } else { today } }
}

// The spare days that are sure to be gone when the boat leaves here.
fn Settlement.route_days_on_leaving(self, route: Trip) -> Int {
  if @stop is some(stop) { return route.days_used_by(@place.km, stop.day) + 1 }
  day = @called_off_on else return 0

  // The trip may have been changed since, but the boat never waits longer than it can spare.
  min(route.days_used_by(@place.km, day), route.spare_days)
}

// Whether the `earlier` river's recorded visits are still here, and so are its stops whose day has
// come, unless a new position is upriver of them. `State.rules` holds every mutation to it.
pub fn River.keeps_made_stops(self, earlier: River, today: Date) -> Bool {
  earlier.settlements.all(was => {
    stop = was.stop else return true
    never_got_there =
      @mooring != earlier.mooring and @mooring is some(last) and last.position.km > was.place.km
    may_go = stop.found is none and (today < stop.day or never_got_there)
    may_go or @settlements.any(now => now.id == was.id and now.still_has(stop))
  })
}

fn Settlement.still_has(self, made: Stop) -> Bool {
  @stop is some(stop) and stop.day == made.day and (made.found is none or stop.found is not none)
}

// Whether all of these stops are over once that many spare days are gone.
spec fn stops_end_by(route: Trip, settlements: [Settlement], route_days_used: Int) -> Bool {
  every settlement in settlements {
    if settlement.route_days_before_stop(route) is some(before) { before < route_days_used }
  }
}
