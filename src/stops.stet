// The second stops on a river's return trip: where there could be one, and approving them.
part of river

// Where the timetable puts the boat on a given day. It has left the settlements before `next`.
pub data Boat { next: Size, days_used: Size }

pub fn River.boat(self, today: Date) -> Boat {
  claim result.next <= @settlements.size
  claim stops_end_by(@trip, @settlements[..result.next], result.days_used)
  claim every i in result.next..@settlements.size {
    @settlements[i].stop?.found is none
      and @trip.days_used_by(@settlements[i].place.km, today) <= result.days_used
  }

  var boat = Boat { next: 0, days_used: 0 }, used: Size = 0
  for i, settlement in @settlements {
    invariant boat.next <= i and stops_end_by(@trip, @settlements[..i], used)
    invariant stops_end_by(@trip, @settlements[..boat.next], boat.days_used)
    invariant every k in boat.next..i { @settlements[k].stop?.found is none }

    used = max(used, settlement.days_gone(@trip))
    if settlement.is_left_behind(@trip, used, today) {
      boat = Boat { next: i + 1, days_used: used }
    }
  }

  // If it's waiting at the next one, the days that it has waited are gone too.
  upcoming = @settlements.get(boat.next) else return boat
  Boat { ..boat, days_used: max(boat.days_used, @trip.days_used_by(upcoming.place.km, today)) }
}

// The spare days that are sure to be gone when the boat leaves here.
fn Settlement.days_gone(self, route: Trip) -> Int {
  if @stop is some(stop) { return route.days_used_by(@place.km, stop.day) + 1 }
  day = @called_off_on else return 0

  // The trip may have been changed since, but the boat never waits longer than it can spare.
  min(route.days_used_by(@place.km, day), route.spare_days)
}

fn Settlement.is_left_behind(self, route: Trip, days_used: Int, today: Date) -> Bool {
  match @stop {
    some(stop) => stop.day < today or stop.found is not none
    none => route.days_used_by(@place.km, today) > days_used
  }
}

pub fn River.outlook(self, today: Date) -> Outlook {
  boat = @boat(today)
  Outlook {
    candidates: @settlements[boat.next..].filter_map(it => it.candidate(@trip)),
    days_used: boat.days_used,
    spare_days: @trip.spare_days,
  }
}

// Returns none unless someone is absent, and is home while the boat could still be here.
fn Settlement.candidate(self, route: Trip) -> Candidate? {
  tally = try @report?.tally
  ready_after = max(0, route.days_used_by(@place.km, try tally.home_on))
  if ready_after >= route.spare_days { return none }
  Candidate { id: @id, km: @place.km, absent: try Households.of(tally.absent), ready_after }
}

// Replaces the stops that are still ahead with stops at `ids`, each on the first day that it can
// be.
pub fn River.approve(edit self, ids: [Text], stamp: Stamp) {
  spec earlier = old @settlements
  claim @settlements.size == earlier.size and @trip == old @trip

  // Approving changes no report, and loses no visit that a team has made.
  claim every i, settlement in @settlements {
    settlement.report == earlier[i].report and settlement.stop?.found == earlier[i].stop?.found
  }

  // It makes no stop but those that were asked for, and none on a day that has gone.
  claim every i, settlement in @settlements {
    if settlement.stop is some(stop) and stop != earlier[i].stop {
      ids.has(settlement.id) and stop.day >= trip.local_day(stamp.at)
    }
  }

  today = trip.local_day(stamp.at)
  if @outlook(today).stops_at(ids).size != ids.size {
    fail calls.invalid("A stop has to be ahead of the boat, where families will be home in time.")
  }

  self = River { ..self, settlements: @replanned(ids, today), approval: stamp, has_news: false }
}

fn River.replanned(self, ids: [Text], today: Date) -> List<Settlement> {
  claim if succeeds {
    result.size == @settlements.size
      and stops_fit(@trip, result)
      and every i, planned in result { planned.is_replanned(@settlements[i], ids, today) }
  }

  boat = @boat(today)
  var planned = copy @settlements[..boat.next], used: Int = boat.days_used
  for i in boat.next..@settlements.size {
    invariant planned.size == i and used >= boat.days_used
    invariant stops_fit(@trip, planned) and stops_end_by(@trip, planned, used)

    settlement = @settlements[i]
    if ids.has(settlement.id) and settlement.candidate(@trip) is some(candidate) {
      used = candidate.days_after(used)
      if used > @trip.spare_days {
        fail calls.invalid("Those stops don't fit within the spare days.")
      }

      stop = Stop { day: @trip.day_at(settlement.place.km, used - 1) }
      planned.push(Settlement { ..settlement, stop, called_off_on: none })
    } else {
      planned.push(settlement.without_stop(today))
    }
  }

  planned
}

spec fn Settlement.is_replanned(self, earlier: Settlement, ids: [Text], today: Date) -> Bool {
  @place == earlier.place
    and @report == earlier.report
    and @stop?.found == earlier.stop?.found
    and (@stop == earlier.stop
      or @stop is none
      or (ids.has(@id) and @stop is some(stop) and stop.day >= today))
}

// Whether all of these stops are over once that many spare days are gone.
spec fn stops_end_by(route: Trip, settlements: [Settlement], days_used: Int) -> Bool {
  every settlement in settlements {
    if settlement.days_before_stop(route) is some(before) { before < days_used }
  }
}

fn Settlement.without_stop(self, today: Date) -> Settlement {
  stop = @stop else return self
  Settlement { ..self, stop: none, called_off_on: if stop.day < today { stop.day } else { today } }
}
