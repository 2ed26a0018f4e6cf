// The second stops on a river's return trip: where there could be one, and approving them.
part of river

// Where the timetable puts the boat on a given day. The settlements before `next` are past planning
// for: it has left them, or is making its stop at the last of them. `days_used` counts from the
// start of the river's route.
pub data Boat { next: Size, days_used: Size }

pub fn River.boat(self, today: Date) -> Boat {
  claim result.next <= @settlements.size
  claim stops_end_by(@route(), @settlements[..result.next], result.days_used)
  claim every i in result.next..@settlements.size {
    @settlements[i].has_no_stop_by(today)
      and @settlements[i].place.km <= @route().turn_km
      and @route().days_used_by(@settlements[i].place.km, today) <= result.days_used
  }

  // It's never put further down than it can be, which would hide a candidate.
  claim result.next == 0
    or @settlements[result.next - 1].place.km > @highest_km()
    or has_left(@settlements, result.next - 1, @route(), today)
  claim if @last_position() is none
      and today < @trip.leaves_on
      and @settlements.all(it => it.stop?.found is none) {
    result == Boat { next: 0, days_used: 0 }
  }

  // The days used are just those of the stops and waits behind it, and of any wait where it is.
  claim result.days_used <= @route().spare_days
  claim every i in 0..result.next { @settlements[i].days_gone(@route()) <= result.days_used }
  claim result.days_used == 0
    or (any i in 0..result.next { @settlements[i].days_gone(@route()) == result.days_used })
    or (@settlements.get(result.next) is some(here)
      and @route().days_used_by(here.place.km, today) == result.days_used)

  var boat = Boat { next: 0, days_used: 0 }, used: Size = 0
  for i, settlement in @settlements {
    invariant boat.next <= i and stops_end_by(@route(), @settlements[..i], used)
    invariant stops_end_by(@route(), @settlements[..boat.next], boat.days_used)
    invariant every k in boat.next..i {
      @settlements[k].has_no_stop_by(today) and @settlements[k].place.km <= @route().turn_km
    }

    invariant boat.next == 0
      or @settlements[boat.next - 1].place.km > @highest_km()
      or has_left(@settlements, boat.next - 1, @route(), today)
    invariant boat.days_used <= used <= @route().spare_days
    invariant boat.next == i
      or @route().days_used_by(@settlements[boat.next].place.km, today) <= used
    invariant every k in 0..i { @settlements[k].days_gone(@route()) <= used }
    invariant every k in 0..boat.next { @settlements[k].days_gone(@route()) <= boat.days_used }
    invariant used == 0 or any k in 0..i { @settlements[k].days_gone(@route()) == used }
    invariant boat.days_used == 0
      or any k in 0..boat.next { @settlements[k].days_gone(@route()) == boat.days_used }

    used = max(used, settlement.days_gone(@route()))
    if settlement.place.km > @highest_km() or settlement.is_left_behind(@route(), used, today) {
      boat = Boat { next: i + 1, days_used: used }
    }
  }

  // If it's waiting at the next one, the days that it has waited are gone too.
  upcoming = @settlements.get(boat.next) else return boat
  Boat { ..boat, days_used: max(boat.days_used, @route().days_used_by(upcoming.place.km, today)) }
}

// The boat doesn't go back above its last position.
fn River.highest_km(self) -> Km {
  min(@route().turn_km, @confirmation?.position.km else @route().turn_km)
}

// The spare days that are gone on the whole trip.
pub fn River.days_used(self, today: Date) -> Int {
  (@mooring?.days_used else 0) + @boat(today).days_used
}

// Whether its stop, if it has one, is still to come.
fn Settlement.has_no_stop_by(self, today: Date) -> Bool {
  stop = @stop else return true
  today < stop.day and stop.found is none
}

// Whether it's above the boat's last position, its stop's day has come, or the boat has had time to
// sail past it after every stop and wait.
spec fn has_left(settlements: [Settlement], at: Int, route: Trip, today: Date) -> Bool {
  require 0 <= at < settlements.size

  if settlements[at].place.km > route.turn_km { return true }
  if settlements[at].stop is some(stop) { return stop.day <= today or stop.found is not none }
  days_over = route.days_used_by(settlements[at].place.km, today)
  days_over > 0 and every i in 0..=at { settlements[i].days_gone(route) < days_over }
}

// The spare days that are sure to be gone when the boat leaves here.
fn Settlement.days_gone(self, route: Trip) -> Int {
  if @stop is some(stop) { return route.days_used_by(@place.km, stop.day) + 1 }
  day = @called_off_on else return 0

  // The trip may have been changed since, but the boat never waits longer than it can spare.
  min(route.days_used_by(@place.km, day), route.spare_days)
}

// A stop uses its spare day as soon as that day begins, since the team may be out of signal.
fn Settlement.is_left_behind(self, route: Trip, days_used: Int, today: Date) -> Bool {
  match @stop {
    some(stop) => stop.day <= today or stop.found is not none
    none => route.days_used_by(@place.km, today) > days_used
  }
}

pub fn River.outlook(self, today: Date) -> Outlook {
  // Each candidate is a settlement that's still ahead of the boat.
  claim every candidate in result.candidates {
    any i in @boat(today).next..@settlements.size {
      @settlements[i].id == candidate.id and @settlements[i].candidate(@route()) == candidate
    }
  }

  boat = @boat(today)
  Outlook {
    candidates: candidates_in(@settlements[boat.next..], @route()),
    days_used: boat.days_used,
    spare_days: @route().spare_days,
  }
}

pub fn River.basis(self, today: Date) -> Basis {
  Basis {
    trip: @route(),
    mooring: @mooring,
    confirmation: @confirmation,
    outlook: @outlook(today),
    booked: booked(@settlements[@boat(today).next..]),
  }
}

pub fn booked(settlements: [Settlement]) -> List<Booking> {
  settlements.filter_map(it => it.booking())
}

fn Settlement.booking(self) -> Booking? {
  day = try @stop?.day
  Booking { id: @id, km: @place.km, day, caught: try @report?.tally.home_by(day) }
}

fn candidates_in(settlements: [Settlement], route: Trip) -> List<Candidate> {
  settlements.filter_map(it => it.candidate(route))
}

// Returns none unless some group is home while the boat could still be here.
fn Settlement.candidate(self, route: Trip) -> Candidate? {
  tally = try @report?.tally
  waits = tally.groups.filter_map(group => wait_for(group, tally, @place.km, route))
  if waits.is_empty() { return none }
  Candidate { id: @id, km: @place.km, absent: tally.absent, waits }
}

fn wait_for(group: Group, tally: Tally, km: Km, route: Trip) -> Wait? {
  require census.households_in(tally.groups) == tally.absent

  home_on = try group.home_on
  ready_after = max(0, route.days_used_by(km, home_on))
  if ready_after >= route.spare_days { return none }
  Wait { home_on, households: tally.home_by(home_on), ready_after }
}

// The stop that these choices ask for here, if it's on offer.
fn Settlement.call_for(self, choices: [Choice], route: Trip) -> Call? {
  @candidate(route)?.call_for(choices)
}

// Replaces the stops that are still ahead with these, each on the first day that it can be with its
// group home.
pub fn River.approve(edit self, choices: [Choice], stamp: Stamp) {
  spec earlier = old @settlements
  spec approved_on = trip.local_day(stamp.at)
  spec boat = (old self).boat(approved_on)
  claim @settlements.size == earlier.size and @trip == old @trip and @mooring == old @mooring

  // It's refused only if the stops aren't candidates or don't fit, and then nothing changes.
  claim succeeds == (old self).outlook(approved_on).allows(choices)
  claim if fails { self == old self }

  // It makes every stop that was asked for.
  claim if succeeds {
    every choice in choices { has_stop_at(@settlements, choice.id, boat) }
  }

  // What's behind the boat stays as it was, and each stop ahead is on the first day that it can be.
  claim if succeeds {
    every i, settlement in @settlements {
      if i < boat.next {
        settlement == earlier[i]
      } else {
        settlement.stop is none
          or any choice in choices { is_on_first_day(@settlements, i, choice, @route(), boat) }
      }
    }
  }

  // Those are the days and the numbers that the page works out.
  claim if succeeds {
    booked(@settlements[boat.next..]) == (old self).basis(approved_on).timetable_for(choices)
  }

  // Approving changes no report, and loses no stop or visit that a team has made.
  claim @keeps_made_stops(old self, approved_on)
  claim every i, settlement in @settlements {
    settlement.report == earlier[i].report and settlement.stop?.found == earlier[i].stop?.found
  }

  // It makes no stop but those that were asked for, and none on a day that has gone.
  claim every i, settlement in @settlements {
    if settlement.stop is some(stop) and stop != earlier[i].stop {
      choices.any(it => it.id == settlement.id) and stop.day >= trip.local_day(stamp.at)
    }
  }

  today = trip.local_day(stamp.at)
  if not @outlook(today).offers(choices) {
    fail calls.invalid("A stop has to be ahead of the boat, where families will be home in time.")
  }

  planned = @replanned(choices, today)
  prove @basis(today).outlook.stops_at(choices)
    == chosen(@settlements[boat.next..], @route(), choices)
  prove every choice in choices { has_stop_at(planned, choice.id, boat) } by {
    prove any i in boat.next..@settlements.size {
      @settlements[i].id == choice.id and @settlements[i].call_for(choices, @route()) is not none
    }
  }

  self = River { ..self, settlements: planned, approval: stamp, has_news: false }
}

spec fn has_stop_at(settlements: [Settlement], id: Text, boat: Boat) -> Bool {
  any i in boat.next..settlements.size {
    settlements[i].id == id and settlements[i].stop is not none
  }
}

// Whether the stop at `at` has that choice's group home, and couldn't be a day sooner: they come
// home that day, or the boat sails straight to it, from where it is now or from a stop further up.
spec fn is_on_first_day(
  settlements: [Settlement],
  at: Int,
  choice: Choice,
  route: Trip,
  boat: Boat,
) -> Bool {
  require 0 <= at < settlements.size

  before = settlements[at].days_before_stop(route) else return false
  day = settlements[at].stop?.day else return false
  settlements[at].id == choice.id
    and before >= boat.days_used
    and day >= choice.waits_for
    and (day == choice.waits_for
      or before == boat.days_used
      or any i in 0..at { settlements[i].days_before_stop(route) == before - 1 })
}

fn River.replanned(self, choices: [Choice], today: Date) -> List<Settlement> {
  spec start = @boat(today)
  spec stops = chosen(@settlements[start.next..], @route(), choices)
  claim succeeds == planner.fits(stops, start.days_used, @route().spare_days)
  claim if succeeds {
    result.size == @settlements.size
      and stops_fit(@route(), result)
      and booked(result[start.next..]) == basis.timetable(@route(), stops, start.days_used)
      and every i, planned in result { planned.is_replanned(@settlements[i], choices, today) }
  }

  claim if succeeds { @has_stops_as_asked(result, choices, start) }

  boat = @boat(today)
  var planned = copy @settlements[..boat.next], used: Int = boat.days_used
  for i in boat.next..@settlements.size {
    invariant planned.size == i and used >= boat.days_used
    invariant stops_fit(@route(), planned) and stops_end_by(@route(), planned, used)
    invariant @has_stops_as_asked(planned, choices, boat)

    // This is what ties the saved stops to the dates and numbers that a supervisor is shown.
    invariant @follows_timetable(planned, choices, boat, used)
    invariant used == boat.days_used
      or any k in 0..i { planned[k].days_before_stop(@route()) == used - 1 }

    settlement = @settlements[i]
    proof @timetable_goes_on(planned, choices, boat, used)
    if settlement.call_for(choices, @route()) is some(call) {
      used = call.wait.days_after(used)
      if used > @route().spare_days {
        fail calls.invalid("Those stops don't fit within the spare days.")
      }

      stop = Stop { day: @route().day_at(settlement.place.km, used - 1) }
      planned.push(Settlement { ..settlement, stop, called_off_on: none })
    } else {
      planned.push(settlement.without_stop(today))
    }
  }

  planned
}

// Whether the `earlier` river's recorded visits are still here, and so are its stops whose day has
// come, unless a new position is upriver of them. `State.rules` holds every mutation to it.
pub fn River.keeps_made_stops(self, earlier: River, today: Date) -> Bool {
  earlier.settlements.all(was => {
    stop = was.stop else return true
    never_got_there =
      @mooring != earlier.mooring and @mooring is some(last) and last.position.km > was.place.km
    may_go = stop.found is none and (today < stop.day or never_got_there)
    may_go or @settlements.any(now => now.id == was.id and now.still_has(stop))
  })
}

fn Settlement.still_has(self, made: Stop) -> Bool {
  @stop is some(stop) and stop.day == made.day and (made.found is none or stop.found is not none)
}

// Whether all of these stops are over once that many spare days are gone.
spec fn stops_end_by(route: Trip, settlements: [Settlement], days_used: Int) -> Bool {
  every settlement in settlements {
    if settlement.days_before_stop(route) is some(before) { before < days_used }
  }
}

fn Settlement.without_stop(self, today: Date) -> Settlement {
  stop = @stop else return self
  Settlement { ..self, stop: none, called_off_on: if stop.day < today { stop.day } else { today } }
}
