// The second stops on a river's return trip: where there could be one, and approving them.
part of river

// Where the timetable puts the boat on a given day. The settlements `behind` are past planning for:
// it has left them, or has begun its stop there. Those `ahead` are in the order that new stops
// would take. `days_used` counts from the start of the river's route.
pub data Boat { behind: List<Settlement>, ahead: List<Settlement>, days_used: Size }

pub fn River.boat(self, today: Date) -> Boat {
  spec km = @km_reached(today)
  claim result.behind == @settlements.filter(it => not it.is_ahead_of(km, today))
  claim is_permutation(result.ahead, @settlements.filter(it => it.is_ahead_of(km, today)))
  claim is_in_stopping_order(result.ahead)
  claim stops_end_by(@route(), result.behind, result.days_used)
  claim result.can_reach_all_ahead(@route(), today)

  // The days used are just those of the stops and waits behind it, and of any wait where it is.
  claim result.days_used <= @route().spare_days
  claim every left in result.behind { left.days_gone(@route()) <= result.days_used }
  claim result.days_used == 0
    or (any left in result.behind { left.days_gone(@route()) == result.days_used })
    or (result.ahead.first() is some(here)
      and @route().days_used_by(here.place.km, today) == result.days_used)

  (route, reached) = (@route(), @km_reached(today))
  behind = @settlements.filter(it => not it.is_ahead_of(reached, today))
  ahead = @as_listed(@settlements.filter(it => it.is_ahead_of(reached, today)))
    .sorted_by(it => (-it.place.km, it.first_home() is none, it.first_home() else today))

  // If it's waiting at the next one, the days that it has waited are gone too.
  gone = behind.map(it => it.days_gone(route)).max() else 0
  waited = ahead.first().map(it => route.days_used_by(it.place.km, today)) else 0
  Boat { behind, ahead, days_used: max(0, max(gone, waited)) }
}

// The highest km that the boat has yet to leave.
fn River.km_reached(self, today: Date) -> Int {
  claim result <= @highest_km()
  claim every settlement in @settlements {
    (settlement.has_no_stop_by(today) or result <= settlement.place.km)
      and (settlement.place.km > result
        or @route().days_used_by(settlement.place.km, today) <= @route().spare_days)
  }

  // It's never put further down than it can be, which would hide a candidate.
  claim result == @highest_km() or any settlement in @settlements {
    (result == settlement.place.km and not settlement.has_no_stop_by(today))
      or (result == settlement.place.km - 1
        and has_left(@settlements, settlement.place.km, @route(), today))
  }

  route = @route()
  var reached: Int = @highest_km(), used = 0
  for i, settlement in @settlements {
    km = settlement.place.km
    used = max(used, settlement.days_gone(route))
    if not settlement.has_no_stop_by(today) { reached = min(reached, km) }
    is_last_here = @settlements.get(i + 1)?.place.km != km
    if is_last_here and route.days_used_by(km, today) > used { reached = min(reached, km - 1) }
  }

  reached
}

// A stop uses its spare day as soon as that day begins, since the team may be out of signal.
fn Settlement.is_ahead_of(self, km_reached: Int, today: Date) -> Bool {
  @place.km <= km_reached and @has_no_stop_by(today)
}

fn Settlement.first_home(self) -> Date? { @report?.tally.groups.first()?.home_on }

// Downstream, and at one km, with the settlement whose first group is home sooner first.
spec fn is_in_stopping_order(settlements: [Settlement]) -> Bool {
  every i, first in settlements {
    every j in i + 1..settlements.size {
      settlements[j].place.km <= first.place.km
        and if settlements[j].place.km == first.place.km
            and settlements[j].first_home() is some(later) {
              first.first_home() is some(sooner) and sooner <= later
            }
    }
  }
}

spec fn Boat.can_reach_all_ahead(self, route: Trip, today: Date) -> Bool {
  every settlement in @ahead {
    settlement.has_no_stop_by(today)
      and settlement.place.km <= route.turn_km
      and route.days_used_by(settlement.place.km, today) <= @days_used
  }
}

// The boat doesn't go back above its last position.
fn River.highest_km(self) -> Km {
  min(@route().turn_km, @confirmation?.position.km else @route().turn_km)
}

// The spare days that are gone on the whole trip.
pub fn River.days_used(self, today: Date) -> Int {
  (@mooring?.days_used else 0) + @boat(today).days_used
}

// Whether its stop, if it has one, is still to come.
fn Settlement.has_no_stop_by(self, today: Date) -> Bool {
  stop = @stop else return true
  today < stop.day and stop.found is none
}

// Whether the boat has had time to sail past that km, after every stop and wait there or above.
spec fn has_left(settlements: [Settlement], km: Km, route: Trip, today: Date) -> Bool {
  days_over = route.days_used_by(km, today)
  days_over > 0 and every settlement in settlements {
    settlement.place.km < km or settlement.days_gone(route) < days_over
  }
}

// The spare days that are sure to be gone when the boat leaves here.
fn Settlement.days_gone(self, route: Trip) -> Int {
  if @stop is some(stop) { return route.days_used_by(@place.km, stop.day) + 1 }
  day = @called_off_on else return 0

  // The trip may have been changed since, but the boat never waits longer than it can spare.
  min(route.days_used_by(@place.km, day), route.spare_days)
}

pub fn River.outlook(self, today: Date) -> Outlook {
  // Each candidate is a settlement that's still ahead of the boat.
  claim every candidate in result.candidates {
    any settlement in @boat(today).ahead {
      settlement.id == candidate.id and settlement.candidate(@route()) == candidate
    }
  }

  boat = @boat(today)
  Outlook {
    candidates: candidates_in(boat.ahead, @route()),
    days_used: boat.days_used,
    spare_days: @route().spare_days,
  }
}

pub fn River.basis(self, today: Date) -> Basis {
  Basis {
    trip: @route(),
    mooring: @mooring,
    confirmation: @confirmation,
    outlook: @outlook(today),
    booked: booked(@boat(today).ahead).sorted_by(it => it.day),
  }
}

pub fn booked(settlements: [Settlement]) -> List<Booking> {
  settlements.filter_map(it => it.booking())
}

fn Settlement.booking(self) -> Booking? {
  day = try @stop?.day
  Booking { id: @id, km: @place.km, day, caught: try @report?.tally.home_by(day) }
}

fn candidates_in(settlements: [Settlement], route: Trip) -> List<Candidate> {
  settlements.filter_map(it => it.candidate(route))
}

// Returns none unless some group is home while the boat could still be here.
fn Settlement.candidate(self, route: Trip) -> Candidate? {
  tally = try @report?.tally
  waits = tally.groups.filter_map(group => wait_for(group, tally, @place.km, route))
  if waits.is_empty() { return none }
  Candidate { id: @id, km: @place.km, absent: tally.absent, waits }
}

fn wait_for(group: Group, tally: Tally, km: Km, route: Trip) -> Wait? {
  require census.households_in(tally.groups) == tally.absent

  home_on = try group.home_on
  ready_after = max(0, route.days_used_by(km, home_on))
  if ready_after >= route.spare_days { return none }
  Wait { home_on, households: tally.home_by(home_on), ready_after }
}

// The stop that these choices ask for here, if it's on offer.
fn Settlement.call_for(self, choices: [Choice], route: Trip) -> Call? {
  @candidate(route)?.call_for(choices)
}

// Replaces the stops that are still ahead with these, each on the first day that it can be with its
// group home.
pub fn River.approve(edit self, choices: [Choice], stamp: Stamp) {
  spec approved_on = trip.local_day(stamp.at)
  spec start = (old self).boat(approved_on)
  spec next = start.behind.size
  claim @settlements.size == (old @settlements).size and next <= @settlements.size
  claim @trip == old @trip and @mooring == old @mooring

  // It's refused only if the stops aren't candidates or don't fit, and then nothing changes.
  claim succeeds == (old self).outlook(approved_on).allows(choices)
  claim if fails { self == old self }

  // What's behind the boat stays as it was, and each stop ahead is on the first day that it can be.
  claim if succeeds { @settlements[..next] == start.behind }
  claim if succeeds {
    approved = @settlements[next..]
    every i, settlement in approved {
      settlement.stop is none or any choice in choices {
        is_on_first_day(approved, i, choice, @route(), start.days_used)
      }
    }
  }

  // It makes every stop that was asked for.
  claim if succeeds {
    every choice in choices { has_stop_at(@settlements[next..], choice.id) }
  }

  // Those are the days and the numbers that the page works out.
  claim if succeeds {
    booked(@settlements[next..]) == (old self).basis(approved_on).timetable_for(choices)
  }

  // Approving changes no report, and loses no stop or visit that a team has made. It makes no stop
  // but those that were asked for, and none on a day that has gone.
  claim @keeps_made_stops(old self, approved_on)
  claim if succeeds {
    are_replanned(@settlements[next..], start.ahead, choices, approved_on)
  }

  today = trip.local_day(stamp.at)
  if not @outlook(today).offers(choices) {
    fail calls.invalid("A stop has to be ahead of the boat, where families will be home in time.")
  }

  boat = @boat(today)
  planned = boat.replanned(@route(), choices, today)
  listed = @as_listed(@settlements).map(it => it.id)
  self = River {
    ..self,
    settlements: boat.behind + planned,
    listed,
    approval: stamp,
    has_news: false,
  }
}

spec fn has_stop_at(settlements: [Settlement], id: Text) -> Bool {
  any settlement in settlements { settlement.id == id and settlement.stop is not none }
}

// Whether the stop at `at` has that choice's group home, and couldn't be a day sooner: they come
// home that day, or the boat sails straight to it, from where it is now or from the stop before.
spec fn is_on_first_day(
  ahead: [Settlement],
  at: Int,
  choice: Choice,
  route: Trip,
  days_used: Int,
) -> Bool {
  require 0 <= at < ahead.size

  before = ahead[at].days_before_stop(route) else return false
  day = ahead[at].stop?.day else return false
  ahead[at].id == choice.id
    and before >= days_used
    and day >= choice.waits_for
    and (day == choice.waits_for
      or before == days_used
      or any i in 0..at { ahead[i].days_before_stop(route) == before - 1 })
}

// The settlements ahead, with just those stops.
fn Boat.replanned(self, route: Trip, choices: [Choice], today: Date) -> List<Settlement> {
  proved require @can_reach_all_ahead(route, today)

  spec stops = chosen(@ahead, route, choices)
  claim succeeds == planner.fits(stops, @days_used, route.spare_days)
  claim if succeeds {
    are_replanned(result, @ahead, choices, today)
      and stops_fit(route, result)
      and booked(result) == basis.timetable(route, stops, @days_used)
  }

  claim if succeeds { @has_stops_as_asked(result, route, choices) }

  var planned = List<Settlement>(), used: Int = @days_used
  for i, settlement in @ahead {
    invariant planned.size == i and used >= @days_used
    invariant stops_fit(route, planned) and stops_end_by(route, planned, used)
    invariant @has_stops_as_asked(planned, route, choices)

    // This is what ties the saved stops to the dates and numbers that a supervisor is shown.
    invariant @follows_timetable(planned, route, choices, used)
    invariant used == @days_used or any k in 0..i { planned[k].days_before_stop(route) == used - 1 }

    proof @timetable_goes_on(planned, route, choices, used)
    if settlement.call_for(choices, route) is some(call) {
      used = call.wait.days_after(used)
      if used > route.spare_days {
        fail calls.invalid("Those stops don't fit within the spare days.")
      }

      stop = Stop { day: route.day_at(settlement.place.km, used - 1) }
      planned.push(Settlement { ..settlement, stop, called_off_on: none })
    } else {
      planned.push(settlement.without_stop(today))
    }
  }

  planned
}

// Whether the `earlier` river's recorded visits are still here, and so are its stops whose day has
// come, unless a new position is upriver of them. `State.rules` holds every mutation to it.
pub fn River.keeps_made_stops(self, earlier: River, today: Date) -> Bool {
  earlier.settlements.all(was => {
    stop = was.stop else return true
    never_got_there =
      @mooring != earlier.mooring and @mooring is some(last) and last.position.km > was.place.km
    may_go = stop.found is none and (today < stop.day or never_got_there)
    may_go or @settlements.any(now => now.id == was.id and now.still_has(stop))
  })
}

fn Settlement.still_has(self, made: Stop) -> Bool {
  @stop is some(stop) and stop.day == made.day and (made.found is none or stop.found is not none)
}

// Whether all of these stops are over once that many spare days are gone.
spec fn stops_end_by(route: Trip, settlements: [Settlement], days_used: Int) -> Bool {
  every settlement in settlements {
    if settlement.days_before_stop(route) is some(before) { before < days_used }
  }
}

fn Settlement.without_stop(self, today: Date) -> Settlement {
  stop = @stop else return self
  Settlement { ..self, stop: none, called_off_on: if stop.day < today { stop.day } else { today } }
}
