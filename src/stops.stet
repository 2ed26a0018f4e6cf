// The second stops on a river's return trip: where there could be one, and approving them.
part of river

// Where the timetable puts the boat on a given day. The settlements `behind` are past planning for:
// it has left them, or has begun its stop there. Those `ahead` are in the order that new stops
// would take. `days_used` counts from the start of the river's route.
pub data Boat { behind: List<Settlement>, ahead: List<Settlement>, days_used: Size }

pub fn River.boat(self, today: Date) -> Boat {
  spec km = @km_reached(today)
  claim result.behind == @settlements.filter(it => not it.is_ahead_of(km, today))
  claim is_permutation(result.ahead, @settlements.filter(it => it.is_ahead_of(km, today)))
  claim result.behind.size + result.ahead.size == @settlements.size
  claim is_in_stopping_order(result.ahead)
  claim result.days_used == @days_used_on_route(today)
  claim stops_end_by(@route(), result.behind, result.days_used)
  claim result.can_reach_all_ahead(@route(), today)
  claim if @last_position() is none
      and today < @trip.leaves_on
      and @settlements.all(it => it.stop?.found is none) {
    result.behind.is_empty() and result.days_used == 0
  }

  reached = @km_reached(today)
  var behind = List<Settlement>(), ahead = List<Settlement>()
  for settlement in @settlements {
    if settlement.is_ahead_of(reached, today) {
      ahead.push(settlement)
    } else {
      behind.push(settlement)
    }
  }

  ahead = @as_listed(ahead)
  ahead.sort_by(it => (-it.place.km, it.first_home() is none, it.first_home() else today))
  Boat { behind, ahead, days_used: @days_used_on_route(today) }
}

// The days used are just those of the stops and waits behind the boat, and of any wait where it is.
fn River.days_used_on_route(self, today: Date) -> Size {
  spec km = @km_reached(today)
  claim result <= @route().spare_days
  claim every settlement in @settlements { settlement.days_so_far(@route(), km, today) <= result }
  claim result == 0
    or any settlement in @settlements { settlement.days_so_far(@route(), km, today) == result }

  (route, reached) = (@route(), @km_reached(today))
  var used: Size = 0
  for settlement in @settlements {
    used = max(used, settlement.days_so_far(route, reached, today))
  }

  used
}

fn Settlement.days_so_far(self, route: Trip, km_reached: Int, today: Date) -> Int {
  if @is_ahead_of(km_reached, today) {
    route.days_used_by(@place.km, today)
  } else {
    @days_gone(route)
  }
}

// The highest km that the boat has yet to leave.
fn River.km_reached(self, today: Date) -> Int {
  claim result <= @highest_km()
  claim every settlement in @settlements {
    settlement.has_no_stop_by(today) or result <= settlement.place.km
  }

  claim every settlement in @settlements {
    settlement.place.km > result
      or @route().days_used_by(settlement.place.km, today) <= @route().spare_days
  }

  // It's never put further down than it can be, which would hide a candidate.
  claim @has_come_down_to(result, today)

  route = @route()
  var reached: Int = @highest_km(), used = 0
  for i, settlement in @settlements {
    invariant reached <= @highest_km() and @has_come_down_to(reached, today)
    invariant 0 <= used <= route.spare_days
    invariant every k in 0..i { @settlements[k].days_gone(route) <= used }
    invariant every k in 0..i {
      @settlements[k].has_no_stop_by(today) or reached <= @settlements[k].place.km
    }

    invariant every k in 0..i {
      @settlements[k].place.km > reached
        or @settlements.get(i)?.place.km == @settlements[k].place.km
        or route.days_used_by(@settlements[k].place.km, today) <= route.spare_days
    }

    km = settlement.place.km
    used = max(used, settlement.days_gone(route))
    if not settlement.has_no_stop_by(today) { reached = min(reached, km) }
    is_last_here = @settlements.get(i + 1)?.place.km != km
    if is_last_here and route.days_used_by(km, today) > used {
      prove has_left(@settlements, km, route, today)
      reached = min(reached, km - 1)
    }
  }

  reached
}

// Whether that's its last position, or a stop whose day has come, or just below a settlement that
// it has had time to leave.
spec fn River.has_come_down_to(self, km: Int, today: Date) -> Bool {
  km == @highest_km() or any settlement in @settlements {
    (km == settlement.place.km and not settlement.has_no_stop_by(today))
      or (km == settlement.place.km - 1
        and has_left(@settlements, settlement.place.km, @route(), today))
  }
}

// A stop uses its spare day as soon as that day begins, since the team may be out of signal.
fn Settlement.is_ahead_of(self, km_reached: Int, today: Date) -> Bool {
  @place.km <= km_reached and @has_no_stop_by(today)
}

fn Settlement.first_home(self) -> Date? { @report?.tally.groups.first()?.home_on }

// Downstream, and at one km, with the settlement whose first group is home sooner first.
spec fn is_in_stopping_order(settlements: [Settlement]) -> Bool {
  opaque

  every i, first in settlements {
    every j in i + 1..settlements.size {
      settlements[j].place.km <= first.place.km
        and if settlements[j].place.km == first.place.km
            and settlements[j].first_home() is some(later) {
              first.first_home() is some(sooner) and sooner <= later
            }
    }
  }
}

spec fn Boat.can_reach_all_ahead(self, route: Trip, today: Date) -> Bool {
  every settlement in @ahead {
    settlement.has_no_stop_by(today)
      and settlement.place.km <= route.turn_km
      and route.days_used_by(settlement.place.km, today) <= @days_used
  }
}

// The boat doesn't go back above its last position.
fn River.highest_km(self) -> Km {
  min(@route().turn_km, @confirmation?.position.km else @route().turn_km)
}

// The spare days that are gone on the whole trip.
pub fn River.days_used(self, today: Date) -> Int {
  (@mooring?.days_used else 0) + @days_used_on_route(today)
}

// Whether its stop, if it has one, is still to come.
fn Settlement.has_no_stop_by(self, today: Date) -> Bool {
  stop = @stop else return true
  today < stop.day and stop.found is none
}

// Whether the boat has had time to sail past that km, after every stop and wait there or above.
spec fn has_left(settlements: [Settlement], km: Km, route: Trip, today: Date) -> Bool {
  days_over = route.days_used_by(km, today)
  days_over > 0 and every settlement in settlements {
    settlement.place.km < km or settlement.days_gone(route) < days_over
  }
}

// The spare days that are sure to be gone when the boat leaves here.
fn Settlement.days_gone(self, route: Trip) -> Int {
  if @stop is some(stop) { return route.days_used_by(@place.km, stop.day) + 1 }
  day = @called_off_on else return 0

  // The trip may have been changed since, but the boat never waits longer than it can spare.
  min(route.days_used_by(@place.km, day), route.spare_days)
}

pub fn River.outlook(self, today: Date) -> Outlook {
  // Each candidate is a settlement that's still ahead of the boat.
  claim every candidate in result.candidates {
    any settlement in @boat(today).ahead {
      settlement.id == candidate.id and settlement.candidate(@route()) == candidate
    }
  }

  boat = @boat(today)
  Outlook {
    candidates: candidates_in(boat.ahead, @route()),
    days_used: boat.days_used,
    spare_days: @route().spare_days,
  }
}

pub fn River.basis(self, today: Date) -> Basis {
  Basis {
    trip: @route(),
    mooring: @mooring,
    confirmation: @confirmation,
    outlook: @outlook(today),
    booked: booked(@boat(today).ahead).sorted_by(it => it.day),
  }
}

pub fn booked(settlements: [Settlement]) -> List<Booking> {
  settlements.filter_map(it => it.booking())
}

fn Settlement.booking(self) -> Booking? {
  day = try @stop?.day
  Booking { id: @id, km: @place.km, day, caught: try @report?.tally.home_by(day) }
}

fn candidates_in(settlements: [Settlement], route: Trip) -> List<Candidate> {
  settlements.filter_map(it => it.candidate(route))
}

// Returns none unless some group is home while the boat could still be here.
fn Settlement.candidate(self, route: Trip) -> Candidate? {
  tally = try @report?.tally
  waits = tally.groups.filter_map(group => wait_for(group, tally, @place.km, route))
  if waits.is_empty() { return none }
  Candidate { id: @id, km: @place.km, absent: tally.absent, waits }
}

fn wait_for(group: Group, tally: Tally, km: Km, route: Trip) -> Wait? {
  require census.households_in(tally.groups) == tally.absent

  home_on = try group.home_on
  ready_after = max(0, route.days_used_by(km, home_on))
  if ready_after >= route.spare_days { return none }
  Wait { home_on, households: tally.home_by(home_on), ready_after }
}

// The stop that these choices ask for here, if it's on offer.
fn Settlement.call_for(self, choices: [Choice], route: Trip) -> Call? {
  @candidate(route)?.call_for(choices)
}

// Replaces the stops that are still ahead with these, each on the first day that it can be with its
// group home.
pub fn River.approve(edit self, choices: [Choice], stamp: Stamp) {
  spec approved_on = trip.local_day(stamp.at)
  claim @settlements.size == (old @settlements).size
  claim @trip == old @trip and @mooring == old @mooring

  // It's refused only if the stops aren't candidates or don't fit, and then nothing changes.
  claim succeeds == (old self).allows(choices, approved_on)
  claim if fails { self == old self }

  claim if succeeds { @is_approved_from(old self, choices, approved_on) }

  // Approving changes no report, and loses no stop or visit that a team has made.
  claim @keeps_made_stops(old self, approved_on)
  claim has_all_fieldwork(@settlements, old @settlements)

  today = trip.local_day(stamp.at)
  if not @outlook(today).offers(choices) {
    fail calls.invalid("A stop has to be ahead of the boat, where families will be home in time.")
  }

  boat = @boat(today)
  planned = boat.replanned(@route(), choices, today)
  proof @can_go_on_with(boat, planned, choices, today)
  prove (boat.behind + planned)[boat.behind.size..] == planned
  proof boat.makes_stops_as_asked(planned, @outlook(today), @route(), choices)
  prove @basis(today).timetable_for(choices)
    == basis.timetable(@route(), chosen(boat.ahead, @route(), choices), boat.days_used)

  listed = @as_listed(@settlements).map(it => it.id)
  self = River {
    ..self,
    settlements: boat.behind + planned,
    listed,
    approval: stamp,
    has_news: false,
  }
}

// This and the next three are opaque, which keeps them out of the proof of the store's rules.
spec fn River.allows(self, choices: [Choice], today: Date) -> Bool {
  opaque

  @outlook(today).allows(choices)
}

// What's behind the boat stays as it was. Ahead of it there are just the stops that were asked for,
// none on a day that has gone, with the days and the numbers that the page works out.
spec fn River.is_approved_from(self, earlier: River, choices: [Choice], today: Date) -> Bool {
  opaque

  boat = earlier.boat(today)
  if boat.behind.size > @settlements.size { return false }
  ahead = @settlements[boat.behind.size..]
  @settlements[..boat.behind.size] == boat.behind
    and are_replanned(ahead, boat.ahead, choices, today)
    and are_as_chosen(ahead, choices, earlier.route(), boat.days_used)
    and booked(ahead) == earlier.basis(today).timetable_for(choices)
}

spec fn has_all_fieldwork(later: [Settlement], earlier: [Settlement]) -> Bool {
  opaque

  every was in earlier {
    any now in later {
      now.id == was.id
        and now.place == was.place
        and now.report == was.report
        and now.stop?.found == was.stop?.found
    }
  }
}

// Whether each choice has a stop, and each stop is on the first day that it can be for one of them.
spec fn are_as_chosen(ahead: [Settlement], choices: [Choice], route: Trip, days_used: Int) -> Bool {
  opaque

  (every choice in choices { has_stop_at(ahead, choice.id) }) and every i, settlement in ahead {
    settlement.stop is none
      or any choice in choices { is_on_first_day(ahead, i, choice, route, days_used) }
  }
}

spec fn has_stop_at(settlements: [Settlement], id: Text) -> Bool {
  any settlement in settlements { settlement.id == id and settlement.stop is not none }
}

// Whether the stop at `at` has that choice's group home, and couldn't be a day sooner: they come
// home that day, or the boat sails straight to it, from where it is now or from the stop before.
spec fn is_on_first_day(
  ahead: [Settlement],
  at: Int,
  choice: Choice,
  route: Trip,
  days_used: Int,
) -> Bool {
  require 0 <= at < ahead.size

  before = ahead[at].days_before_stop(route) else return false
  day = ahead[at].stop?.day else return false
  ahead[at].id == choice.id
    and before >= days_used
    and day >= choice.waits_for
    and (day == choice.waits_for
      or before == days_used
      or any i in 0..at { ahead[i].days_before_stop(route) == before - 1 })
}

// The settlements ahead, with just those stops.
fn Boat.replanned(self, route: Trip, choices: [Choice], today: Date) -> List<Settlement> {
  proved require @can_reach_all_ahead(route, today)

  spec stops = chosen(@ahead, route, choices)
  claim succeeds == planner.fits(stops, @days_used, route.spare_days)
  claim if succeeds {
    are_replanned(result, @ahead, choices, today)
      and stops_fit(route, result)
      and booked(result) == basis.timetable(route, stops, @days_used)
  }

  claim if succeeds { @has_stops_as_asked(result, route, choices) }
  claim if succeeds { result.all(it => it.stops_after(route, @days_used - 1)) }

  var planned = List<Settlement>(), used: Int = @days_used
  for i, settlement in @ahead {
    invariant planned.size == i and used >= @days_used
    invariant stops_fit(route, planned) and stops_end_by(route, planned, used)
    invariant @has_stops_as_asked(planned, route, choices)

    // This is what ties the saved stops to the dates and numbers that a supervisor is shown.
    invariant @follows_timetable(planned, route, choices, used)
    invariant used == @days_used or any k in 0..i { planned[k].days_before_stop(route) == used - 1 }

    proof @timetable_goes_on(planned, route, choices, used)
    if settlement.call_for(choices, route) is some(call) {
      used = call.wait.days_after(used)
      if used > route.spare_days {
        fail calls.invalid("Those stops don't fit within the spare days.")
      }

      stop = Stop { day: route.day_at(settlement.place.km, used - 1) }
      planned.push(Settlement { ..settlement, stop, called_off_on: none })
    } else {
      planned.push(settlement.without_stop(today))
    }
  }

  planned
}

// Whether the `earlier` river's recorded visits are still here, and so are its stops whose day has
// come, unless a new position is upriver of them. `State.rules` holds every mutation to it.
pub fn River.keeps_made_stops(self, earlier: River, today: Date) -> Bool {
  earlier.settlements.all(was => {
    stop = was.stop else return true
    never_got_there =
      @mooring != earlier.mooring and @mooring is some(last) and last.position.km > was.place.km
    may_go = stop.found is none and (today < stop.day or never_got_there)
    may_go or @settlements.any(now => now.id == was.id and now.still_has(stop))
  })
}

fn Settlement.still_has(self, made: Stop) -> Bool {
  @stop is some(stop) and stop.day == made.day and (made.found is none or stop.found is not none)
}

// Whether all of these stops are over once that many spare days are gone.
spec fn stops_end_by(route: Trip, settlements: [Settlement], days_used: Int) -> Bool {
  every settlement in settlements {
    if settlement.days_before_stop(route) is some(before) { before < days_used }
  }
}

fn Settlement.without_stop(self, today: Date) -> Settlement {
  stop = @stop else return self
  Settlement { ..self, stop: none, called_off_on: if stop.day < today { stop.day } else { today } }
}
