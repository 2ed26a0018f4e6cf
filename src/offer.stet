// What a supervisor is offered: where there could be a stop, and the stops that are approved.
part of river

pub fn River.outlook(self, today: Date) -> Outlook {
  // Each candidate is a settlement that's still ahead of the boat.
  claim every candidate in result.candidates {
    any settlement in @boat(today).ahead {
      settlement.id == candidate.id and settlement.candidate(@route()) == candidate
    }
  }

  boat = @boat(today)
  Outlook {
    candidates: candidates_in(boat.ahead, @route()),
    route_days_used: boat.route_days_used,
    spare_days: @route().spare_days,
  }
}

pub fn River.basis(self, today: Date) -> Basis {
  Basis {
    route: @route(),
    mooring: @mooring,
    confirmation: @confirmation,
    outlook: @outlook(today),
    booked: booked(@boat(today).ahead).sorted_by(it => it.day),
  }
}

pub fn booked(settlements: [Settlement]) -> List<Booking> {
  settlements.filter_map(it => it.booking())
}

fn Settlement.booking(self) -> Booking? {
  day = try @stop?.day
  Booking { id: @id, km: @place.km, day, caught: try @report?.tally.home_by(day) }
}

fn candidates_in(settlements: [Settlement], route: Trip) -> List<Candidate> {
  settlements.filter_map(it => it.candidate(route))
}

// Returns none unless some group is home while the boat could still be here.
fn Settlement.candidate(self, route: Trip) -> Candidate? {
  tally = try @report?.tally
  waits = tally.groups.filter_map(group => wait_for(group, tally, @place.km, route))
  if waits.is_empty() { return none }
  Candidate { id: @id, km: @place.km, absent: tally.absent, waits }
}

fn wait_for(group: Group, tally: Tally, km: Km, route: Trip) -> Wait? {
  require census.households_in(tally.groups) == tally.absent

  home_on = try group.home_on
  ready_after = max(0, route.days_used_by(km, home_on))
  if ready_after >= route.spare_days { return none }
  Wait { home_on, households: tally.home_by(home_on), ready_after }
}

// The stop that these choices ask for here, if it's on offer.
fn Settlement.call_for(self, choices: [Choice], route: Trip) -> Call? {
  @candidate(route)?.call_for(choices)
}

// ## For the proofs of both the approval and the suggestion

// The stops that these choices ask for, in the settlements' order.
spec fn chosen(settlements: [Settlement], route: Trip, choices: [Choice]) -> [Call] {
  candidates_in(settlements, route).filter_map(candidate => candidate.call_for(choices))
}

// On any of the spare days, a candidate's groups tell what a stop there catches.
proof fn Settlement.candidate_catches(self, route: Trip, day: Date) {
  require 0 <= route.days_used_by(@place.km, day) < route.spare_days

  spec home = @report?.tally.home_by(day) else 0
  claim (@candidate(route)?.caught_on(day) else 0) == home
  claim if home > 0 {
    @candidate(route) is some(candidate)
      and any wait in candidate.waits { wait.home_on <= day and wait.households == home }
  }

  tally = @report?.tally else return
  prove every group in tally.groups {
    if group.home_on is some(home_on) and home_on <= day { tally.home_by(home_on) <= home }
  } by {
    more_are_home(tally, group.home_on else day, day)
  }

  if @candidate(route) is some(candidate) {
    prove every wait in candidate.waits {
      if wait.home_on <= day { wait.households <= home }
    }
  }

  dates = tally.groups.filter(it => it.is_home_by(day)).map(it => it.home_on else day)
  if dates.max() is some(last) {
    more_are_home(tally, day, last)
    prove any group in tally.groups { group.home_on == last }
    prove @candidate(route) is some(candidate)
      and any wait in candidate.waits { wait.home_on == last and wait.households == home }
  } else {
    prove every group in tally.groups { not group.is_home_by(day) }
  }
}

proof fn more_are_home(tally: Tally, day: Date, other: Date) {
  require every group in tally.groups {
    if group.is_home_by(day) { group.is_home_by(other) }
  }

  claim tally.home_by(day) <= tally.home_by(other)
}
