// The proof that no return trip catches more households than the suggestion. It says what a boat
// could do from the reports and the calendar alone, so it also covers finding the candidates.
part of river

// A plan has a day, or none, for each of the settlements ahead. This says whether a boat that has
// used that many spare days could make all of its stops in that order, and find someone at each.
spec fn is_possible(plan: [Date?], ahead: [Settlement], route: Trip, route_days_used: Int) -> Bool {
  if plan.size != ahead.size { return false }
  settlement = ahead.first() else return true
  day = plan[0] else return is_possible(plan[1..], ahead[1..], route, route_days_used)
  could_stop(settlement, day, route, route_days_used)
    and is_possible(plan[1..], ahead[1..], route, route_days_before(settlement, day, route) + 1)
}

spec fn could_stop(settlement: Settlement, day: Date, route: Trip, route_days_used: Int) -> Bool {
  found_on(settlement, day) > 0
    and route_days_used <= route_days_before(settlement, day, route) < route.spare_days
}

// The absent households that are expected home by that day.
spec fn found_on(settlement: Settlement, day: Date) -> Int {
  report = settlement.report else return 0
  report.tally.groups.sum(group => {
    if group.home_on is some(home_on) and time.days_between(home_on, day) >= 0 {
      Int(group.households)
    } else {
      0
    }
  })
}

// Which of the route's spare days a stop would take, counting from 0.
spec fn route_days_before(settlement: Settlement, day: Date, route: Trip) -> Int {
  sailed = max(0, route.turn_km - settlement.place.km) / route.km_per_day
  time.days_between(route.leaves_on, day) - sailed
}

spec fn households_caught(plan: [Date?], ahead: [Settlement]) -> Int {
  if plan.is_empty() or ahead.is_empty() { return 0 }
  here = if plan[0] is some(day) { found_on(ahead[0], day) } else { 0 }
  here + households_caught(plan[1..], ahead[1..])
}

// Every settlement ahead of the boat that could have a stop is offered, with all who are home by
// that day.
pub proof fn no_candidate_is_missed(saved: River, today: Date, i: Size, day: Date) {
  require i < saved.boat(today).ahead.size

  spec settlement = saved.boat(today).ahead[i]
  claim if could_stop(settlement, day, saved.route(), 0) {
    any candidate in saved.outlook(today).candidates {
      candidate.id == settlement.id and candidate.caught_on(day) == found_on(settlement, day)
    }
  }

  if could_stop(settlement, day, saved.route(), 0) {
    found_are_home(settlement, day)
    settlement.candidate_catches(saved.route(), day)
    candidate_is_among(saved.boat(today).ahead, i, saved.route())
  }
}

// The groups on offer are just those that have a date, and are home by the last spare day.
pub proof fn groups_are_offered_if_in_time(settlement: Settlement, route: Trip, home_on: Date) {
  spec is_offered = settlement.candidate(route) is some(candidate)
    and candidate.waits.any(it => it.home_on == home_on)
  claim is_offered
    == (settlement.report is some(report)
      and report.tally.groups.any(it => it.home_on == home_on)
      and max(0, route_days_before(settlement, home_on, route)) < route.spare_days)
}

pub proof fn no_plan_beats_the_suggestion(saved: River, today: Date, plan: [Date?]) {
  spec boat = saved.boat(today)
  spec ahead = boat.ahead
  spec suggested = saved.outlook(today).suggestion()
  spec suggestion_catches =
    basis.timetable(saved.route(), suggested, boat.route_days_used).sum(it => it.caught)
  claim if is_possible(plan, ahead, saved.route(), boat.route_days_used) {
    households_caught(plan, ahead) < suggestion_catches
      or (households_caught(plan, ahead) == suggestion_catches
        and plan.count(day => day is not none) >= suggested.size)
  }

  if is_possible(plan, ahead, saved.route(), boat.route_days_used) {
    plan_is_a_choice(plan, ahead, saved.route(), boat.route_days_used, boat.route_days_used)
    planner.suggestion_is_best(saved.outlook(today), stops_of(plan, ahead, saved.route()))
    planner.choice_is_among(suggested, saved.outlook(today).candidates)
    stops_catch_their_groups(saved.route(), suggested, boat.route_days_used)
  }
}

// The suggestion isn't best just on paper: its choices name just its stops, and can be approved.
pub proof fn suggestion_is_allowed(saved: River, today: Date) {
  require ids_differ(saved.settlements)

  spec outlook = saved.outlook(today)
  spec choices = outlook.suggestion().map(stop => stop.choice())
  claim outlook.allows(choices) and outlook.stops_at(choices) == outlook.suggestion()

  ids_differ_ahead(saved, today)
  candidates_differ(saved.boat(today).ahead, saved.route())
  planner.suggestion_is_best(outlook, [])
  planner.choice_is_named(outlook.suggestion(), outlook.candidates, choices)
}

// A supervisor may approve the stops of any possible plan, listed in any order, with each waiting
// for any group that's home by its day.
pub proof fn possible_stops_are_allowed(
  saved: River,
  today: Date,
  plan: [Date?],
  choices: [Choice],
) {
  spec boat = saved.boat(today)
  spec ahead = boat.ahead

  require is_possible(plan, ahead, saved.route(), boat.route_days_used)
  require follows_plan(choices, plan, ahead)
  require every i, choice in choices {
    choices[..i].all(other => other.id != choice.id)
      and ahead.any(settlement => settlement.id == choice.id)
  }

  claim saved.outlook(today).allows(choices)

  choices_fit(choices, plan, ahead, saved.route(), boat.route_days_used, boat.route_days_used)
}

// Whether each choice is at a stop of the plan, and for a group that's home by then.
spec fn follows_plan(choices: [Choice], plan: [Date?], ahead: [Settlement]) -> Bool {
  plan.size == ahead.size and every i, settlement in ahead {
    every choice in choices {
      if choice.id == settlement.id {
        plan[i] is some(day)
          and choice.waits_for <= day
          and settlement.report is some(report)
          and report.tally.groups.any(it => it.home_on == choice.waits_for)
      }
    }
  }
}

// ## Lemmas

// The plan as the planner would have it. Each stop waits for the last group that it catches.
spec fn stops_of(plan: [Date?], ahead: [Settlement], route: Trip) -> [Call] {
  if plan.is_empty() or ahead.is_empty() { return [] }
  lower = stops_of(plan[1..], ahead[1..], route)
  if plan[0] is some(day) and call_on(ahead[0], day, route) is some(stop) {
    [stop] + lower
  } else {
    lower
  }
}

spec fn call_on(settlement: Settlement, day: Date, route: Trip) -> Call? {
  at = try settlement.candidate(route)
  Call {
    at,
    wait: try at.waits.first_where(
      it => it.home_on <= day and it.households == found_on(settlement, day)
    ),
  }
}

// The planner makes each stop as soon as it can, so it has `used` no more days than the plan has.
proof fn plan_is_a_choice(
  plan: [Date?],
  ahead: [Settlement],
  route: Trip,
  route_days_used: Int,
  used: Int,
) {
  require is_possible(plan, ahead, route, route_days_used) and 0 <= used <= route_days_used

  spec stops = stops_of(plan, ahead, route)
  claim planner.is_choice(stops, candidates_in(ahead, route))
  claim planner.fits(stops, used, route.spare_days)
  claim planner.awaited(stops) == households_caught(plan, ahead)
  claim stops.size == plan.count(day => day is not none)

  settlement = ahead.first() else return
  if plan[0] is some(day) {
    found_are_home(settlement, day)
    settlement.candidate_catches(route, day)
  }

  if plan[0] is some(day) and call_on(settlement, day, route) is some(stop) {
    plan_is_a_choice(
      plan[1..],
      ahead[1..],
      route,
      route_days_before(settlement, day, route) + 1,
      max(used, stop.wait.ready_after) + 1,
    )
  } else {
    plan_is_a_choice(plan[1..], ahead[1..], route, route_days_used, used)
  }
}

// Any group that's home by a stop of the plan is on offer, and waiting for it takes no longer.
proof fn choices_fit(
  choices: [Choice],
  plan: [Date?],
  ahead: [Settlement],
  route: Trip,
  route_days_used: Int,
  used: Int,
) {
  require is_possible(plan, ahead, route, route_days_used) and 0 <= used <= route_days_used
  require follows_plan(choices, plan, ahead)
  claim planner.fits(chosen(ahead, route, choices), used, route.spare_days)
  claim every settlement in ahead {
    every choice in choices {
      if choice.id == settlement.id {
        settlement.candidate(route) is some(candidate)
          and candidate.waits.any(it => it.home_on == choice.waits_for)
      }
    }
  }

  settlement = ahead.first() else return
  call = settlement.call_for(choices, route)
  choices_fit(
    choices,
    plan[1..],
    ahead[1..],
    route,
    if plan[0] is some(day) {
      route_days_before(settlement, day, route) + 1
    } else {
      route_days_used
    },
    if call is some(stop) { max(used, stop.wait.ready_after) + 1 } else { used },
  )
}

proof fn candidate_is_among(settlements: [Settlement], at: Int, route: Trip) {
  require 0 <= at < settlements.size
  claim if settlements[at].candidate(route) is some(candidate) {
    candidates_in(settlements, route).has(candidate)
  }
}

proof fn ids_differ_ahead(saved: River, today: Date) {
  require ids_differ(saved.settlements)
  claim ids_differ(saved.boat(today).ahead)

  km = saved.km_reached(today)
  unsorted = saved.settlements.filter(it => it.is_ahead_of(km, today))
  prove ids_differ(unsorted)
}

proof fn found_are_home(settlement: Settlement, day: Date) {
  claim found_on(settlement, day) == (settlement.report?.tally.home_by(day) else 0)
}

// Each stop's day comes once its group is home, so it catches at least those.
proof fn stops_catch_their_groups(route: Trip, stops: [Call], used: Int) {
  require used >= 0 and planner.fits(stops, used, route.spare_days)
  require every stop in stops {
    stop.at.waits.has(stop.wait)
      and route.days_used_by(stop.at.km, stop.wait.home_on) <= stop.wait.ready_after
  }

  claim basis.timetable(route, stops, used).sum(it => it.caught) >= planner.awaited(stops)

  last = stops.last() else return
  upper = stops[..stops.size - 1]
  planner.route_days_add_up(upper, [last], used)
  stops_catch_their_groups(route, upper, used)
  day = route.date_at(last.at.km, planner.route_days_after(stops, used) - 1)
  prove last.wait.home_on <= day
  prove last.at.caught_on(day) >= last.wait.households
}

proof fn candidates_differ(settlements: [Settlement], route: Trip) {
  require ids_differ(settlements)

  spec candidates = candidates_in(settlements, route)
  claim planner.are_distinct(candidates)
  claim every candidate in candidates { settlements.any(it => it.id == candidate.id) }

  if not settlements.is_empty() { candidates_differ(settlements[1..], route) }
}
