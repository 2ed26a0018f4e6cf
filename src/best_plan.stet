// The proof that no return trip catches more households than the suggestion. It says what a boat
// could do from the reports and the calendar alone, so it also covers finding the candidates.
part of river

// A plan has a day, or none, for each of the settlements ahead. This says whether a boat that has
// used that many spare days could make all of its stops, and find someone at each.
spec fn is_possible(plan: [Date?], ahead: [Settlement], route: Trip, days_used: Int) -> Bool {
  if plan.size != ahead.size { return false }
  settlement = ahead.first() else return true
  day = plan[0] else return is_possible(plan[1..], ahead[1..], route, days_used)
  could_stop(settlement, day, route, days_used)
    and is_possible(plan[1..], ahead[1..], route, spare_day(settlement, day, route) + 1)
}

spec fn could_stop(settlement: Settlement, day: Date, route: Trip, days_used: Int) -> Bool {
  settlement.report is some(report)
    and report.tally.absent > 0
    and report.tally.home_on() is some(home_on)
    and time.days_between(home_on, day) >= 0
    and days_used <= spare_day(settlement, day, route) < route.spare_days
}

// Which spare day a stop would take, counting from 0.
spec fn spare_day(settlement: Settlement, day: Date, route: Trip) -> Int {
  sailed = max(0, route.turn_km - settlement.place.km) / route.km_per_day
  time.days_between(route.leaves_on, day) - sailed
}

spec fn households_caught(plan: [Date?], ahead: [Settlement]) -> Int {
  if plan.is_empty() or ahead.is_empty() { return 0 }
  here = if plan[0] is none { 0 } else { ahead[0].report?.tally.absent else 0 }
  here + households_caught(plan[1..], ahead[1..])
}

// Every settlement ahead of the boat that could have a stop is offered, with all of its absent.
pub proof fn no_candidate_is_missed(saved: River, today: Date, i: Size, day: Date) {
  require saved.boat(today).next <= i < saved.settlements.size

  spec settlement = saved.settlements[i]
  claim if could_stop(settlement, day, saved.route(), 0) {
    any candidate in saved.outlook(today).candidates {
      candidate.id == settlement.id and candidate.absent == settlement.report?.tally.absent
    }
  }
}

pub proof fn no_plan_beats_the_suggestion(saved: River, today: Date, plan: [Date?]) {
  spec boat = saved.boat(today)
  spec ahead = saved.settlements[boat.next..]
  spec suggested = saved.outlook(today).suggestion()
  spec suggestion_catches = suggested.sum(stop => Int(stop.absent))
  claim if is_possible(plan, ahead, saved.route(), boat.days_used) {
    households_caught(plan, ahead) < suggestion_catches
      or (households_caught(plan, ahead) == suggestion_catches
        and plan.count(day => day is not none) >= suggested.size)
  }

  if is_possible(plan, ahead, saved.route(), boat.days_used) {
    plan_is_a_choice(plan, ahead, saved.route(), boat.days_used, boat.days_used)
    planner.suggestion_is_best(saved.outlook(today), stops_of(plan, ahead, saved.route()))
  }
}

// The suggestion isn't best just on paper: its ids name just its stops, and they can be approved.
pub proof fn suggestion_is_allowed(saved: River, today: Date) {
  require ids_differ(saved.settlements)

  spec outlook = saved.outlook(today)
  spec ids = outlook.suggestion().map(stop => stop.id)
  claim outlook.allows(ids) and outlook.stops_at(ids) == outlook.suggestion()

  candidates_differ(saved.settlements[saved.boat(today).next..], saved.route())
  planner.suggestion_is_best(outlook, [])
  planner.choice_is_named(outlook.suggestion(), outlook.candidates, ids)
}

// A supervisor may approve the stops of any possible plan, listed in any order.
pub proof fn possible_stops_are_allowed(saved: River, today: Date, plan: [Date?], ids: [Text]) {
  spec boat = saved.boat(today)
  spec ahead = saved.settlements[boat.next..]

  require is_possible(plan, ahead, saved.route(), boat.days_used)
  require plan.size == ahead.size
    and every i, settlement in ahead { ids.has(settlement.id) == (plan[i] is not none) }
  require every i, id in ids {
    not ids[..i].has(id) and ahead.any(settlement => settlement.id == id)
  }

  claim saved.outlook(today).allows(ids)

  plan_is_a_choice(plan, ahead, saved.route(), boat.days_used, boat.days_used)
  plan_is_chosen(plan, ahead, saved.route(), ids)
}

// ## Lemmas

// The plan as the planner would have it.
spec fn stops_of(plan: [Date?], ahead: [Settlement], route: Trip) -> [Candidate] {
  if plan.is_empty() or ahead.is_empty() { return [] }
  lower = stops_of(plan[1..], ahead[1..], route)
  if plan[0] is not none and ahead[0].candidate(route) is some(stop) {
    [stop] + lower
  } else {
    lower
  }
}

// The planner makes each stop as soon as it can, so it has `used` no more days than the plan has.
proof fn plan_is_a_choice(
  plan: [Date?],
  ahead: [Settlement],
  route: Trip,
  days_used: Int,
  used: Int,
) {
  require is_possible(plan, ahead, route, days_used) and 0 <= used <= days_used

  spec stops = stops_of(plan, ahead, route)
  claim planner.is_choice(stops, candidates_in(ahead, route))
  claim planner.fits(stops, used, route.spare_days)
  claim stops.sum(stop => Int(stop.absent)) == households_caught(plan, ahead)
  claim stops.size == plan.count(day => day is not none)
  claim every i, settlement in ahead { plan[i] is none or settlement.candidate(route) is not none }

  settlement = ahead.first() else return
  if plan[0] is some(day) and settlement.candidate(route) is some(stop) {
    plan_is_a_choice(
      plan[1..],
      ahead[1..],
      route,
      spare_day(settlement, day, route) + 1,
      max(used, stop.ready_after) + 1,
    )
  } else {
    plan_is_a_choice(plan[1..], ahead[1..], route, days_used, used)
  }
}

proof fn plan_is_chosen(plan: [Date?], ahead: [Settlement], route: Trip, ids: [Text]) {
  require plan.size == ahead.size
    and every i, settlement in ahead { ids.has(settlement.id) == (plan[i] is not none) }
  claim chosen(ahead, route, ids) == stops_of(plan, ahead, route)

  if not ahead.is_empty() { plan_is_chosen(plan[1..], ahead[1..], route, ids) }
}

proof fn candidates_differ(settlements: [Settlement], route: Trip) {
  require ids_differ(settlements)

  spec candidates = candidates_in(settlements, route)
  claim planner.ids_differ(candidates)
  claim every candidate in candidates { settlements.any(it => it.id == candidate.id) }

  if not settlements.is_empty() { candidates_differ(settlements[1..], route) }
}
