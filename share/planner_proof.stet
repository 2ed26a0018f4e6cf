// The proof that no choice of stops is better than the suggestion.
part of planner

pub proof fn suggestion_is_best(outlook: Outlook, rival: [Call]) {
  spec (candidates, used, spare_days) =
    (outlook.candidates, outlook.route_days_used, outlook.spare_days)
  spec suggested = outlook.suggestion()
  claim is_choice(suggested, candidates) and fits(suggested, used, spare_days)
  claim if is_choice(rival, candidates) and fits(rival, used, spare_days) {
    rank(rival, used) <= rank(suggested, used)
  }

  best_among_are_best(candidates, groups_at_first(candidates), used, spare_days, rival)
}

// Whether the stops are at some of the candidates, in the same order and with none used twice, and
// each waits for one of its own groups.
pub spec fn is_choice(stops: [Call], candidates: [Candidate]) -> Bool {
  if stops.is_empty() { return true }
  if candidates.is_empty() { return false }
  is_choice(stops, candidates[1..])
    or (stops[0].at == candidates[0]
      and candidates[0].waits.has(stops[0].wait)
      and is_choice(stops[1..], candidates[1..]))
}

// Whether no two candidates have the same id, and no two of a candidate's groups the same date.
pub spec fn are_distinct(candidates: [Candidate]) -> Bool {
  every i, upper in candidates {
    (every j in i + 1..candidates.size { candidates[j].id != upper.id })
      and every one in upper.waits {
        every other in upper.waits { one == other or one.home_on != other.home_on }
      }
  }
}

pub spec fn ids_differ(stops: [Call]) -> Bool {
  every i, upper in stops {
    every j in i + 1..stops.size { stops[j].at.id != upper.at.id }
  }
}

// If the candidates are distinct, some of their stops can be found again from their choices.
pub proof fn choice_is_named(stops: [Call], candidates: [Candidate], choices: [Choice]) {
  require is_choice(stops, candidates) and are_distinct(candidates)
  require every stop in stops { choices.has(stop.choice()) }
  require every choice in choices {
    if candidates.any(it => it.id == choice.id) { stops.any(stop => stop.choice() == choice) }
  }

  claim candidates.filter_map(candidate => candidate.call_for(choices)) == stops
  claim ids_differ(stops)

  choice_is_among(stops, candidates)
  if candidates.is_empty() { return }
  if is_choice(stops, candidates[1..]) {
    choice_is_among(stops, candidates[1..])
    choice_is_named(stops, candidates[1..], choices)
  } else {
    choice_is_among(stops[1..], candidates[1..])
    choice_is_named(stops[1..], candidates[1..], choices)
  }
}

pub proof fn choice_is_among(stops: [Call], candidates: [Candidate]) {
  require is_choice(stops, candidates)
  claim every stop in stops { candidates.has(stop.at) and stop.at.waits.has(stop.wait) }
  decreases candidates.size

  if stops.is_empty() { return }
  choice_is_among(
    if is_choice(stops, candidates[1..]) { stops } else { stops[1..] },
    candidates[1..],
  )
}

pub spec fn fits(stops: [Call], used: Int, spare_days: Int) -> Bool {
  stops.is_empty() or route_days_after(stops, used) <= spare_days
}

// The spare days that are gone after the last stop. The boat waits at each until its group is home,
// and then spends a day there.
pub spec fn route_days_after(stops: [Call], used: Int) -> Int {
  claim result >= used

  stop = stops.first() else return used
  route_days_after(stops[1..], max(used, stop.wait.ready_after) + 1)
}

pub proof fn route_days_add_up(upper: [Call], lower: [Call], used: Int) {
  claim route_days_after(upper + lower, used)
    == route_days_after(lower, route_days_after(upper, used))

  if upper.first() is some(stop) {
    route_days_add_up(upper[1..], lower, max(used, stop.wait.ready_after) + 1)
  }
}

// The households that the stops wait for.
pub spec fn awaited(stops: [Call]) -> Int { stops.sum(stop => Int(stop.wait.households)) }

// More households rank higher, then fewer stops, and then fewer days.
spec fn rank(stops: [Call], used: Int) -> (Int, Int, Int) {
  (awaited(stops), -stops.size, -route_days_after(stops, used))
}

// Tries every way at each settlement, which would take far too long to run.
spec fn best_stops(candidates: [Candidate], used: Int, spare_days: Int) -> [Call] {
  best_among(candidates, groups_at_first(candidates), used, spare_days)
}

spec fn groups_at_first(candidates: [Candidate]) -> Int { candidates.first()?.waits.size else 0 }

// The same, if a stop at the first candidate may only wait for one of its first `count` groups.
spec fn best_among(candidates: [Candidate], count: Int, used: Int, spare_days: Int) -> [Call] {
  claim if used > spare_days { result.is_empty() }
  decreases (candidates.size, count)

  first = candidates.first() else return []
  lower = candidates[1..]
  if not (0 < count <= first.waits.size) {
    return best_among(lower, groups_at_first(lower), used, spare_days)
  }

  others = best_among(candidates, count - 1, used, spare_days)
  wait = first.waits[count - 1]
  after = max(used, wait.ready_after) + 1
  if after > spare_days { return others }
  stopping =
    [Call { at: first, wait }] + best_among(lower, groups_at_first(lower), after, spare_days)
  if rank(stopping, used) > rank(others, used) { stopping } else { others }
}

// The best stops that begin by waiting for that group at the first candidate, or by sailing past.
spec fn going_on(candidates: [Candidate], chosen: Wait?, used: Int, spare_days: Int) -> [Call] {
  first = candidates.first() else return []
  wait = chosen else return best_stops(candidates[1..], used, spare_days)
  [Call { at: first, wait }]
    + best_stops(candidates[1..], max(used, wait.ready_after) + 1, spare_days)
}

proof fn best_among_are_best(
  candidates: [Candidate],
  count: Int,
  used: Int,
  spare_days: Int,
  rival: [Call],
) {
  require 0 <= count <= groups_at_first(candidates)

  spec best = best_among(candidates, count, used, spare_days)
  claim is_choice(best, candidates) and fits(best, used, spare_days)
  claim if is_choice_among(rival, candidates, count) and fits(rival, used, spare_days) {
    rank(rival, used) <= rank(best, used)
  }

  decreases (candidates.size, count)

  first = candidates.first() else return
  lower = candidates[1..]
  if count == 0 {
    best_among_are_best(lower, groups_at_first(lower), used, spare_days, rival)
  } else {
    best_among_are_best(candidates, count - 1, used, spare_days, rival)
    after = max(used, first.waits[count - 1].ready_after) + 1
    best_among_are_best(
      lower,
      groups_at_first(lower),
      after,
      spare_days,
      rival[min(1, rival.size)..],
    )
  }
}

// `is_choice`, with only the first `count` of the first candidate's groups.
spec fn is_choice_among(stops: [Call], candidates: [Candidate], count: Int) -> Bool {
  if stops.is_empty() { return true }
  if candidates.is_empty() { return false }
  is_choice(stops, candidates[1..])
    or (stops[0].at == candidates[0]
      and is_choice(stops[1..], candidates[1..])
      and any k, wait in candidates[0].waits { k < count and wait == stops[0].wait })
}

// Whether `scores` has the best that these candidates allow, for each number of days gone.
spec fn are_best(scores: [Score], candidates: [Candidate], spare_days: Int) -> Bool {
  scores.size == spare_days + 1
    and every used, score in scores { is_best(score, candidates, used, spare_days) }
}

spec fn is_best(score: Score, candidates: [Candidate], used: Int, spare_days: Int) -> Bool {
  (score.households, -score.stops, -score.days)
    == rank(best_stops(candidates, used, spare_days), used)
}
