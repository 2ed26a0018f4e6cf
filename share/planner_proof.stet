// The proof that no choice of stops is better than the suggestion.
part of planner

pub proof fn suggestion_is_best(outlook: Outlook, rival: [Candidate]) {
  spec (candidates, used, spare_days) = (outlook.candidates, outlook.days_used, outlook.spare_days)
  spec suggested = outlook.suggestion()
  claim is_choice(suggested, candidates) and fits(suggested, used, spare_days)
  claim if is_choice(rival, candidates) and fits(rival, used, spare_days) {
    rank(rival, used) <= rank(suggested, used)
  }

  best_stops_are_best(candidates, used, spare_days, rival)
}

// Whether the stops are some of the candidates, in the same order and with none used twice.
pub spec fn is_choice(stops: [Candidate], candidates: [Candidate]) -> Bool {
  if stops.is_empty() { return true }
  if candidates.is_empty() { return false }
  is_choice(stops, candidates[1..])
    or (stops[0] == candidates[0] and is_choice(stops[1..], candidates[1..]))
}

pub spec fn ids_differ(stops: [Candidate]) -> Bool {
  every i, upper in stops {
    every j in i + 1..stops.size { stops[j].id != upper.id }
  }
}

// If the candidates' ids differ, a choice of stops can be found again from its ids.
pub proof fn choice_is_named(stops: [Candidate], candidates: [Candidate], ids: [Text]) {
  require is_choice(stops, candidates) and ids_differ(candidates)
  require every candidate in candidates {
    ids.has(candidate.id) == stops.any(stop => stop.id == candidate.id)
  }

  claim candidates.filter(candidate => ids.has(candidate.id)) == stops
  claim ids_differ(stops) and every stop in stops { candidates.has(stop) }

  choice_is_among(stops, candidates)
  if candidates.is_empty() { return }
  if is_choice(stops, candidates[1..]) {
    choice_is_among(stops, candidates[1..])
    choice_is_named(stops, candidates[1..], ids)
  } else {
    choice_is_among(stops[1..], candidates[1..])
    choice_is_named(stops[1..], candidates[1..], ids)
  }
}

proof fn choice_is_among(stops: [Candidate], candidates: [Candidate]) {
  require is_choice(stops, candidates)
  claim every stop in stops { candidates.has(stop) }
  decreases candidates.size

  if stops.is_empty() { return }
  choice_is_among(
    if is_choice(stops, candidates[1..]) { stops } else { stops[1..] },
    candidates[1..],
  )
}

pub spec fn fits(stops: [Candidate], used: Int, spare_days: Int) -> Bool {
  stops.is_empty() or days_gone(stops, used) <= spare_days
}

// The spare days that are gone after the last stop. The boat waits at each until its families are
// home, and then spends a day there.
pub spec fn days_gone(stops: [Candidate], used: Int) -> Int {
  claim result >= used

  stop = stops.first() else return used
  days_gone(stops[1..], max(used, stop.ready_after) + 1)
}

pub proof fn days_gone_add_up(upper: [Candidate], lower: [Candidate], used: Int) {
  claim days_gone(upper + lower, used) == days_gone(lower, days_gone(upper, used))

  if upper.first() is some(stop) {
    days_gone_add_up(upper[1..], lower, max(used, stop.ready_after) + 1)
  }
}

// More households rank higher, then fewer stops, and then fewer days.
spec fn rank(stops: [Candidate], used: Int) -> (Int, Int, Int) {
  (stops.sum(stop => Int(stop.absent)), -stops.size, -days_gone(stops, used))
}

// Tries both ways at each settlement, which would take far too long to run.
spec fn best_stops(candidates: [Candidate], used: Int, spare_days: Int) -> [Candidate] {
  first = candidates.first() else return []
  sailing_on = best_stops(candidates[1..], used, spare_days)
  after = max(used, first.ready_after) + 1
  if after > spare_days { return sailing_on }
  stopping = [first] + best_stops(candidates[1..], after, spare_days)
  if rank(stopping, used) > rank(sailing_on, used) { stopping } else { sailing_on }
}

proof fn best_stops_are_best(
  candidates: [Candidate],
  used: Int,
  spare_days: Int,
  rival: [Candidate],
) {
  spec best = best_stops(candidates, used, spare_days)
  claim is_choice(best, candidates) and fits(best, used, spare_days)
  claim if is_choice(rival, candidates) and fits(rival, used, spare_days) {
    rank(rival, used) <= rank(best, used)
  }

  if candidates.first() is some(first) {
    best_stops_are_best(candidates[1..], used, spare_days, rival)
    after = max(used, first.ready_after) + 1
    best_stops_are_best(candidates[1..], after, spare_days, rival[min(1, rival.size)..])
  }
}

// Whether `scores` has the best that these candidates allow, for each number of days gone.
spec fn are_best(scores: [Score], candidates: [Candidate], spare_days: Int) -> Bool {
  scores.size == spare_days + 1
    and every used, score in scores { is_best(score, candidates, used, spare_days) }
}

spec fn is_best(score: Score, candidates: [Candidate], used: Int, spare_days: Int) -> Bool {
  (score.households, -score.stops, -score.days)
    == rank(best_stops(candidates, used, spare_days), used)
}
