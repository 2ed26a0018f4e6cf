// Chooses where to stop on the way back, and which group of families to wait for there. It counts
// in spare days: each stop uses one, and so does each day of waiting for families to come home.
// They are all route days, as trip.stet has it.
part planner_proof

import json { Json }
import time { Date }
import ./census { Count }
import ./trip { Km, SpareDays }

// A group that a stop could wait for. It's home once the boat has used `ready_after` spare days,
// whether on stops further up or by waiting. `households` includes the groups that are home sooner.
pub data Wait { home_on: Date, households: Count, ready_after: SpareDays }

// The spare days that are gone when the boat leaves, if `used` were gone when it came.
pub fn Wait.route_days_after(self, used: Int) -> Int { max(used, @ready_after) + 1 }

// A settlement that the boat could stop at, with its earliest group first. The planner has no use
// for `km` or `absent`, but a supervisor is shown a stop's date and "7 of 9" from them, so an
// approval has to notice if they've changed.
pub data Candidate { key id: Text, km: Km, absent: Count, waits: List<Wait> }

// The households that a stop catches on that day, if it's one of the spare days.
pub fn Candidate.caught_on(self, day: Date) -> Int {
  claim every wait in @waits {
    if wait.home_on <= day { wait.households <= result }
  }

  claim result == 0 or any wait in @waits { wait.home_on <= day and wait.households == result }

  @waits.filter(wait => wait.home_on <= day).map(wait => Int(wait.households)).max() else 0
}

// A stop as a supervisor asks for it: a settlement's id, and the date of the group to wait for.
pub data Choice { id: Text, waits_for: Date }

// A stop as the planner has it.
pub data Call { at: Candidate, wait: Wait }

pub fn Call.choice(self) -> Choice { Choice { id: @at.id, waits_for: @wait.home_on } }

pub fn Candidate.call_for(self, choices: [Choice]) -> Call? {
  choice = try choices.first_where(it => it.id == @id)
  Call { at: self, wait: try @waits.first_where(it => it.home_on == choice.waits_for) }
}

// The candidates are in downstream order. `spare_days` are the route's, used or not.
pub data Outlook { candidates: List<Candidate>, route_days_used: Size, spare_days: SpareDays }

// A page that was left open has the older name.
pub Outlook is Json { route_days_used as "days_used" }

pub fn Outlook.stops_at(self, choices: [Choice]) -> List<Call> {
  @candidates.filter_map(candidate => candidate.call_for(choices))
}

// Whether each choice is a group of a candidate's, and no settlement comes twice.
pub fn Outlook.offers(self, choices: [Choice]) -> Bool {
  every i, choice in choices {
    choices[..i].all(other => other.id != choice.id) and @candidates.any(candidate => {
      candidate.id == choice.id and candidate.waits.any(wait => wait.home_on == choice.waits_for)
    })
  }
}

// Whether these stops can be approved.
pub spec fn Outlook.allows(self, choices: [Choice]) -> Bool {
  @offers(choices) and fits(@stops_at(choices), @route_days_used, @spare_days)
}

// How good a set of stops is.
data Score { households: Int, stops: Int, days: Int }

fn Score.beats(self, other: Score) -> Bool {
  (@households, other.stops, other.days) > (other.households, @stops, @days)
}

// Returns the stops that catch the most households within the spare days. A tie goes to fewer
// stops, and then to fewer days. Taking the largest settlements first wouldn't do, since a long
// wait at one can cost several others. A stop is scored as if no later group than its own were
// home, which loses nothing: if one is, then waiting for that one is free, and scores more.
pub fn Outlook.suggestion(self) -> List<Call> {
  claim result == best_stops(@candidates, @route_days_used, @spare_days)

  var stops = List<Call>(), used: Int = @route_days_used
  best = best_scores(@candidates, @spare_days)
  for i, candidate in @candidates {
    invariant stops + best_stops(@candidates[i..], used, @spare_days)
      == best_stops(@candidates, @route_days_used, @spare_days)

    if used <= @spare_days
        and best_from(@candidates[i..], used, best[i + 1], @spare_days).1 is some(wait) {
      stops.push(Call { at: candidate, wait })
      used = wait.route_days_after(used)
    }
  }

  stops
}

// `result[i][used]` is the best that can be done from candidate i on, with `used` days gone.
fn best_scores(candidates: [Candidate], spare_days: SpareDays) -> List<List<Score>> {
  claim result.size == candidates.size + 1
  claim every i, scores in result { are_best(scores, candidates[i..], spare_days) }

  at_port = List.filled_by(spare_days + 1, used => Score { households: 0, stops: 0, days: used })
  var best = List.filled(candidates.size + 1, at_port)
  for i in reverse 0..candidates.size {
    // The table is filled in from the port upward.
    invariant every k in i + 1..best.size { are_best(best[k], candidates[k..], spare_days) }

    best[i] = scores_from(candidates[i..], best[i + 1], spare_days)
  }

  best
}

// Works the first candidate's scores out from the next one's.
fn scores_from(candidates: [Candidate], below: [Score], spare_days: SpareDays) -> List<Score> {
  proved require candidates.size > 0 and are_best(below, candidates[1..], spare_days)
  claim are_best(result, candidates, spare_days)

  var scores = List<Score>()
  for used in 0..=spare_days {
    (score, _) = best_from(candidates, used, below, spare_days)
    scores.push(score)
  }

  scores
}

// The best of sailing past the first candidate and of stopping there for each of its groups, given
// the best that can be done further down. Returns the group too, if it's best to stop.
fn best_from(
  candidates: [Candidate],
  used: Int,
  below: [Score],
  spare_days: SpareDays,
) -> (Score, Wait?) {
  proved require candidates.size > 0 and are_best(below, candidates[1..], spare_days)
  claim is_best(result.0, candidates, used, spare_days)
  claim best_stops(candidates, used, spare_days) == going_on(candidates, result.1, used, spare_days)

  var best = below[used], chosen: Wait? = none
  for count, wait in candidates[0].waits {
    invariant best_among(candidates, count, used, spare_days)
      == going_on(candidates, chosen, used, spare_days)
    invariant (best.households, -best.stops, -best.days)
      == rank(best_among(candidates, count, used, spare_days), used)

    rest = below.get(wait.route_days_after(used)) else continue
    stopping = Score {
      households: rest.households + wait.households,
      stops: rest.stops + 1,
      days: rest.days,
    }

    if stopping.beats(best) { (best, chosen) = (stopping, wait) }
  }

  (best, chosen)
}
