// Chooses where to stop on the way back. It counts in spare days, and knows nothing of dates: each
// stop uses one, and so does each day of waiting for families to come home.
part planner_proof

import ./census { Households }
import ./trip { Km, SpareDays }

// A settlement that the boat could stop at. Its families are home once the boat has used
// `ready_after` spare days, whether on stops further up or by waiting. The planner has no use for
// `km`, but a stop's date depends on it, so an approval has to notice if it has changed.
pub data Candidate { key id: Text, km: Km, absent: Households, ready_after: SpareDays }

// The spare days that are gone when the boat leaves, if it had used `days_used` when it came.
pub fn Candidate.days_after(self, days_used: Int) -> Int { max(days_used, @ready_after) + 1 }

pub fn households(stops: [Candidate]) -> Int { stops.sum(stop => Int(stop.absent)) }

// The candidates are in downstream order. `days_used` of the spare days are already gone.
pub data Outlook { candidates: List<Candidate>, days_used: Size, spare_days: SpareDays }

pub fn Outlook.stops_at(self, ids: [Text]) -> List<Candidate> {
  @candidates.filter(candidate => ids.has(candidate.id))
}

// Whether each id is a candidate's, and none comes twice.
pub fn Outlook.offers(self, ids: [Text]) -> Bool {
  every i, id in ids {
    not ids[..i].has(id) and @candidates.any(candidate => candidate.id == id)
  }
}

// Whether stops at `ids` can be approved.
pub spec fn Outlook.allows(self, ids: [Text]) -> Bool {
  @offers(ids) and fits(@stops_at(ids), @days_used, @spare_days)
}

// How good a set of stops is.
data Score { households: Int, stops: Int, days: Int }

fn Score.beats(self, other: Score) -> Bool {
  (@households, other.stops, other.days) > (other.households, @stops, @days)
}

// Returns the stops that catch the most households within the spare days. A tie goes to fewer
// stops, and then to fewer days. Taking the largest settlements first wouldn't do, since a long
// wait at one can cost several others.
pub fn Outlook.suggestion(self) -> List<Candidate> {
  claim result == best_stops(@candidates, @days_used, @spare_days)

  best = best_scores(@candidates, @spare_days)
  var stops = List<Candidate>(), used: Int = @days_used
  for i, candidate in @candidates {
    invariant stops + best_stops(@candidates[i..], used, @spare_days)
      == best_stops(@candidates, @days_used, @spare_days)

    if used <= @spare_days and best[i][used] != best[i + 1][used] {
      stops.push(candidate)
      used = candidate.days_after(used)
    }
  }

  stops
}

// `result[i][used]` is the best that can be done from candidate i on, with `used` days gone.
fn best_scores(candidates: [Candidate], spare_days: SpareDays) -> List<List<Score>> {
  claim result.size == candidates.size + 1
  claim every i, scores in result { are_best(scores, candidates[i..], spare_days) }

  at_port = List.filled_by(spare_days + 1, used => Score { households: 0, stops: 0, days: used })
  var best = List.filled(candidates.size + 1, at_port)
  for i in reverse 0..candidates.size {
    // The table is filled in from the port upward.
    invariant every k in i + 1..best.size { are_best(best[k], candidates[k..], spare_days) }

    best[i] = scores_from(candidates[i..], best[i + 1], spare_days)
  }

  best
}

// Works the first candidate's scores out from the next one's.
fn scores_from(candidates: [Candidate], below: [Score], spare_days: SpareDays) -> List<Score> {
  proved require candidates.size > 0 and are_best(below, candidates[1..], spare_days)
  claim are_best(result, candidates, spare_days)

  var scores = List<Score>()
  for used in 0..=spare_days {
    invariant scores.size == used
    invariant every k, score in scores { is_best(score, candidates, k, spare_days) }

    score = best_from(candidates[0], used, below)
    prove is_best(score, candidates, used, spare_days)
    scores.push(score)
  }

  scores
}

// The better of stopping and sailing on, given the best that can be done further down.
fn best_from(candidate: Candidate, used: Int, below: [Score]) -> Score {
  rest = below.get(candidate.days_after(used)) else return below[used]
  stopping = Score {
    households: rest.households + candidate.absent,
    stops: rest.stops + 1,
    days: rest.days,
  }

  if stopping.beats(below[used]) { stopping } else { below[used] }
}
