// Chooses where to stop on the way back. It counts in spare days, and knows nothing of dates: each
// stop uses one, and so does each day of waiting for families to come home.
import ./census { Households }
import ./trip { SpareDays }

// A settlement that the boat could stop at. Its families are home once the boat has used
// `ready_after` spare days, whether on stops further up or by waiting.
pub data Candidate { key id: Text, absent: Households, ready_after: SpareDays }

// The spare days that are gone when the boat leaves, if it had used `days_used` when it came.
pub fn Candidate.days_after(self, days_used: Int) -> Int { max(days_used, @ready_after) + 1 }

// The spare days that are gone after all of these stops, made in order and as early as they can be.
pub fn days_after(stops: [Candidate], days_used: Int) -> Int {
  var used = days_used
  for stop in stops { used = stop.days_after(used) }
  used
}

pub fn households(stops: [Candidate]) -> Int { stops.sum(stop => Int(stop.absent)) }

// The candidates are in downstream order. `days_used` of the spare days are already gone.
pub data Outlook { candidates: List<Candidate>, days_used: Size, spare_days: SpareDays }

pub fn Outlook.stops_at(self, ids: [Text]) -> List<Candidate> {
  @candidates.filter(candidate => ids.has(candidate.id))
}

// How good a set of stops is.
data Score { households: Int, stops: Int, days: Int }

fn Score.beats(self, other: Score) -> Bool {
  (@households, other.stops, other.days) > (other.households, @stops, @days)
}

// Returns the stops that catch the most households within the spare days. A tie goes to fewer
// stops, and then to fewer days. Taking the largest settlements first wouldn't do, since a long
// wait at one can cost several others.
pub fn Outlook.suggestion(self) -> List<Candidate> {
  best = best_scores(@candidates, @spare_days)
  var stops = List<Candidate>(), used: Int = @days_used
  for i, candidate in @candidates {
    if used <= @spare_days and best[i][used] != best[i + 1][used] {
      stops.push(candidate)
      used = candidate.days_after(used)
    }
  }

  stops
}

// `result[i][used]` is the best that can be done from candidate i on, with `used` days gone.
fn best_scores(candidates: [Candidate], spare_days: SpareDays) -> List<List<Score>> {
  at_port = List.filled_by(spare_days + 1, used => Score { households: 0, stops: 0, days: used })
  var best = List.filled(candidates.size + 1, at_port)
  for i, candidate in reverse candidates {
    best[i] = List.filled_by(spare_days + 1, used => best_from(candidate, used, best[i + 1]))
  }

  best
}

// The better of stopping and sailing on, given the best that can be done further down.
fn best_from(candidate: Candidate, used: Int, below: [Score]) -> Score {
  rest = below.get(candidate.days_after(used)) else return below[used]
  stopping = Score {
    households: rest.households + candidate.absent,
    stops: rest.stops + 1,
    days: rest.days,
  }

  if stopping.beats(below[used]) { stopping } else { below[used] }
}
