// Each settlement is its absent households, and the days that have to go by before they're home.
fn outlook_for(settlements: [(Int, Int)], spare_days: Int, days_used: Int = 0) -> Outlook {
  var candidates = List<Candidate>()
  for i, (absent, ready_after) in settlements {
    candidates.push(Candidate { id: "{i}", km: 0, absent, ready_after })
  }

  Outlook { candidates, days_used, spare_days }
}

fn suggested(settlements: [(Int, Int)], spare_days: Int) -> List<Int> {
  outlook_for(settlements, spare_days).suggestion().map(stop => Int(stop.absent))
}

test "with no waiting, the stops are those with the most households" {
  expect suggested([(3, 0), (9, 0), (1, 0), (5, 0)], 2) == [9, 5]
  expect suggested([(3, 0), (9, 0)], 0) == []
  expect suggested([], 5) == []
}

test "the boat waits only where that's worth the stops that it costs" {
  expect suggested([(13, 2), (4, 0), (4, 0), (4, 0)], 3) == [13]
  expect suggested([(11, 2), (4, 0), (4, 0), (4, 0)], 3) == [4, 4, 4]
  expect suggested([(99, 3), (1, 0)], 3) == [1]
}

test "stops further up fill the days until a family is home" {
  expect suggested([(1, 0), (2, 0), (9, 2)], 3) == [1, 2, 9]
}

test "a tie goes to the most households per stop" {
  expect suggested([(8, 1), (4, 0), (4, 0)], 2) == [8]
}

type Few = Int where 0 <= it <= 6

// Plays out one choice of stops a day at a time, and ranks it. Returns none if it runs over.
fn sail(outlook: Outlook, stops: [Candidate]) -> (Int, Int, Int)? {
  var day: Int = outlook.days_used, caught = 0
  for stop in stops {
    while day < stop.ready_after { day += 1 }
    day += 1
    caught += stop.absent
    if day > outlook.spare_days { return none }
  }

  (caught, -stops.size, -day)
}

test "no choice of stops is better than the suggestion" (
  drawn: List<(Few, Few)>,
  spare_days: Few,
  days_used: Few,
) {
  settlements =
    drawn[..min(drawn.size, 8)].map(((absent, ready_after)) => (absent + 1, Int(ready_after)))
  outlook = outlook_for(settlements, spare_days, days_used)
  best = sail(outlook, outlook.suggestion()) else panic("the suggestion runs over")
  for choice in 0..(1 << settlements.size) {
    stops = outlook.candidates.filter(it => (choice >> (it.id.to_int() else never)) % 2 == 1)
    if sail(outlook, stops) is some(other) { expect other <= best }
  }
}
