import ./trip { march }

// A group's households, and the days that have to go by before they're home.
data Away { households: Int, days: Int }

// The boat would pass every settlement on March 10, and each one's groups are by date.
fn outlook_for(settlements: [List<Away>], spare_days: Int, route_days_used: Int = 0) -> Outlook {
  var candidates = List<Candidate>()
  for i, groups in settlements {
    waits = groups.map(group => Wait {
      home_on: march(10 + group.days),
      households: home_after(groups, group.days),
      ready_after: group.days,
    })

    candidates.push(Candidate { id: "{i}", km: 0, absent: groups.sum(it => it.households), waits })
  }

  Outlook { candidates, route_days_used, spare_days }
}

fn home_after(groups: [Away], days: Int) -> Int {
  groups.filter(it => it.days <= days).sum(it => it.households)
}

// The households that each suggested stop waits for.
fn suggested_for_groups(settlements: [List<(Int, Int)>], spare_days: Int) -> List<Int> {
  away = settlements.map(groups => groups.map(((households, days)) => Away { households, days }))
  outlook_for(away, spare_days).suggestion().map(stop => Int(stop.wait.households))
}

// The same, where each settlement has one group.
fn suggested(settlements: [(Int, Int)], spare_days: Int) -> List<Int> {
  suggested_for_groups(settlements.map(group => List.filled(1, group)), spare_days)
}

test "with no waiting, the stops are those with the most households" {
  expect suggested([(3, 0), (9, 0), (1, 0), (5, 0)], 2) == [9, 5]
  expect suggested([(3, 0), (9, 0)], 0) == []
  expect suggested([], 5) == []
}

test "the boat waits only where that's worth the stops that it costs" {
  expect suggested([(13, 2), (4, 0), (4, 0), (4, 0)], 3) == [13]
  expect suggested([(11, 2), (4, 0), (4, 0), (4, 0)], 3) == [4, 4, 4]
  expect suggested([(99, 3), (1, 0)], 3) == [1]
}

test "stops further up fill the days until a family is home" {
  expect suggested([(1, 0), (2, 0), (9, 2)], 3) == [1, 2, 9]
}

test "a tie goes to the most households per stop" {
  expect suggested([(8, 1), (4, 0), (4, 0)], 2) == [8]
}

test "the boat waits for a later group only where that's worth the stops that it costs" {
  expect suggested_for_groups([[(4, 0), (6, 2)], [(2, 0)], [(3, 0)]], 3) == [10]
  expect suggested_for_groups([[(4, 0), (6, 2)], [(3, 0)], [(4, 0)]], 3) == [4, 3, 4]
  expect suggested_for_groups([[(4, 0), (6, 3)]], 3) == [4]
}

type Few = Int where 0 <= it <= 6

// The households caught, and then the stops and the days, which count against it.
type Rank = (Int, Int, Int)

// Tries every day, and none, at each settlement.
fn best_rank(settlements: [List<Away>], today: Int, spare_days: Int) -> Rank {
  groups = settlements.first() else return (0, 0, -today)
  var best = best_rank(settlements[1..], today, spare_days)
  for day in today..spare_days {
    if home_after(groups, day) == 0 { continue }
    (caught, stops, days) = best_rank(settlements[1..], day + 1, spare_days)
    stopping = (caught + home_after(groups, day), stops - 1, days)
    if stopping > best { best = stopping }
  }

  best
}

// Each settlement has up to three groups.
test "no choice of stops and days is better than the suggestion, and no stop could be sooner" (
  drawn: List<(Few, Few, List<(Few, Few)>)>,
  spare_days: Few,
  route_days_used: Few,
) {
  settlements = drawn[..min(drawn.size, 8)].map(((first, first_days, more)) => {
    var groups: List<Away> = [Away { households: first + 1, days: first_days }]
    for (households, later) in more[..min(more.size, 2)] {
      groups.push(Away {
        households: households + 1,
        days: groups[groups.size - 1].days + 1 + later / 3,
      })
    }

    groups
  })

  stops = outlook_for(settlements, spare_days, route_days_used).suggestion()
  var day: Int = route_days_used, caught = 0
  for stop in stops {
    groups = settlements[stop.at.id.to_int() else never]
    arrival = day
    while day < stop.wait.ready_after { day += 1 }
    expect day < spare_days and home_after(groups, day) == stop.wait.households
    expect day == arrival or home_after(groups, day - 1) < home_after(groups, day)
    caught += home_after(groups, day)
    day += 1
  }

  expect (caught, -stops.size, -day) == best_rank(settlements, route_days_used, spare_days)
}
