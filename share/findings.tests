import ./census { groups_of }
import ./trip { march }

// Eleven were counted on the way up.
fn reported(groups: [(Int, Int)]) -> Findings {
  absent = groups.sum(it => it.0)
  Findings { tally: Tally { counted: 11, absent, groups: groups_of(groups), note: "Fishing" } }
}

test "new households have no date, and fewer come off those with none and then the latest" {
  (total, groups): (Int, List<(Int, Int)>) = each(
    (9_999, [(7, 13), (1, 40), (9_980, 0)]),
    (23, [(7, 13), (1, 40), (4, 0)]),
    (20, [(7, 13), (1, 40), (1, 0)]),
    (19, [(7, 13), (1, 40)]),
    (17, [(6, 13)]),
    (11, []),
  )

  expect reported([(7, 13), (1, 40), (1, 0)]).with_total(total, march(1)) == reported(groups)
}

test "a total isn't less than those counted, on the way up or at the second visit" {
  expect reported([(9, 13)]).with_total(10, march(1)) fails e
    and e.message == "The total can't be less than the 11 already counted there."
  visited = Findings { ..reported([(9, 13)]), stop_day: march(15), found: 4 }
  expect visited.with_total(14, march(15)) fails e and e.message.contains("the 15 already counted")
  expect visited.with_total(15, march(15))
    == Findings { ..visited, tally: reported([(4, 13)]).tally }
}

test "a total that leaves nobody absent calls the stop off, or is refused from its day" {
  planned = Findings { ..reported([(9, 13)]), stop_day: march(15) }
  expect planned.with_total(11, march(14)) == reported([])
  expect planned.with_total(11, march(each(15, 16))) fails e and e.message.contains("too late")
  expect Findings { ..planned, found: 0 }.with_total(11, march(each(14, 15))) fails e
    and e.message.contains("too late")
  expect planned.with_total(12, march(15)).stop_day == march(15)
}

test "new households can be a tenth group, or join it, but can't be an eleventh" {
  nine = List.filled_by(9, i => (1, i + 1))
  expect reported(nine).with_total(22, march(1)) == reported(nine + [(2, 0)])
  expect reported(nine + [(1, 0)]).with_total(22, march(1)) == reported(nine + [(2, 0)])
  expect reported(nine + [(1, 10)]).with_total(22, march(1)) fails e
    and e.message.contains("already has the 10 groups")
  expect reported(nine + [(1, 10)]).with_total(20, march(1)) == reported(nine)
}

type Several = Int where 0 <= it <= 6

test "a correction agrees with adding or taking away one household at a time" (
  days: List<Several>,
  steps: u8,
) {
  var away = days[..min(days.size, 30)].map(day => Int(day))
  earlier = one_by_one(away)
  absent = Int(steps) % 40
  while away.size < absent { away.push(0) }
  while away.size > absent {
    _ = away.remove(away.find(0) else (away.find(away.max() else never) else never))
  }

  expect earlier.with_total(11 + absent, march(1)) == one_by_one(away)
}

// Each of the absent is its day in March, or 0.
fn one_by_one(away: [Int]) -> Findings {
  reported(
    [1, 2, 3, 4, 5, 6, 0].map(day => (away.count(it => it == day), day)).filter(it => it.0 > 0)
  )
}
