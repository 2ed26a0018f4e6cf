import ./trip { march }

// A report that has one date for all of its absent.
pub fn tally_of(counted: Int, absent: Int, home_on: Day? = none, note: Str = "") -> Tally {
  Tally { counted, absent, groups: one_group(absent, home_on), note }
}

// Each is its households and their day in March, where April 1 is 32 and 0 is unknown.
pub fn groups_of(groups: [(Int, Int)]) -> List<Group> {
  groups.map(((households, day)) => Group {
    households,
    home_on: if day == 0 { none } else { Day.of(march(1).plus_days(day - 1) else never) },
  })
}

fn joined(groups: [(Int, Int)]) -> List<Group> {
  Tally { counted: 0, absent: groups.sum(it => it.0), groups: groups_of(groups) }.joined().groups
}

test "groups with the same date, or with none, are joined, and are by date with unknown last" {
  expect joined([(1, 0), (4, 13), (1, 40), (3, 13)]) == groups_of([(7, 13), (1, 40), (1, 0)])
  expect joined([(2, 0), (3, 0)]) == groups_of([(5, 0)])
  expect joined([(9_998, 5), (1, 5)]) == groups_of([(9_999, 5)])
  expect joined([]) == []
}

test "a report can have ten groups once they're joined" {
  ten = List.filled_by(10, day => (1, day))
  expect joined(ten + [(1, each(0, 9))]).size == 10
  expect joined(ten + [(1, 10)]) fails e and e.message.contains("up to 10 groups")
}

type Several = Int where 0 <= it <= 13

test "joining agrees with counting each date's households" (drawn: List<(Several, Several)>) {
  groups = drawn[..min(drawn.size, 100)].map(((more, day)) => (1 + more, Int(day)))
  counts = (List.filled_by(13, i => i + 1) + [0])
    .map(day => (groups.filter(it => it.1 == day).sum(it => it.0), day))
    .filter(it => it.0 > 0)
  if counts.size <= 10 {
    expect joined(groups) == groups_of(counts)
  } else {
    expect joined(groups) fails _
  }
}
