import ./trip { march }

// A report that has one date for all of its absent.
pub fn tally_of(counted: Int, absent: Int, home_on: Day? = none, note: Str = "") -> Tally {
  Tally { counted, absent, groups: one_group(absent, home_on), note }
}

// Each is its households and their day in March, where April 1 is 32 and 0 is unknown.
pub fn groups_of(groups: [(Int, Int)]) -> List<Group> {
  groups.map(((households, day)) => Group {
    households,
    home_on: if day == 0 { none } else { Day.of(march(1).plus_days(day - 1) else never) },
  })
}
