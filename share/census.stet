// What's known of a settlement.
import bytes { Bytes }
import calls
import json { Json }
import time { Date }
import ./trip { Day, Km, Name }

pub type Households = Int where 1 <= it <= 9_999, "Enter a number from 1 to 9,999."
pub type Count = Int where 0 <= it <= 9_999, "Enter a number from 0 to 9,999."
pub type Note = Text where it.char_count() <= 300, "Keep the note to 300 characters."

// A settlement as the register has it, before anyone has called there.
pub data Place { name: Name, km: Km, households: Households }

pub const max_groups = 10

// Absent households that are expected home on the same day, which is none if nobody knows it.
pub data Group { households: Households, home_on: Day? = none }

// What a team found on the way up. The groups say when the absent will be home.
pub data Tally { counted: Count, absent: Count, groups: List<Group>, note: Note = "" }

pub Tally is Json, Bytes {
  version = 2

  fn upgrade(take old: TallyV1) -> Tally { old.as_one_group() }
}

// A tally as it was saved, or left waiting on a device, before there were groups.
pub data TallyV1 { counted: Count, absent: Count, home_on: Day? = none, note: Note = "" }

pub TallyV1 is Json, Bytes

pub fn TallyV1.as_one_group(self) -> Tally {
  claim result.counted == @counted and result.absent == @absent and result.note == @note
  claim households_in(result.groups) == @absent
  claim result.groups.size <= 1 and every group in result.groups { group.home_on == @home_on }

  Tally { counted: @counted, absent: @absent, groups: one_group(@absent, @home_on), note: @note }
}

// The groups of a report that has one date for all of its absent.
pub fn one_group(absent: Count, home_on: Day?) -> List<Group> {
  households = Households.of(absent) else return []
  [Group { households, home_on }]
}

pub fn households_in(groups: [Group]) -> Int { groups.sum(group => Int(group.households)) }

// The page asks this too, so that a team hears of a slip while it's still at the settlement.
pub fn Tally.check_adds_up(self, place: Place) {
  claim succeeds == (@counted + @absent == place.households)

  sum = @counted + @absent
  if sum != place.households {
    fail calls.invalid(
      "{@counted} counted and {@absent} absent make {sum}, but {place.name} has {place.households.with_noun("household", "households")}. If that total is wrong, ask a supervisor to correct it."
    )
  }
}

// Whether the groups add up, are few enough, and are by date with one for each, unknown last.
pub fn Tally.is_joined(self) -> Bool {
  households_in(@groups) == @absent and @groups.size <= max_groups and are_by_date(@groups)
}

fn are_by_date(groups: [Group]) -> Bool {
  every i, first in groups {
    every j in i + 1..groups.size { first.comes_before(groups[j]) }
  }
}

fn Group.comes_before(self, other: Group) -> Bool {
  day = @home_on else return false
  other_day = other.home_on else return true
  day < other_day
}

// The report as it's kept, with the groups that share a date joined. The page asks this too.
pub fn Tally.joined(self) -> Tally {
  claim if succeeds {
    result.is_joined() and result == Tally { ..self, groups: result.groups }
  }

  // No household changes its date.
  claim if succeeds {
    every home_on: Day? {
      expected_on(result.groups, home_on) == expected_on(@groups, home_on)
    }
  }

  claim if succeeds { households_in(@groups) == @absent }
  claim if households_in(@groups) == @absent and @groups.size <= max_groups { succeeds }

  grouped = households_in(@groups)
  if grouped != @absent {
    fail calls.invalid("The groups add up to {grouped}, and not to the {@absent} absent.")
  }

  var groups = List<Group>()
  for group in @groups {
    at = groups.find_where(it => not it.comes_before(group)) else groups.size
    if at < groups.size and groups[at].home_on == group.home_on {
      groups[at].households += group.households
    } else if groups.size < max_groups {
      groups.insert(at, group)
    } else {
      fail calls.invalid("A report can have up to {max_groups} groups with different dates.")
    }
  }

  Tally { ..self, groups }
}

spec fn expected_on(groups: [Group], home_on: Day?) -> Int {
  groups.sum(group => if group.home_on == home_on { Int(group.households) } else { 0 })
}

// The households that a stop on that day catches.
pub fn Tally.home_by(self, day: Date) -> Int {
  claim 0 <= result <= households_in(@groups)

  @groups.sum(group => if group.is_home_by(day) { Int(group.households) } else { 0 })
}

pub fn Group.is_home_by(self, day: Date) -> Bool { @home_on is some(home_on) and home_on <= day }

// Whether a stop on that day would find anyone who was missed.
pub fn Tally.is_home_by(self, day: Date) -> Bool { @groups.any(group => group.is_home_by(day)) }

pub fn Tally.check_could_find(self, found: Count) {
  if found > @absent {
    fail calls.invalid("That's more than the {@absent} that were missed here.")
  }
}
