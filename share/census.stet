// What's known of a settlement.
import bytes { Bytes }
import calls
import json { Json }
import time { Date }
import ./trip { Day, Km, Name }

pub type Households = Int where 1 <= it <= 9_999, "Enter a number from 1 to 9,999."
pub type Count = Int where 0 <= it <= 9_999, "Enter a number from 0 to 9,999."
pub type Note = Text where it.char_count() <= 300, "Keep the note to 300 characters."

// A settlement as the register has it, before anyone has called there.
pub data Place { name: Name, km: Km, households: Households }

pub const max_groups = 10

// Absent households that are expected home on the same day, which is none if nobody knows it.
pub data Group { households: Households, home_on: Day? = none }

// What a team found on the way up. The groups say when the absent will be home.
pub data Tally { counted: Count, absent: Count, groups: List<Group>, note: Note = "" }

pub Tally is Json, Bytes {
  version = 2

  fn upgrade(take old: TallyV1) -> Tally { old.as_one_group() }
}

// A tally as it was saved, or left waiting on a device, before there were groups.
pub data TallyV1 { counted: Count, absent: Count, home_on: Day? = none, note: Note = "" }

pub TallyV1 is Json, Bytes

pub fn TallyV1.as_one_group(self) -> Tally {
  claim result.counted == @counted and result.absent == @absent and result.note == @note
  claim households_in(result.groups) == @absent
  claim result.groups.size <= 1 and every group in result.groups { group.home_on == @home_on }

  Tally { counted: @counted, absent: @absent, groups: one_group(@absent, @home_on), note: @note }
}

// The groups of a report that has one date for all of its absent.
pub fn one_group(absent: Count, home_on: Day?) -> List<Group> {
  households = Households.of(absent) else return []
  [Group { households, home_on }]
}

pub fn households_in(groups: [Group]) -> Int { groups.sum(group => Int(group.households)) }

// The page asks this too, so that a team hears of a slip while it's still at the settlement.
pub fn Tally.check_adds_up(self, place: Place) {
  claim succeeds == (@counted + @absent == place.households and households_in(@groups) == @absent)

  sum = @counted + @absent
  if sum != place.households {
    fail calls.invalid(
      "{@counted} counted and {@absent} absent make {sum}, but {place.name} has {place.households.with_noun("household", "households")}. If that total is wrong, ask a supervisor to correct it."
    )
  }

  grouped = households_in(@groups)
  if grouped != @absent {
    fail calls.invalid("The groups add up to {grouped}, and not to the {@absent} absent.")
  }
}

// The day by which the absent should all be back, or none if nobody knows.
pub fn Tally.home_on(self) -> Day? {
  if @groups.any(it => it.home_on is none) { return none }
  @groups.filter_map(it => it.home_on).max()
}

// Whether a stop on that day would find anyone who was missed.
pub fn Tally.is_home_by(self, day: Date) -> Bool {
  @absent > 0 and @home_on() is some(home_on) and home_on <= day
}

pub fn Tally.check_could_find(self, found: Count) {
  if found > @absent {
    fail calls.invalid("That's more than the {@absent} that were missed here.")
  }
}
