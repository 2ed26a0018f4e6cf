// What's known of a settlement.
import calls
import json { Json }
import time { Date }
import ./trip { Day, Km, Name }

pub type Households = Int where 1 <= it <= 9_999, "Enter a number from 1 to 9,999."
pub type Count = Int where 0 <= it <= 9_999, "Enter a number from 0 to 9,999."
pub type Note = Text where it.char_count() <= 300, "Keep the note to 300 characters."

// A settlement as the register has it, before anyone has called there.
pub data Place { name: Name, km: Km, households: Households }

// What a team found on the way up. `home_on` is the day by which the absent should all be back, or
// none if nobody knows.
pub data Tally { counted: Count, absent: Count, home_on: Day? = none, note: Note = "" }

pub Tally is Json

// The page asks this too, so that a team hears of a slip while it's still at the settlement.
pub fn Tally.check_adds_up(self, place: Place) {
  claim succeeds == (@counted + @absent == place.households)

  sum = @counted + @absent
  if sum != place.households {
    fail calls.invalid(
      "{@counted} counted and {@absent} absent make {sum}, but {place.name} has {place.households.with_noun("household", "households")}. If that total is wrong, ask a supervisor to correct it."
    )
  }
}

// Whether a stop on that day would find anyone who was missed.
pub fn Tally.is_home_by(self, day: Date) -> Bool {
  @absent > 0 and @home_on is some(home_on) and home_on <= day
}

pub fn Tally.check_could_find(self, found: Count) {
  if found > @absent {
    fail calls.invalid("That's more than the {@absent} that were missed here.")
  }
}
