// What a team has found at a settlement, and what a corrected total makes of it. The page shows
// that before it's saved, and the server saves the same.
import calls
import time { Date }
import ./census { Count, Group, Households, Tally, max_groups }

// A settlement's report, with the day of any stop there, and what any second visit counted.
pub data Findings { tally: Tally, stop_day: Date? = none, found: Count? = none }
  where tally.is_joined()

// The difference goes to the absent. A stop that's left with nobody to catch is called off.
pub fn Findings.with_total(self, total: Households, today: Date) -> Findings {
  counted = @tally.counted + (@found else 0)
  if total < counted {
    fail calls.invalid("The total can't be less than the {counted} already counted there.")
  }

  tally = with_absent(@tally, total - @tally.counted)
  day = @stop_day else return Findings { ..self, tally }
  if tally.is_home_by(day) { return Findings { ..self, tally } }
  if day <= today or @found is not none {
    fail calls.invalid(
      "That would leave nobody absent for the stop there, and it's too late to call that off."
    )
  }

  Findings { tally }
}

// Keeps the households that are home soonest. Any more than there were have no date.
fn with_absent(tally: Tally, absent: Count) -> Tally {
  require tally.is_joined()

  var groups = List<Group>(), left = absent
  for group in tally.groups {
    households = Households.of(min(group.households, left)) else continue
    groups.push(Group { ..group, households })
    left -= households
  }

  if Households.of(left) is some(added) {
    if groups.last() is some(last) and last.home_on is none {
      groups[groups.size - 1].households += added
    } else if groups.size < max_groups {
      groups.push(Group { households: added })
    } else {
      fail calls.invalid(
        "The new households need a group with no date, and the report already has the {max_groups} groups that it can. Correct it to have fewer dates first."
      )
    }
  }

  Tally { ..tally, absent, groups }
}
