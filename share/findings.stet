// What a team has found at a settlement, and what a corrected total makes of it. The page shows
// that before it's saved, and the server saves the same.
import calls
import time { Date }
import ./census { Count, Group, Households, Tally, max_groups }

// A settlement's report, with the day of any stop there, and what any second visit counted.
pub data Findings { tally: Tally, stop_day: Date? = none, found: Count? = none }
  where tally.is_joined()

// The difference goes to the absent. A stop that's left with nobody to catch is called off.
pub fn Findings.with_total(self, total: Households, today: Date) -> Findings {
  // Nobody who was counted is changed, on the way up or at the visit.
  claim if succeeds {
    result.tally.counted == @tally.counted
      and result.tally.note == @tally.note
      and result.tally.counted + result.tally.absent == total
      and result.found == @found
  }

  // So new households have no date, and those that go are the last to be home, if they have one.
  claim if succeeds {
    every day: Date {
      result.tally.home_by(day) == min(@tally.home_by(day), result.tally.absent)
    }
  }

  // A stop keeps its day while anyone is absent.
  spec is_sound = if @stop_day is some(day) { @tally.is_home_by(day) } else { @found is none }
  claim if succeeds and is_sound {
    result.stop_day == if total == @tally.counted { none } else { @stop_day }
  }

  spec is_too_few = total < @tally.counted + (@found else 0)
  spec empties_made_stop =
    total == @tally.counted and @stop_day is some(day) and (day <= today or @found is not none)
  spec needs_another_group = total > @tally.counted + @tally.absent and is_full(@tally)
  claim if is_sound {
    fails == (is_too_few or empties_made_stop or needs_another_group)
  }

  counted = @tally.counted + (@found else 0)
  if total < counted {
    fail calls.invalid("The total can't be less than the {counted} already counted there.")
  }

  tally = with_absent(@tally, total - @tally.counted)
  day = @stop_day else return Findings { ..self, tally }
  if tally.is_home_by(day) { return Findings { ..self, tally } }
  if day <= today or @found is not none {
    fail calls.invalid(
      "That would leave nobody absent for the stop there, and it's too late to call that off."
    )
  }

  Findings { tally }
}

spec fn is_full(tally: Tally) -> Bool {
  tally.groups.size == 10 and every group in tally.groups { group.home_on is not none }
}

// Keeps the households that are home soonest. Any more than there were have no date.
fn with_absent(tally: Tally, absent: Count) -> Tally {
  require tally.is_joined()
  claim fails == (absent > tally.absent and is_full(tally))
  claim if succeeds {
    result.is_joined() and result == Tally { ..tally, absent, groups: result.groups }
  }

  claim if succeeds {
    every day: Date { result.home_by(day) == min(tally.home_by(day), absent) }
  }

  claim if absent == tally.absent { succeeds and result == tally }

  var groups = List<Group>(), left = absent
  for i, group in tally.groups {
    invariant left == max(0, absent - census.households_in(tally.groups[..i]))
    invariant census.households_in(groups) == absent - left and groups.size <= i
    invariant census.households_in(tally.groups[..i]) > absent or groups == tally.groups[..i]
    invariant every k, kept in groups { kept.home_on == tally.groups[k].home_on }
    invariant every day: Date {
      home_by(groups, day) == min(home_by(tally.groups[..i], day), absent)
    }

    prove every day: Date {
      if group.is_home_by(day) {
        home_by(tally.groups[..i], day) == census.households_in(tally.groups[..i])
      }
    }

    households = Households.of(min(group.households, left)) else continue
    groups.push(Group { ..group, households })
    left -= households
  }

  if Households.of(left) is some(added) {
    if groups.last() is some(last) and last.home_on is none {
      groups[groups.size - 1].households += added
    } else if groups.size < max_groups {
      groups.push(Group { households: added })
    } else {
      fail calls.invalid(
        "The new households need a group with no date, and the report already has the {max_groups} groups that it can. Correct it to have fewer dates first."
      )
    }
  }

  Tally { ..tally, absent, groups }
}

spec fn home_by(groups: [Group], day: Date) -> Int {
  groups.sum(group => if group.is_home_by(day) { Int(group.households) } else { 0 })
}
