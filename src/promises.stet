// The brief's rules in its own terms, proved of every River that can exist. They use none of the
// functions in River's `where`, so a slip in one of those would show here.
part of river

// Nobody is sent back upriver, or to two places on one day.
pub proof fn stops_run_downstream(saved: River, i: Size, j: Size) {
  require i < saved.settlements.size and j < saved.settlements.size and i != j

  spec (one, other) = (saved.settlements[i], saved.settlements[j])
  claim if one.stop is some(first) and other.stop is some(second) and first.day <= second.day {
    first.day != second.day and one.place.km >= other.place.km
  }
}

// From the turning point or its last position, the boat can be at each stop on its day, and after
// that day's work can still be home within the spare days that it had left. Any other stop was made
// on the way to that position.
pub proof fn stops_fit_the_spare_days(saved: River, i: Size) {
  require i < saved.settlements.size

  spec km = saved.settlements[i].place.km
  spec start = match saved.mooring {
    some(last) => last.position
    none => Position {
      km: saved.trip.turn_km,
      sails_on: saved.trip.leaves_on,
      km_per_day: saved.trip.km_per_day,
    }
  }

  spec days_left = saved.trip.spare_days - (saved.mooring?.trip_days_used else 0)
  spec sailed = (start.km - km) / start.km_per_day
  spec whole_way = start.km / start.km_per_day
  claim if saved.settlements[i].stop is some(stop) {
    days_out = time.days_between(start.sails_on, stop.day)
    (km <= start.km
        and sailed <= days_out
        and days_out + 1 + (whole_way - sailed) <= whole_way + days_left)
      or (saved.mooring is some(last)
        and km >= start.km
        and (stop.day <= last.day or stop.found is not none))
  }
}

// No spare day is spent twice, whatever positions have been given.
pub proof fn stops_are_no_more_than_the_spare_days(saved: River) {
  claim saved.settlements.count(it => it.stop is not none) <= saved.trip.spare_days

  count_stops(saved, saved.settlements.size, saved.trip.spare_days, none)
}

// Each stop that the boat has made is among the days that it has used.
pub proof fn made_stops_have_used_their_days(saved: River, today: Date) {
  claim saved.settlements.count(it => it.stop is some(stop) and stop.day <= today)
    <= saved.trip_days_used(today)

  count_stops(saved, saved.settlements.size, saved.trip_days_used(today), today)
}

// How many of the whole trip's spare days are gone after the stop at `at`, or 0 if it has none.
spec fn trip_days_after_stop(saved: River, at: Int) -> Int {
  require 0 <= at < saved.settlements.size

  before = saved.settlements[at].route_days_before_stop(saved.route()) else return 0
  if before < 0 {
    saved.settlements[at].trip_days_as_of_mooring
  } else {
    (saved.mooring?.trip_days_used else 0) + before + 1
  }
}

spec fn stops_by(settlement: Settlement, last_day: Date?) -> Bool {
  settlement.stop is some(stop) and stop.day <= (last_day else stop.day)
}

// Counts the stops up to `last_day`, or else all of them.
proof fn count_stops(saved: River, end: Int, trip_days_used: Int, last_day: Date?) {
  require 0 <= end <= saved.settlements.size and trip_days_used >= 0
  require every i in 0..end {
    if stops_by(saved.settlements[i], last_day) { trip_days_after_stop(saved, i) <= trip_days_used }
  }

  claim saved.settlements[..end].count(it => stops_by(it, last_day)) <= trip_days_used

  if end > 0 {
    is_counted = stops_by(saved.settlements[end - 1], last_day)
    count_stops(
      saved,
      end - 1,
      if is_counted { trip_days_after_stop(saved, end - 1) - 1 } else { trip_days_used },
      last_day,
    )
  }
}

// No day is spent at a settlement where nobody was missed, or whose families are all still away.
pub proof fn stops_find_families_home(settlement: Settlement) {
  claim if settlement.stop is some(stop) {
    settlement.report is some(report)
      and report.tally.absent > 0
      and any group in report.tally.groups {
        group.households > 0
          and group.home_on is some(home_on)
          and time.days_between(home_on, stop.day) >= 0
      }
  }
}

// A stop is counted as catching someone, and all of the absent but those who are expected home
// later, or nobody knows when.
pub proof fn stops_catch_only_those_home(settlement: Settlement) {
  claim if settlement.stop is some(stop) {
    settlement.report is some(report)
      and booked([settlement]) is [booking]
      and booking.caught > 0
      and booking.caught
        == report.tally.absent - report.tally.groups.sum(group => {
          is_away = group.home_on is none
            or (group.home_on is some(home_on) and time.days_between(stop.day, home_on) > 0)
          if is_away { Int(group.households) } else { 0 }
        })
  }
}

pub proof fn reports_add_up(settlement: Settlement) {
  claim if settlement.report is some(report) {
    report.tally.counted + report.tally.absent == settlement.place.households
      and report.tally.groups.sum(group => Int(group.households)) == report.tally.absent
  }
}
