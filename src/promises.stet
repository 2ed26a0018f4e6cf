// The brief's rules in its own terms, proved of every River that can exist. They use none of the
// functions in River's `where`, so a slip in one of those would show here.
part of river

// Nobody is sent back upriver, or to two places on one day.
pub proof fn stops_run_downstream(saved: River, i: Size, j: Size) {
  require i < saved.settlements.size and j < saved.settlements.size and i != j

  spec (one, other) = (saved.settlements[i], saved.settlements[j])
  claim if one.stop is some(first) and other.stop is some(second) and first.day <= second.day {
    first.day != second.day and one.place.km >= other.place.km
  }
}

// The boat can be at each stop on its day, and after that day's work can still be home on time.
pub proof fn stops_fit_the_spare_days(saved: River, i: Size) {
  require i < saved.settlements.size

  spec route = saved.trip
  spec sailed = (route.turn_km - saved.settlements[i].place.km) / route.km_per_day
  spec whole_way = route.turn_km / route.km_per_day
  claim if saved.settlements[i].stop is some(stop) {
    days_out = time.days_between(route.leaves_on, stop.day)
    sailed <= days_out and days_out + 1 + (whole_way - sailed) <= whole_way + route.spare_days
  }
}

pub proof fn stops_are_no_more_than_the_spare_days(saved: River) {
  claim saved.settlements.count(it => it.stop is not none) <= saved.trip.spare_days

  count_stops(saved.trip, saved.settlements, saved.trip.spare_days)
}

proof fn count_stops(route: Trip, settlements: [Settlement], days_used: Int) {
  require days_used >= 0
    and stops_fit(route, settlements)
    and stops_end_by(route, settlements, days_used)
  claim settlements.count(it => it.stop is not none) <= days_used

  if settlements.last() is some(last) {
    count_stops(
      route,
      settlements[..settlements.size - 1],
      last.days_before_stop(route) else days_used,
    )
  }
}

// No day is spent at a settlement where nobody was missed, or whose families are still away.
pub proof fn stops_find_families_home(settlement: Settlement) {
  claim if settlement.stop is some(stop) {
    settlement.report is some(report)
      and report.tally.absent > 0
      and report.tally.home_on is some(home_on)
      and time.days_between(home_on, stop.day) >= 0
  }
}

pub proof fn reports_add_up(settlement: Settlement) {
  claim if settlement.report is some(report) {
    report.tally.counted + report.tally.absent == settlement.place.households
  }
}
