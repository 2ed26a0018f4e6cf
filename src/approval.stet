// How a supervisor approves the stops ahead of the boat. The lemmas are in approval_proof.stet.
part of river

// Replaces the stops that are still ahead with these, each on the first day that it can be with its
// group home.
pub fn River.approve(edit self, choices: [Choice], stamp: Stamp) {
  spec approved_on = trip.local_day(stamp.at)
  claim @settlements.size == (old @settlements).size
  claim @trip == old @trip and @mooring == old @mooring

  // It's refused only if the stops aren't candidates or don't fit, and then nothing changes.
  claim succeeds == (old self).allows(choices, approved_on)
  claim if fails { self == old self }

  claim if succeeds { @is_approved_from(old self, choices, approved_on) }

  // Approving changes no report, and loses no stop or visit that a team has made.
  claim @keeps_made_stops(old self, approved_on)
  claim has_all_fieldwork(@settlements, old @settlements)

  today = trip.local_day(stamp.at)
  if not @outlook(today).offers(choices) {
    fail calls.invalid("A stop has to be ahead of the boat, where families will be home in time.")
  }

  boat = @boat(today)
  planned = boat.replanned(@route(), choices, today)
  proof @can_go_on_with(boat, planned, choices, today)
  prove (boat.behind + planned)[boat.behind.size..] == planned
  proof boat.makes_stops_as_asked(planned, @outlook(today), @route(), choices)
  prove @basis(today).timetable_for(choices)
    == basis.timetable(@route(), chosen(boat.ahead, @route(), choices), boat.route_days_used)

  listed = @as_listed(@settlements).map(it => it.id)
  self = River {
    ..self,
    settlements: boat.behind + planned,
    listed,
    approval: stamp,
    has_news: false,
  }
}

// The settlements ahead, with just those stops.
fn Boat.replanned(self, route: Trip, choices: [Choice], today: Date) -> List<Settlement> {
  proved require @can_reach_all_ahead(route, today)

  spec stops = chosen(@ahead, route, choices)
  claim succeeds == planner.fits(stops, @route_days_used, route.spare_days)
  claim if succeeds {
    are_replanned(result, @ahead, choices, today)
      and stops_fit(route, result)
      and booked(result) == basis.timetable(route, stops, @route_days_used)
  }

  claim if succeeds { @has_stops_as_asked(result, route, choices) }
  claim if succeeds {
    result.all(it => it.stops_after(route, @route_days_used - 1))
  }

  var planned = List<Settlement>(), used: Int = @route_days_used
  for i, settlement in @ahead {
    invariant planned.size == i and used >= @route_days_used
    invariant stops_fit(route, planned) and stops_end_by(route, planned, used)
    invariant @has_stops_as_asked(planned, route, choices)

    // This is what ties the saved stops to the dates and numbers that a supervisor is shown.
    invariant @follows_timetable(planned, route, choices, used)
    invariant used == @route_days_used
      or any k in 0..i { planned[k].route_days_before_stop(route) == used - 1 }

    proof @timetable_goes_on(planned, route, choices, used)
    if settlement.call_for(choices, route) is some(call) {
      used = call.wait.route_days_after(used)
      if used > route.spare_days {
        fail calls.invalid("Those stops don't fit within the spare days.")
      }

      stop = Stop { day: route.day_at(settlement.place.km, used - 1) }
      planned.push(Settlement { ..settlement, stop, called_off_on: none })
    } else {
      planned.push(settlement.without_stop(today))
    }
  }

  planned
}

// ## What the claims above mean

// This and the next three are opaque, which keeps them out of the proof of the store's rules.
spec fn River.allows(self, choices: [Choice], today: Date) -> Bool {
  opaque

  @outlook(today).allows(choices)
}

// What's behind the boat stays as it was. Ahead of it there are just the stops that were asked for,
// none on a day that has gone, with the days and the numbers that the page works out.
spec fn River.is_approved_from(self, earlier: River, choices: [Choice], today: Date) -> Bool {
  opaque

  boat = earlier.boat(today)
  if boat.behind.size > @settlements.size { return false }
  ahead = @settlements[boat.behind.size..]
  @settlements[..boat.behind.size] == boat.behind
    and are_replanned(ahead, boat.ahead, choices, today)
    and are_as_chosen(ahead, choices, earlier.route(), boat.route_days_used)
    and booked(ahead) == earlier.basis(today).timetable_for(choices)
}

spec fn has_all_fieldwork(later: [Settlement], earlier: [Settlement]) -> Bool {
  opaque

  every was in earlier {
    any now in later {
      now.id == was.id
        and now.place == was.place
        and now.report == was.report
        and now.stop?.found == was.stop?.found
    }
  }
}

// Whether each choice has a stop, and each stop is on the first day that it can be for one of them.
spec fn are_as_chosen(
  ahead: [Settlement],
  choices: [Choice],
  route: Trip,
  route_days_used: Int,
) -> Bool {
  opaque

  (every choice in choices { has_stop_at(ahead, choice.id) }) and every i, settlement in ahead {
    settlement.stop is none
      or any choice in choices { is_on_first_day(ahead, i, choice, route, route_days_used) }
  }
}

spec fn has_stop_at(settlements: [Settlement], id: Text) -> Bool {
  any settlement in settlements { settlement.id == id and settlement.stop is not none }
}

// Whether the stop at `at` has that choice's group home, and couldn't be a day sooner: they come
// home that day, or the boat sails straight to it, from where it is now or from the stop before.
spec fn is_on_first_day(
  ahead: [Settlement],
  at: Int,
  choice: Choice,
  route: Trip,
  route_days_used: Int,
) -> Bool {
  require 0 <= at < ahead.size

  before = ahead[at].route_days_before_stop(route) else return false
  day = ahead[at].stop?.day else return false
  ahead[at].id == choice.id
    and before >= route_days_used
    and day >= choice.waits_for
    and (day == choice.waits_for
      or before == route_days_used
      or any i in 0..at { ahead[i].route_days_before_stop(route) == before - 1 })
}

// Whether only the stops have changed, with each one asked for and none on a day that has gone.
spec fn are_replanned(
  planned: [Settlement],
  ahead: [Settlement],
  choices: [Choice],
  today: Date,
) -> Bool {
  opaque

  planned.size == ahead.size
    and every i, settlement in planned { settlement.is_replanned(ahead[i], choices, today) }
}

spec fn Settlement.is_replanned(self, earlier: Settlement, choices: [Choice], today: Date) -> Bool {
  @id == earlier.id
    and @place == earlier.place
    and @report == earlier.report
    and @trip_days_as_of_mooring == earlier.trip_days_as_of_mooring
    and @stop?.found == earlier.stop?.found
    and (@stop is none
      or (choices.any(it => it.id == @id) and @stop is some(stop) and stop.day >= today))
}
