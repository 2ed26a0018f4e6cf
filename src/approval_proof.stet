// The lemmas that approval.stet is proved with.
part of river

// ## For `River.approve`

// The settlements behind the boat, and then those ahead with their new stops, make a sound river.
proof fn River.can_go_on_with(
  self,
  boat: Boat,
  planned: [Settlement],
  choices: [Choice],
  today: Date,
) {
  require boat == @boat(today) and are_replanned(planned, boat.ahead, choices, today)
  require stops_fit(@route(), planned)
  require planned.all(it => it.stops_after(@route(), boat.route_days_used - 1))

  spec whole = boat.behind + planned
  claim whole.size == @settlements.size
  claim is_downstream(@trip, whole)
  claim stops_fit(@route(), whole)
  claim days_stay_used(@trip, @mooring, whole)

  km = @km_reached(today)
  permutation_partition(
    @settlements,
    it => not it.is_ahead_of(km, today),
    it => it.is_ahead_of(km, today),
  )
  prove every left in boat.behind { left.place.km >= km }
  prove every next in boat.ahead { next.place.km <= km and @settlements.has(next) }
  prove every next in planned {
    next.place.km <= km
      and next.trip_days_as_of_mooring <= (@mooring?.trip_days_used else 0)
      and not next.stops_before(@route().leaves_on)
  }

  prove is_downstream(@trip, planned)
  behind_is_downstream(@trip, @settlements, km, today)
  stops_behind_fit(@route(), @settlements, km, today)
  days_behind_stay_used(@trip, @mooring, @settlements, km, today)
}

proof fn behind_is_downstream(whole: Trip, settlements: [Settlement], km: Int, today: Date) {
  require is_downstream(whole, settlements)
  claim is_downstream(whole, settlements.filter(it => not it.is_ahead_of(km, today)))

  if not settlements.is_empty() { behind_is_downstream(whole, settlements[1..], km, today) }
}

proof fn stops_behind_fit(route: Trip, settlements: [Settlement], km: Int, today: Date) {
  require stops_fit(route, settlements)
  claim stops_fit(route, settlements.filter(it => not it.is_ahead_of(km, today)))

  if not settlements.is_empty() { stops_behind_fit(route, settlements[1..], km, today) }
}

proof fn days_behind_stay_used(
  whole: Trip,
  mooring: Mooring?,
  settlements: [Settlement],
  km: Int,
  today: Date,
) {
  require days_stay_used(whole, mooring, settlements)
  claim days_stay_used(whole, mooring, settlements.filter(it => not it.is_ahead_of(km, today)))

  if not settlements.is_empty() {
    days_behind_stay_used(whole, mooring, settlements[1..], km, today)
  }
}

// If the choices are on offer, each has a stop, and each stop is one of theirs.
proof fn Boat.makes_stops_as_asked(
  self,
  planned: [Settlement],
  outlook: Outlook,
  route: Trip,
  choices: [Choice],
) {
  require outlook.candidates == candidates_in(@ahead, route) and outlook.offers(choices)
  require planned.size == @ahead.size and @has_stops_as_asked(planned, route, choices)
  claim are_as_chosen(planned, choices, route, @route_days_used)

  prove every choice in choices { has_stop_at(planned, choice.id) } by {
    prove any i in 0..@ahead.size {
      @ahead[i].id == choice.id and @ahead[i].call_for(choices, route) is not none
    }
  }
}

// ## For the loop in `Boat.replanned`, where `planned` is the part that it has done

spec fn Boat.has_stops_as_asked(
  self,
  planned: [Settlement],
  route: Trip,
  choices: [Choice],
) -> Bool {
  planned.size <= @ahead.size and every i, settlement in planned {
    if @ahead[i].call_for(choices, route) is some(call) {
      is_on_first_day(planned, i, call.choice(), route, @route_days_used)
    } else {
      settlement.stop is none
    }
  }
}

// Whether the stops so far fit, have the timetable's days, and leave `used` spare days gone.
spec fn Boat.follows_timetable(
  self,
  planned: [Settlement],
  route: Trip,
  choices: [Choice],
  used: Int,
) -> Bool {
  opaque

  if planned.size > @ahead.size { return false }
  stops = chosen(@ahead[..planned.size], route, choices)
  used == planner.route_days_after(stops, @route_days_used)
    and planner.fits(stops, @route_days_used, route.spare_days)
    and booked(planned) == basis.timetable(route, stops, @route_days_used)
}

// What the next settlement has to be for that to stay true, and when no plan can fit.
proof fn Boat.timetable_goes_on(
  self,
  planned: [Settlement],
  route: Trip,
  choices: [Choice],
  used: Int,
) {
  require planned.size < @ahead.size and @follows_timetable(planned, route, choices, used)

  spec here = @ahead[planned.size]
  claim if here.call_for(choices, route) is some(call) {
    after = max(used, call.wait.ready_after) + 1
    if after > route.spare_days {
      not planner.fits(chosen(@ahead, route, choices), @route_days_used, route.spare_days)
    } else {
      every next: Settlement {
        if next.id == here.id
            and next.place == here.place
            and next.report == here.report
            and next.stop?.day == route.date_at(here.place.km, after - 1) {
          @follows_timetable(planned + [next], route, choices, after)
        }
      }
    }
  } else {
    every next: Settlement {
      if next.stop is none { @follows_timetable(planned + [next], route, choices, used) }
    }
  }

  (upper, lower) = (@ahead[..planned.size], @ahead[planned.size + 1..])
  chosen_add_up(upper, [here], route, choices, @route_days_used)
  chosen_add_up(upper + [here], lower, route, choices, @route_days_used)
  prove @ahead == upper + [here] + lower
  prove @ahead[..planned.size + 1] == upper + [here]
  prove every next: Settlement { booked(planned + [next]) == booked(planned) + booked([next]) }

  call = here.call_for(choices, route) else return
  stops = chosen(upper, route, choices)
  after = max(used, call.wait.ready_after) + 1
  prove chosen([here], route, choices) == [call]
  prove planner.route_days_after(stops + [call], @route_days_used) == after
  if after > route.spare_days { return }
  day = route.date_at(here.place.km, after - 1)
  here.candidate_catches(route, day)
  booking = Booking { id: here.id, km: here.place.km, day, caught: call.at.caught_on(day) }
  prove basis.timetable(route, stops + [call], @route_days_used)
    == basis.timetable(route, stops, @route_days_used) + [booking]
  prove every next: Settlement {
    if next.id == here.id
        and next.place == here.place
        and next.report == here.report
        and next.stop?.day == day {
      booked([next]) == [booking]
    }
  }
}

proof fn chosen_add_up(
  upper: [Settlement],
  lower: [Settlement],
  route: Trip,
  choices: [Choice],
  used: Int,
) {
  require upper.size + lower.size <= Size.max_items()

  spec (first, then) = (chosen(upper, route, choices), chosen(lower, route, choices))
  claim chosen(upper + lower, route, choices) == first + then
  claim planner.route_days_after(first + then, used)
    == planner.route_days_after(then, planner.route_days_after(first, used))

  planner.route_days_add_up(first, then, used)
}
