// What the proof of `River.replanned` keeps track of. `planned` is the part that it has done.
part of river

spec fn chosen(settlements: [Settlement], route: Trip, choices: [Choice]) -> [Call] {
  candidates_in(settlements, route).filter_map(candidate => candidate.call_for(choices))
}

spec fn Settlement.is_replanned(self, earlier: Settlement, choices: [Choice], today: Date) -> Bool {
  @id == earlier.id
    and @place == earlier.place
    and @report == earlier.report
    and @days_confirmed == earlier.days_confirmed
    and @stop?.found == earlier.stop?.found
    and (@stop == earlier.stop
      or @stop is none
      or (choices.any(it => it.id == @id) and @stop is some(stop) and stop.day >= today))
}

spec fn River.has_stops_as_asked(
  self,
  planned: [Settlement],
  choices: [Choice],
  boat: Boat,
) -> Bool {
  planned.size <= @settlements.size and every i, settlement in planned {
    if i < boat.next {
      settlement == @settlements[i]
    } else if @settlements[i].call_for(choices, @route()) is some(call) {
      is_on_first_day(planned, i, call.choice(), @route(), boat)
    } else {
      settlement.stop is none
    }
  }
}

// Whether the stops so far fit, have the timetable's days, and leave `used` spare days gone.
spec fn River.follows_timetable(
  self,
  planned: [Settlement],
  choices: [Choice],
  boat: Boat,
  used: Int,
) -> Bool {
  opaque

  if not (boat.next <= planned.size <= @settlements.size) { return false }
  stops = chosen(@settlements[boat.next..planned.size], @route(), choices)
  used == planner.days_gone(stops, boat.days_used)
    and planner.fits(stops, boat.days_used, @route().spare_days)
    and booked(planned[boat.next..]) == basis.timetable(@route(), stops, boat.days_used)
}

// What the next settlement has to be for that to stay true, and when no plan can fit.
proof fn River.timetable_goes_on(
  self,
  planned: [Settlement],
  choices: [Choice],
  boat: Boat,
  used: Int,
) {
  require boat.next <= planned.size < @settlements.size
    and @follows_timetable(planned, choices, boat, used)

  spec here = @settlements[planned.size]
  claim if here.call_for(choices, @route()) is some(call) {
    after = max(used, call.wait.ready_after) + 1
    if after > @route().spare_days {
      not planner.fits(
        chosen(@settlements[boat.next..], @route(), choices),
        boat.days_used,
        @route().spare_days,
      )
    } else {
      every next: Settlement {
        if next.id == here.id
            and next.place == here.place
            and next.report == here.report
            and next.stop?.day == @route().date_at(here.place.km, after - 1) {
          @follows_timetable(planned + [next], choices, boat, after)
        }
      }
    }
  } else {
    every next: Settlement {
      if next.stop is none { @follows_timetable(planned + [next], choices, boat, used) }
    }
  }

  (upper, lower) = (@settlements[boat.next..planned.size], @settlements[planned.size + 1..])
  chosen_add_up(upper, [here], @route(), choices, boat.days_used)
  chosen_add_up(upper + [here], lower, @route(), choices, boat.days_used)
  prove @settlements[boat.next..] == upper + [here] + lower
  prove @settlements[boat.next..planned.size + 1] == upper + [here]
  prove every next: Settlement {
    booked((planned + [next])[boat.next..]) == booked(planned[boat.next..]) + booked([next])
  }
}

proof fn chosen_add_up(
  upper: [Settlement],
  lower: [Settlement],
  route: Trip,
  choices: [Choice],
  used: Int,
) {
  require upper.size + lower.size <= Size.max_items()

  spec (first, then) = (chosen(upper, route, choices), chosen(lower, route, choices))
  claim chosen(upper + lower, route, choices) == first + then
  claim planner.days_gone(first + then, used)
    == planner.days_gone(then, planner.days_gone(first, used))

  planner.days_gone_add_up(first, then, used)
}
