// What the proof of `River.replanned` keeps track of. `planned` is the part that it has done.
part of river

spec fn chosen(settlements: [Settlement], route: Trip, ids: [Text]) -> [Candidate] {
  candidates_in(settlements, route).filter(candidate => ids.has(candidate.id))
}

spec fn Settlement.is_replanned(self, earlier: Settlement, ids: [Text], today: Date) -> Bool {
  @id == earlier.id
    and @place == earlier.place
    and @report == earlier.report
    and @days_confirmed == earlier.days_confirmed
    and @stop?.found == earlier.stop?.found
    and (@stop == earlier.stop
      or @stop is none
      or (ids.has(@id) and @stop is some(stop) and stop.day >= today))
}

spec fn River.has_stops_as_asked(self, planned: [Settlement], ids: [Text], boat: Boat) -> Bool {
  planned.size <= @settlements.size and every i, settlement in planned {
    if i < boat.next {
      settlement == @settlements[i]
    } else if ids.has(@settlements[i].id) and @settlements[i].candidate(@route()) is not none {
      is_on_first_day(planned, i, @route(), boat)
    } else {
      settlement.stop is none
    }
  }
}

// Whether the stops so far fit, have the timetable's days, and leave `used` spare days gone.
spec fn River.follows_timetable(
  self,
  planned: [Settlement],
  ids: [Text],
  boat: Boat,
  used: Int,
) -> Bool {
  opaque

  if not (boat.next <= planned.size <= @settlements.size) { return false }
  stops = chosen(@settlements[boat.next..planned.size], @route(), ids)
  used == planner.days_gone(stops, boat.days_used)
    and planner.fits(stops, boat.days_used, @route().spare_days)
    and booked(planned[boat.next..]) == basis.timetable(@route(), stops, boat.days_used)
}

// What the next settlement has to be for that to stay true, and when no plan can fit.
proof fn River.timetable_goes_on(self, planned: [Settlement], ids: [Text], boat: Boat, used: Int) {
  require boat.next <= planned.size < @settlements.size
    and @follows_timetable(planned, ids, boat, used)

  spec here = @settlements[planned.size]
  claim if ids.has(here.id) and here.candidate(@route()) is some(candidate) {
    after = max(used, candidate.ready_after) + 1
    if after > @route().spare_days {
      not planner.fits(
        chosen(@settlements[boat.next..], @route(), ids),
        boat.days_used,
        @route().spare_days,
      )
    } else {
      every next: Settlement {
        if next.id == here.id and next.stop?.day == @route().date_at(here.place.km, after - 1) {
          @follows_timetable(planned + [next], ids, boat, after)
        }
      }
    }
  } else {
    every next: Settlement {
      if next.stop is none { @follows_timetable(planned + [next], ids, boat, used) }
    }
  }

  (upper, lower) = (@settlements[boat.next..planned.size], @settlements[planned.size + 1..])
  chosen_add_up(upper, [here], @route(), ids, boat.days_used)
  chosen_add_up(upper + [here], lower, @route(), ids, boat.days_used)
  prove @settlements[boat.next..] == upper + [here] + lower
  prove @settlements[boat.next..planned.size + 1] == upper + [here]
  prove every next: Settlement {
    booked((planned + [next])[boat.next..]) == booked(planned[boat.next..]) + booked([next])
  }
}

proof fn chosen_add_up(
  upper: [Settlement],
  lower: [Settlement],
  route: Trip,
  ids: [Text],
  used: Int,
) {
  require upper.size + lower.size <= Size.max_items()

  spec (first, then) = (chosen(upper, route, ids), chosen(lower, route, ids))
  claim chosen(upper + lower, route, ids) == first + then
  claim planner.days_gone(first + then, used)
    == planner.days_gone(then, planner.days_gone(first, used))

  planner.days_gone_add_up(first, then, used)
}
