// How a supervisor changes a river's trip. What becomes of its stops is in refit.stet.
part of river

pub fn River.set_trip(edit self, take new_trip: Trip, today: Date) {
  spec earlier = old @settlements
  spec asked = old new_trip
  spec is_too_late = (old self).last_position() is not none or any was in earlier {
    was.stop is some(stop) and (stop.day <= today or stop.found is not none)
  }

  // It's refused only if the boat wouldn't reach a settlement, or if it's too late to redraw the
  // timetable and this would, or would leave fewer spare days than are used.
  claim succeeds
    == ((every settlement in earlier { settlement.place.km <= asked.turn_km })
      and if is_too_late {
        asked == Trip {
          ..old @trip,
          river: asked.river,
          port: asked.port,
          spare_days: asked.spare_days,
        } and asked.spare_days >= (old self).trip_days_used(today)
      })

  claim if fails {
    self == old self
  } else {
    @trip == asked and @mooring == old @mooring and @confirmation == old @confirmation and @has_news
  }

  // It calls off just the stops that no longer fit.
  claim @settlements.size == earlier.size
  claim if succeeds {
    every i, settlement in @settlements { is_refitted(settlement, earlier, i, @route(), today) }
  }

  // Whatever "fit" means, no report or visit is lost, and a plan that still works is left alone.
  claim every i, settlement in @settlements {
    settlement.report == earlier[i].report and settlement.stop?.found == earlier[i].stop?.found
  }

  claim @keeps_made_stops(old self, today)
  claim if stops_fit(@route(), earlier)
      and are_in_reach(earlier, @route(), today)
      and days_stay_used(@trip, @mooring, earlier)
      and (if @mooring is some(last) { last.day <= today }) {
    @settlements == earlier
  }

  claim if succeeds { are_in_reach(@settlements, @route(), today) }

  if @is_past_redrawing(today) { @check_keeps_what_is_sailed(new_trip, today) }
  if @settlements.first() is some(highest) and highest.place.km > new_trip.turn_km {
    fail calls.invalid("The boat has to reach {highest.place.name}, at km {highest.place.km}.")
  }

  settlements = refitted(@settlements, new_trip.onward_from(@mooring), today)
  prove every i, was in earlier { was.has_no_stop_by(today) or settlements[i] == was }
  self = River { ..self, trip: new_trip, settlements, has_news: true }
}

// A changed trip redraws the timetable from the turning point, which would undo a stop that's made,
// or a position.
fn River.is_past_redrawing(self, today: Date) -> Bool {
  @last_position() is not none or @settlements.any(it => not it.has_no_stop_by(today))
}

fn River.check_keeps_what_is_sailed(self, new_trip: Trip, today: Date) {
  if new_trip.leaves_on != @trip.leaves_on
      or new_trip.km_per_day != @trip.km_per_day
      or new_trip.turn_km != @trip.turn_km {
    fail calls.invalid(
      "The boat is on its way back, so its start, speed and turning point can't be changed. Give its position on the Return trip screen instead."
    )
  }

  used = @trip_days_used(today)
  if new_trip.spare_days < used {
    fail calls.invalid("The boat has already used {used.with_noun("spare day", "spare days")}.")
  }
}
