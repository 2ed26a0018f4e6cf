// How a supervisor says where the boat is on its way back, and what becomes of its stops.
part of river

pub fn River.set_position(edit self, position: Position, today: Date) {
  @check_position(position, today)

  sailed = @settlements.map(it => Settlement {
    ..it,
    days_confirmed: if it.place.km >= position.km { @days_by_tonight(it, today) } else { 0 },
  })

  days_used = sailed.map(it => it.days_confirmed).max() else 0
  mooring = Mooring { position, day: today, days_used }
  settlements = refitted(sailed, @trip.onward_from(mooring), today)
  self = River { ..self, settlements, mooring, has_news: true }
}

fn River.check_position(self, position: Position, today: Date) {
  if today < @trip.leaves_on {
    fail calls.invalid(
      "The boat isn't due to start back yet. Until it is, change the trip instead."
    )
  }

  if position.km > @trip.turn_km {
    fail calls.invalid("That's beyond km {@trip.turn_km}, where the boat turns back.", field: "km")
  }

  if position.sails_on <= today {
    fail calls.invalid("Enter tomorrow's date, or a later one.", field: "sails_on")
  }
}

// The spare days of the whole trip that are gone by tonight, after the boat's stop or wait there.
fn River.days_by_tonight(self, settlement: Settlement, today: Date) -> Int {
  route = @route()
  is_to_come = settlement.stop is not none and settlement.has_no_stop_by(today)
  gone = if is_to_come {
    route.days_used_by(settlement.place.km, today) + 1
  } else {
    settlement.days_gone(route)
  }

  if gone > 0 { (@mooring?.days_used else 0) + gone } else { settlement.days_confirmed }
}
