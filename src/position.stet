// How a supervisor says where the boat is on its way back, and what becomes of its stops.
part of river

pub fn River.set_position(edit self, position: Position, today: Date) {
  spec earlier = old @settlements
  spec is_valid =
    (old @trip).leaves_on <= today < position.sails_on and position.km <= (old @trip).turn_km
  spec confirms = (old self).is_confirmed_by(position, today)

  // A valid one is taken unless it's upriver of a recorded visit, or the clock has gone back past
  // one.
  claim if succeeds {
    is_valid and every was in earlier { was.stop?.found is none or was.place.km >= position.km }
  }

  claim if is_valid and every was in earlier {
    if was.stop is some(stop) and stop.found is not none {
      was.place.km >= position.km and stop.day <= today
    }
  } {
    succeeds
  }

  claim if fails {
    self == old self
  } else {
    @last_position()?.position == position and @last_position()?.day == today and @has_news
  }

  // One that confirms the timetable changes no stop, and nothing that a date is worked out from.
  claim if confirms { @settlements == earlier and @mooring == old @mooring }

  // It changes no report or visit, and adds or moves no stop.
  claim @trip == old @trip and @settlements.size == earlier.size
  claim every i, settlement in @settlements {
    settlement.id == earlier[i].id
      and settlement.place == earlier[i].place
      and settlement.report == earlier[i].report
      and settlement.stop?.found == earlier[i].stop?.found
      and (settlement.stop is none or settlement.stop == earlier[i].stop)
  }

  // A stop whose day has come stays just if the boat got that far.
  claim @keeps_made_stops(old self, today)
  claim if succeeds {
    every i, was in earlier {
      if was.stop is some(stop) and stop.day <= today {
        (@settlements[i].stop is not none) == (was.place.km >= position.km)
      }
    }
  }

  // After any other, one that's still to come stays only if it fits, and then the boat can reach
  // it.
  claim if succeeds and not confirms { are_in_reach(@settlements, @route(), today) }
  claim if succeeds and not confirms {
    every i, was in earlier {
      if was.has_no_stop_by(today) and every other in earlier {
        if other.called_off_on is some(day) { day <= today }
      } {
        (@settlements[i].stop is not none) == still_fits(earlier, i, @route())
      }
    }
  }

  @check_position(position, today)

  sailed = @sailed_down_to(position.km, today)
  trip_days_used = sailed.map(it => it.trip_days_as_of_mooring).max() else 0
  mooring = Mooring { position, day: today, trip_days_used }
  if @is_confirmed_by(position, today) {
    self = River { ..self, confirmation: mooring, has_news: true }
    return
  }

  settlements = refitted(sailed, @trip.onward_from(mooring), today)
  self = River { ..self, settlements, mooring, confirmation: none, has_news: true }
}

// Whether the position only says that the boat is on time. A timetable that ran on from there would
// lose the part of a day's sailing that's left over at a stop, and take the stop's own day for a
// lost one.
fn River.is_confirmed_by(self, position: Position, today: Date) -> Bool {
  route = @route()
  last_day = @settlements.last_where(
    it => it.place.km == position.km and it.stop is not none
  )?.stop?.day else return false

  // One that's further up than the last position, or sails sooner, is correcting it.
  position.km <= route.turn_km
    and route.leaves_on <= position.sails_on
    and position.km_per_day == route.km_per_day
    and time.days_between(last_day, position.sails_on) <= 1
    and @is_stopping_or_waiting_at(position.km, today)
}

fn River.is_stopping_or_waiting_at(self, km: Km, today: Date) -> Bool {
  route = @route()
  spare_day = route.days_used_by(km, today)
  has_arrived = spare_day >= 0
    and @settlements.all(it => it.place.km <= km or it.route_days_on_leaving(route) <= spare_day)
  @settlements.any(it => {
    it.place.km == km
      and it.stop is some(stop)
      and (stop.day == today or (today < stop.day and has_arrived))
  })
}

fn River.check_position(self, position: Position, today: Date) {
  if today < @trip.leaves_on {
    fail calls.invalid(
      "The boat isn't due to start back yet. Until it is, change the trip instead."
    )
  }

  if position.km > @trip.turn_km {
    fail calls.invalid("That's beyond km {@trip.turn_km}, where the boat turns back.", field: "km")
  }

  if position.sails_on <= today {
    fail calls.invalid("Enter tomorrow's date, or a later one.", field: "sails_on")
  }

  if @settlements.last_where(it => it.stop?.found is not none and it.place.km < position.km)
      is some(visited) {
    fail calls.invalid(
      "The boat has already been to {visited.place.name}, at km {visited.place.km}, where a second visit is recorded."
    )
  }
}

// The settlements, with the days of the boat's stops and waits noted at or above `km`, and undone
// below it.
fn River.sailed_down_to(self, km: Km, today: Date) -> List<Settlement> {
  claim result.size == @settlements.size
  claim every i, settlement in result {
    settlement == Settlement {
      ..@settlements[i],
      trip_days_as_of_mooring: settlement.trip_days_as_of_mooring,
    } and settlement.trip_days_as_of_mooring <= @trip.spare_days
  }

  // Each stop that was made there has a day of its own.
  claim every i, upper in result {
    if upper.place.km >= km and not upper.has_no_stop_by(today) {
      upper.trip_days_as_of_mooring > 0 and every j in i + 1..result.size {
        if result[j].place.km >= km and not result[j].has_no_stop_by(today) {
          result[j].trip_days_as_of_mooring > upper.trip_days_as_of_mooring
        }
      }
    }
  }

  var sailed = List<Settlement>()
  for i, settlement in @settlements {
    invariant every k, done in sailed {
      done.place.km < km
        or done.trip_days_as_of_mooring == @trip_days_by_tonight(@settlements[k], today)
    }

    used = if settlement.place.km >= km { @trip_days_by_tonight(settlement, today) } else { 0 }
    sailed.push(Settlement { ..settlement, trip_days_as_of_mooring: used })
  }

  sailed
}

// The spare days that are gone by tonight, after the boat's stop or wait there.
fn River.trip_days_by_tonight(self, settlement: Settlement, today: Date) -> Int {
  route = @route()
  is_to_come = settlement.stop is not none and settlement.has_no_stop_by(today)
  route_days = if is_to_come {
    route.days_used_by(settlement.place.km, today) + 1
  } else {
    settlement.route_days_on_leaving(route)
  }

  if route_days > 0 {
    (@mooring?.trip_days_used else 0) + route_days
  } else {
    settlement.trip_days_as_of_mooring
  }
}
