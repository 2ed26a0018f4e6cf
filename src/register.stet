// How a supervisor changes a river's register of settlements.
part of river

// Each change saves the whole river, so its size needs a limit.
const max_settlements = 500

// Whether every report is still there, along with any stop and visit.
spec fn keeps_fieldwork(earlier: [Settlement], later: [Settlement]) -> Bool {
  every was in earlier {
    was.report is none or any now in later {
      now.id == was.id and now.report == was.report and now.stop == was.stop
    }
  }
}

pub fn River.add_settlement(edit self, id: Str, take place: Place) {
  claim keeps_fieldwork(old @settlements, @settlements)
  claim every today: Date { @keeps_made_stops(old self, today) }

  if @settlements.size >= max_settlements {
    fail calls.invalid("A river can have up to {max_settlements} settlements.")
  }

  @check_place(id, place)
  @insert(Settlement { id, place })
}

pub fn River.set_place(edit self, id: Str, take place: Place, today: Date) {
  claim if every was in old @settlements {
    was.id != id or was.place.households == place.households
  } {
    keeps_fieldwork(old @settlements, @settlements)
  }

  claim @keeps_made_stops(old self, today)
  claim if fails { self == old self }

  // A new total changes nobody who was counted, and nothing at another settlement.
  claim @settlements.size == (old @settlements).size and @route() == (old self).route()
  claim every was in old @settlements {
    any now in @settlements {
      if was.id == id { now.has_counted_of(was) } else { now == was }
    }
  }

  // What's saved is what the form works out.
  claim if succeeds {
    was = (old @settlements)[(old self).index_of(id)]
    any now in @settlements { now.is_corrected_from(was, place, today) }
  }

  // A total that the form would take is taken, whatever stop or visit there is.
  claim if (old self).index_of(id) returns i and (old self).check_place(id, place) returns _ {
    was = (old @settlements)[i]
    if place.km == was.place.km and was.findings() is some(earlier) {
      succeeds == (earlier.with_total(place.households, today) returns _)
    }
  }

  at = @index_of(id)
  @check_place(id, place)
  saved = @settlements[at]
  changed = saved.with_place(place, today)
  if place.km == saved.place.km {
    @has_news = @has_news or changed.candidate(@route()) != saved.candidate(@route())
    @settlements[at] = changed
  } else if saved.stop is none {
    @check_not_waited_at(at)
    _ = @settlements.remove(at)
    @listed.retain(it => it != id)
    @insert(Settlement { ..changed, called_off_on: none, trip_days_as_of_mooring: 0 })
    @has_news = true
  } else {
    fail calls.invalid("A settlement can't be moved while it has a second stop.")
  }
}

spec fn Settlement.has_counted_of(self, was: Settlement) -> Bool {
  @id == was.id
    and @report?.tally.counted == was.report?.tally.counted
    and @report?.tally.note == was.report?.tally.note
    and @report?.stamp == was.report?.stamp
    and @stop?.found == was.stop?.found
}

pub spec fn Settlement.is_corrected_from(self, was: Settlement, place: Place, today: Date) -> Bool {
  @id == was.id and @place == place and match was.findings() {
    none => @report is none
    some(earlier) =>
      earlier.with_total(place.households, today) returns corrected and @findings() == corrected
  }
}

// A corrected total isn't an entry. It leaves `last_entry_id` alone, so that a visit that was
// refused for finding too many can be sent again.
fn Settlement.with_place(self, place: Place, today: Date) -> Settlement {
  (some(report), some(earlier)) = (@report, @findings()) else return Settlement { ..self, place }
  corrected = earlier.with_total(place.households, today)
  kept = if corrected.stop_day is none { @without_stop(today) } else { self }
  Settlement { ..kept, place, report: Report { ..report, tally: corrected.tally } }
}

pub fn Settlement.findings(self) -> Findings? {
  Findings { tally: try @report?.tally, stop_day: @stop?.day, found: @stop?.found }
}

pub fn River.remove_settlement(edit self, id: Str) {
  claim keeps_fieldwork(old @settlements, @settlements)
  claim every today: Date { @keeps_made_stops(old self, today) }

  at = @index_of(id)
  if @settlements[at].report is not none {
    fail calls.invalid("{@settlements[at].place.name} has a report. Withdraw that first.")
  }

  @check_not_waited_at(at)
  _ = @settlements.remove(at)
}

// If the boat waited for a stop that was then called off, only that settlement records those days.
// Without it they'd be spare again, and stops would be approved for days that the boat can't make.
fn River.check_not_waited_at(self, at: Size) {
  require at < @settlements.size

  (route, above) = (@route(), @settlements[..at])
  route_days = @settlements[at].route_days_on_leaving(route)
  trip_days = @settlements[at].trip_days_as_of_mooring
  if (route_days > 0 and above.all(upper => upper.route_days_on_leaving(route) < route_days))
      or (trip_days > 0 and above.all(upper => upper.trip_days_as_of_mooring < trip_days)) {
    fail calls.invalid(
      "The boat's timetable has it waiting at {@settlements[at].place.name}, so that can't be moved or removed."
    )
  }
}

pub fn River.may_be_removed(self) -> Bool { @is_sample or @settlements.is_empty() }

fn River.check_place(self, id: Str, place: Place) {
  if place.km > @trip.turn_km {
    fail calls.invalid("{place.name} is beyond km {@trip.turn_km}, where the boat turns back.")
  }

  // Many settlements share a saint's name, so a name alone doesn't make a duplicate.
  name_key = unicode.name_key(place.name)
  for other in @settlements {
    if other.id == id or other.place.km != place.km { continue }
    if unicode.name_key(other.place.name) == name_key {
      fail calls.invalid("{other.place.name}, at km {place.km}, is already listed.")
    }
  }
}

fn River.insert(edit self, take settlement: Settlement) {
  require settlement.stop is none
    and settlement.trip_days_as_of_mooring == 0
    and settlement.place.km <= @trip.turn_km

  at = @settlements.find_where(it => it.place.km < settlement.place.km) else @settlements.size
  @settlements.insert(at, settlement)
}
