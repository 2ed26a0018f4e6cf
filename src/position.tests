import ../share/trip { march, purus }

// With no stops, the boat passes these on March 10, 11, 12 and 13. Their ids are their names.
fn purus_stopping_at(names: [Text]) -> River {
  var voyage = River { trip: purus() }
  for (name, km, absent, home_on) in [
    ("Dourado", 380, 2, 4),
    ("Cajual", 250, 7, 12),
    ("Bacuri", 150, 8, 14),
    ("Ariá", 50, 5, 15),
  ] {
    voyage.add_settlement(name, Place { name, km, households: 20 })
    voyage.report(name, absent, march(home_on))
  }

  voyage.approve(names, on(1))
  voyage
}

// These are on March 10, 12 and 14.
fn three_stops() -> River { purus_stopping_at(["Dourado", "Cajual", "Bacuri"]) }

// The boat sails on the next day, at the same speed.
fn River.moor(edit self, km: Int, today: Int) {
  @set_position(Position { km, sails_on: march(today + 1), km_per_day: 100 }, march(today))
}

fn River.suggested(self, today: Int) -> List<Text> {
  stops = @basis(march(today)).bookings_at(suggested_ids(self, today))
  stops.map(it => "{it.id} {it.day.day}")
}

test "a slowed boat keeps the stops that it has made, recorded or not" {
  var voyage = three_stops()
  if each(true, false) { voyage.enter("Cajual", :second_visit(5), today: 12) }
  voyage.set_position(Position { km: 200, sails_on: march(14), km_per_day: 50 }, march(13))
  expect voyage.stop_days() == [10, 12, 0, 0] and voyage.days_used(march(13)) == 2
  expect voyage.suggested(13) == ["Bacuri 15"]
  voyage.enter("Cajual", :second_visit(6), today: 13)
  expect voyage.settlements[1].stop?.found == 6
}

test "a boat that's on time keeps all of its stops" {
  var voyage = three_stops()
  voyage.moor(250, today: 12)
  expect voyage.stop_days() == [10, 12, 14, 0] and voyage.days_used(march(12)) == 2
  expect voyage.suggested(12) == ["Bacuri 14"]
}

test "a stop that the boat never got to is called off, and its day is spare again" {
  var voyage = three_stops()
  voyage.moor(300, today: 12)
  expect voyage.stop_days() == [10, 0, 14, 0] and voyage.days_used(march(12)) == 1
  expect voyage.suggested(12) == ["Cajual 13", "Bacuri 15"]
}

test "a position upriver of a recorded visit is refused" {
  var voyage = three_stops()
  voyage.enter("Cajual", :second_visit(0), today: 12)
  if each(true, false) { voyage.moor(250, today: 12) }
  earlier = copy voyage
  expect voyage.moor(each(251, 300), today: 12) fails e and e.message.contains("Cajual")
  expect voyage == earlier
}

test "a late start uses no spare day" {
  var voyage = three_stops()
  voyage.set_position(Position { km: 400, sails_on: march(12), km_per_day: 100 }, march(10))
  today = each(10, 11, 12)
  expect voyage.stop_days() == [0, 0, 14, 0] and voyage.days_used(march(today)) == 0
  expect voyage.suggested(today) == ["Cajual 13", "Bacuri 15", "Ariá 17"]
}

test "a boat that's ahead of time has passed a stop, and keeps the days that it has used" {
  var voyage = three_stops()
  voyage.moor(100, today: 13)
  expect voyage.stop_days() == [10, 12, 0, 0] and voyage.days_used(march(13)) == 2
  expect voyage.suggested(13).is_empty()
  expect voyage.set_trip(purus(spare_days: 1), march(13)) fails e
    and e.message == "The boat has already used 2 spare days."

  if each(true, false) {
    voyage.set_trip(purus(spare_days: 4), march(13))
    expect voyage.suggested(13) == ["Ariá 15"]
  } else {
    voyage.moor(200, today: 13)
    expect voyage.suggested(13) == ["Bacuri 14"]
  }
}

test "days of waiting stay used only if the boat got there" {
  var voyage = purus_stopping_at(["Bacuri"])
  if each(true, false) {
    voyage.moor(150, today: 13)
    expect voyage.stop_days() == [0, 0, 14, 0] and voyage.days_used(march(13)) == 2
  }

  voyage.moor(200, today: 13)
  expect voyage.stop_days() == [0, 0, 14, 0] and voyage.days_used(march(13)) == 0
  expect voyage.suggested(13) == ["Bacuri 14", "Ariá 16"]
}

test "a position that's too early, beyond the turning point or sails today is refused" {
  var voyage = three_stops()
  expect voyage.moor(400, today: 9) fails e and e.message.contains("isn't due to start back")
  expect voyage.moor(401, today: 13) fails e and e.field == "km"
  sails_today = Position { km: 200, sails_on: march(13), km_per_day: 100 }
  expect voyage.set_position(sails_today, march(13)) fails e and e.field == "sails_on"
  expect voyage == three_stops()
}

test "the timetable can be redrawn until a stop's day has come, or a position is given" {
  slower = Trip { ..purus(), km_per_day: 50 }
  var voyage = three_stops()
  expect voyage.set_trip(slower, march(13)) fails e and e.message.contains("Give its position")
  voyage.set_trip(slower, march(9))

  var waiting = purus_stopping_at(["Bacuri"])
  waiting.moor(200, today: 11)
  expect waiting.set_trip(slower, march(11)) fails e and e.message.contains("Give its position")
}

test "a settlement where the boat waited before its position can't be moved or removed" {
  var voyage = purus_stopping_at(["Bacuri"])
  voyage.moor(100, today: 13)
  voyage.enter("Bacuri", :withdrawal, today: 13)
  expect voyage.remove_settlement("Bacuri") fails e and e.message.contains("waiting at Bacuri")
  expect voyage.set_place("Bacuri", Place { name: "Bacuri", km: 10, households: 20 }) fails _
  voyage.moor(50, today: 14)
  expect voyage.days_used(march(14)) == 2
}
