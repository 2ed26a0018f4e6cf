import ../share/trip { march, purus }

test "a changed trip keeps the stops that still fit" {
  var made = five_reported()
  made.stop_at(["0", "2", "4"], on(1))
  made.set_trip(purus(spare_days: 2), march(1))
  expect made.stop_days() == [10, 0, 12, 0, 0]
  made.set_trip(Trip { ..made.trip, leaves_on: march(11) }, march(1))
  expect made.stop_days() == [0, 0, 12, 0, 0]
  expect made.set_place("2", Place { name: "Vila 2", km: 10, households: 20 }, march(1)) fails _
}

test "once a stop's day has come, only the trip's names and its unused spare days can change" {
  var made = five_reported()
  made.stop_at(["0", "2", "4"], on(1))
  redrawn = each(
    Trip { ..purus(), leaves_on: march(9) },
    Trip { ..purus(), km_per_day: 101 },
    Trip { ..purus(), turn_km: 401 },
  )

  expect made.set_trip(redrawn, march(10)) fails e and e.message.contains("on its way back")
  expect made.set_trip(purus(spare_days: 1), march(12)) fails e
    and e.message == "The boat has already used 2 spare days."
  made.set_trip(Trip { ..purus(spare_days: 2), river: "Rio Purus", port: "Manaus" }, march(12))
  expect made.stop_days() == [10, 0, 12, 0, 0]
}

test "a slower boat keeps no stop that it can't reach after the days that it has waited" {
  var made = five_reported()
  made.report("4", 6, march(1))
  made.set_trip(purus(spare_days: 4), march(1))
  made.stop_at(["1", "4"], on(1))
  made.stop_at(["4"], on(11))
  expect made.stop_days() == [0, 0, 0, 0, 13]

  // It waited at km 350 until March 11, and km 200 is now three days further on.
  made.set_trip(Trip { ..made.trip, km_per_day: 60 }, march(11))
  expect made.stop_days() == [0, 0, 0, 0, 0]
  made.stop_at(["4"], on(11))
  expect made.stop_days() == [0, 0, 0, 0, 14]
}

test "a trip that's moved earlier doesn't use more days than it has" {
  var voyage = river_with([9])
  voyage.report("0", 1, march(10))
  voyage.stop_at(["0"], on(9))
  voyage.set_trip(Trip { ..voyage.trip, leaves_on: march(8), spare_days: 0 }, march(9))
  expect voyage.boat(march(9)).route_days_used == 0
}
