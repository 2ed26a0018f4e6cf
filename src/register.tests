import ../share/trip { march }

test "a settlement with a report keeps it as it's renamed and moved, and isn't removed" {
  var reported = reported_river()
  place = copy reported.settlements[0].place
  expect reported.set_place("0", Place { ..place, households: 6 }, march(1)) fails _
  expect reported.remove_settlement("0") fails _
  reported.set_place("0", Place { ..place, name: "Vila Nova", km: 390 }, march(1))
  expect reported.settlements[0].report?.tally.absent == 5

  reported.enter("0", :withdrawal)
  reported.set_place("0", Place { ..place, households: 13 }, march(1))
  reported.remove_settlement("0")
}

test "days of waiting aren't lost by moving or removing the settlement" {
  var made = five_reported()
  made.stop_at(["1"], on(1))
  made.enter("1", :withdrawal, today: 11)
  moved = Place { name: "Vila 1", km: 340, households: 20 }
  expect made.set_place("1", moved, march(11)) fails e and e.message.contains("waiting at Vila 1")
  expect made.remove_settlement("1") fails e and e.message.contains("waiting at Vila 1")
  made.set_place("1", Place { ..moved, name: "Vila Nova", km: 350 }, march(11))
  expect made.outlook(march(12)).route_days_used == 1
}

test "a settlement can go if its stop was called off before the boat had waited for it" {
  var made = five_reported()
  made.stop_at(["0", "1"], on(1))
  made.enter("1", :withdrawal, today: each(1, 10, 11))
  made.remove_settlement("1")
  expect made.outlook(march(12)).route_days_used == 1
}
