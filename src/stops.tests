import ../share/trip { march, purus }

test "days of waiting stay used if the stop is called off" {
  var made = five_reported()
  made.stop_at(["1"], on(1))
  if each(true, false) { made.report("1", 3, none, today: 11) } else { made.stop_at([], on(11)) }
  expect made.outlook(march(12)).route_days_used == 1
  made.stop_at(["2"], on(12))
  expect made.stop_days() == [0, 0, 12, 0, 0]
}

test "a visit that's been made outlasts any change of plan" {
  var made = five_reported()
  made.stop_at(["2"], on(1))
  made.enter("2", :second_visit(3), today: 11)
  expect made.report("2", 2, march(11), today: 11) fails e and e.message.contains("doesn't agree")
  expect made.enter("2", :withdrawal, today: 11) fails _
  expect made.set_trip(purus(spare_days: 0), march(11)) fails e
    and e.message.contains("already used 1 spare day")
  made.stop_at([], on(11))
  expect made.settlements[2].stop?.found == 3 and made.candidate_ids(11) == ["4"]
}
