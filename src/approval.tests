import ../share/trip { march }

test "each stop is on the first day that the boat is there and the families are home" {
  var made = five_reported()
  made.stop_at(["4", "0", "2"], on(1))
  expect made.stop_days() == [10, 0, 12, 0, 14]
  made.stop_at(["1"], on(1))
  expect made.stop_days() == [0, 12, 0, 0, 0]
}

test "stops that need too many days are refused" {
  var made = five_reported()
  expect made.stop_at(["1", "2"], on(1)) fails e and e.message.contains("don't fit")
  expect made.stop_at(each(["3"], ["nowhere"]), on(1)) fails e
    and e.message.contains("has to be ahead")
  expect made.stop_at(["0", each("3", "nowhere", "0")], on(1)) fails e
    and e.message.contains("has to be ahead")
  expect made == five_reported()
}

test "there's no stop for families who are home too late, or nobody knows when" {
  var made = five_reported()
  made.report("4", 6, each(some(march(15)), Date.of(2099, 12, 31), none))
  expect made.candidate_ids(1) == ["0", "1", "2"]
}

test "once the boat is under way, what's behind it stays as it was" {
  var made = five_reported()
  made.stop_at(["0"], on(1))
  expect made.candidate_ids(9) == ["0", "1", "2", "4"]
  expect made.candidate_ids(10) == ["1", "2", "4"]
  expect made.candidate_ids(11) == ["1", "2", "4"]
  expect made.candidate_ids(12) == ["2", "4"]
  expect made.candidate_ids(14) == []
  expect made.stop_at(["1"], on(12)) fails _
  expect made.report("0", 0, none, today: 10) fails e and e.message.contains("too late")
  made.stop_at(["2"], on(12))
  expect made.stop_days() == [10, 0, 12, 0, 0]
}
