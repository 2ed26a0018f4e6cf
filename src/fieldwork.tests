import ../share/trip { march }

test "a report of a later return calls that stop off, and leaves the others" {
  var made = five_reported()
  made.stop_at(["0", "2", "4"], on(1))
  made.report("2", 5, march(12))
  expect made.stop_days() == [10, 0, 12, 0, 14]
  made.report("2", 5, march(13))
  expect made.stop_days() == [10, 0, 0, 0, 14] and made.has_news
  made.enter("4", :withdrawal)
  expect made.stop_days() == [10, 0, 0, 0, 0]
}

test "a second visit needs a stop whose day has come, and finds no more than were missed" {
  var made = five_reported()
  made.stop_at(["2"], on(1))
  expect made.enter("0", :second_visit(1), today: 11) fails e and e.message.contains("No stop")
  expect made.enter("2", :second_visit(1), today: 10) fails e and e.message.contains("isn't due")
  expect made.enter("2", :second_visit(5), today: 11) fails e and e.message.contains("more than")
  made.enter("2", :second_visit(4), today: 11)
  expect made.settlements[2].stop == Stop { day: march(11), found: 4 }
}
