import ../share/dispatch { Entry }
import ../share/trip { Day, march, purus }

pub const stamp = Stamp { user_id: "ana", at: Moment.epoch() }

// Has a settlement every 50 km from km 400 down, with these totals. Their ids are "0", "1" and so
// on.
pub fn river_with(totals: [Int]) -> River {
  var made = River { trip: purus() }
  for i, households in totals {
    made.add_settlement("{i}", Place { name: "Vila {i}", km: 400 - 50 * i, households })
  }

  made
}

fn River.enter(edit self, id: Str, entry: Entry) {
  follows = @settlements[@position(id)].last_entry_id
  next_id = "{(follows.to_int() else 0) + 1}"
  _ = @file(Dispatch { id: next_id, follows, river_id: "", settlement_id: id, entry }, stamp)
}

fn River.report(edit self, id: Str, absent: Int, home_on: Day?) {
  counted = @settlements[@position(id)].place.households - absent
  @enter(id, :report(Tally { counted, absent, home_on }))
}

// `river_with([12])`, once it has a report.
pub fn reported_river() -> River {
  var reported = river_with([12])
  reported.report("0", 5, march(10))
  reported
}

test "a settlement with a report keeps its total, and isn't removed" {
  var reported = reported_river()
  place = copy reported.settlements[0].place
  expect reported.set_place("0", Place { ..place, households: 13 }) fails _
  expect reported.remove_settlement("0") fails _
  reported.set_place("0", Place { ..place, name: "Vila Nova", km: 390 })
  expect reported.settlements[0].report?.tally.absent == 5

  reported.enter("0", :withdrawal)
  reported.set_place("0", Place { ..place, households: 13 })
  reported.remove_settlement("0")
}
