// These tests break each rule in `State.rules` on purpose. The mutations never do, so nothing else
// would notice if a rule were weakened or removed.
import ../share/trip { purus }
import ./river { Settlement, on, reported_river, river_with }

// Ana is on the Purus, Bia on the Juruá, and Caio on no river.
fn is_allowed(user_id: Str, role: Role, make_edit: fn(edit State)) -> Bool {
  var before = State {}
  for (person, river_id) in [("ana", "purus"), ("bia", "jurua")] {
    before.put_river(river_id, river_with([12]))
    before.postings.put(person, river_id)
    before.logbook.put((river_id, "1"), log_line(river_id))
  }

  var after = copy before, tx = saved_state.fake_tx(user_id, Moment.epoch(), role.rank())
  make_edit(edit after)
  saved_state.run_rules(before, after, edit tx)
  tx.broken_rule is none
}

fn log_line(river_id: Str) -> Private<LogLine> {
  Private(river_id, LogLine { event: :approved([]), stamp: on(1) })
}

test "only a supervisor can set someone else's name" {
  expect is_allowed("ana", :team, db => db.names.put("ana", "Ana"))
  expect not is_allowed("bia", :team, db => db.names.put("ana", "Ana"))
  expect is_allowed("sol", :supervisor, db => db.names.put("ana", "Ana"))
}

test "only a supervisor puts people on a river" {
  expect is_allowed("sol", :supervisor, db => db.postings.put("ana", "jurua"))
  expect not is_allowed("ana", :team, db => db.postings.put("ana", "jurua"))
}

test "a team changes only its own river" {
  reported = reported_river()
  expect is_allowed("ana", :team, db => db.put_river("purus", reported))
  expect is_allowed("bia", :supervisor, db => db.put_river("purus", reported))
  expect not is_allowed(each("bia", "caio", ""), :team, db => db.put_river("purus", reported))
  expect not is_allowed("bia", :team, db => db.logbook.put(("purus", "2"), log_line("purus")))
}

test "a team changes nothing but reports" {
  longer = River { ..river_with([12]), trip: purus(spare_days: 9) }
  changed = each(longer, river_with([13]), river_with([12, 12]), river_with([]))
  expect is_allowed("sol", :supervisor, db => db.put_river("purus", changed))
  expect not is_allowed("ana", :team, db => db.put_river("purus", changed))
  expect not is_allowed("ana", :team, db => db.rivers.remove("purus"))
}

test "a team can't approve a stop, even with no word of who did" {
  var approved = reported_river()
  approved.approve(["0"], on(1))
  expect is_allowed("sol", :supervisor, db => db.put_river("purus", approved))
  expect not is_allowed("ana", :team, db => db.put_river("purus", approved))
  expect not is_allowed("ana", :team, db => db.put_river("purus", River {
    ..approved,
    approval: none,
  }))
}

test "a logbook is only added to" {
  expect is_allowed("ana", :team, db => db.logbook.put(("purus", "2"), log_line("purus")))
  expect not is_allowed("sol", :admin, db => db.logbook.put(("purus", "1"), log_line("jurua")))
  expect not is_allowed("sol", :admin, db => db.logbook.remove(("purus", "1")))
}

test "no two of a river's settlements have the same id" {
  twins = river_with([12, 12, 12]).settlements.map(it => Settlement { ..it, id: "0" })
  expect is_allowed("sol", :admin, db => db.put_river("purus", river_with([12, 12, 12])))
  expect not is_allowed("sol", :admin, db => db.put_river("purus", River {
    trip: purus(),
    settlements: twins,
  }))
}
