// These tests break each rule in `State.rules` on purpose. The mutations never do, so nothing else
// would notice if a rule were weakened or removed.
import ../share/trip { purus }

fn is_allowed(user_id: Str, role: Role, make_edit: fn(edit State)) -> Bool {
  before = State {}
  var after = copy before, tx = saved_state.fake_tx(user_id, Moment.epoch(), role.rank())
  make_edit(edit after)
  saved_state.run_rules(before, after, edit tx)
  tx.broken_rule is none
}

test "only a supervisor can set someone else's name" {
  expect is_allowed("ana", :team, db => db.names.put("ana", "Ana"))
  expect not is_allowed("bia", :team, db => db.names.put("ana", "Ana"))
  expect is_allowed("sol", :supervisor, db => db.names.put("ana", "Ana"))
}

test "only a supervisor puts people on a river" {
  expect is_allowed("sol", :supervisor, db => db.postings.put("ana", "purus"))
  expect not is_allowed("ana", :team, db => db.postings.put("ana", "purus"))
}

test "only a supervisor can change a river" {
  row = Private("purus", River { trip: purus() })
  expect is_allowed("sol", :supervisor, db => db.rivers.put("purus", row))
  expect not is_allowed("ana", :team, db => db.rivers.put("purus", row))
}
