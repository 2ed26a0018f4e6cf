// These tests break each rule in `State.rules` on purpose. The mutations never do, so nothing else
// would notice if a rule were weakened or removed.
import ../share/census { tally_of }
import ../share/planner { Choice }
import ../share/trip { Mooring, Position, march, purus }
import ./river { Report, Settlement, Stop, on, reported_river, river_with }

// Ana is on the Purus, Bia on the Juruá, and Caio on no river.
fn is_allowed(user_id: Str, role: Role, make_edit: fn(edit State)) -> Bool {
  is_allowed_from(river_with([12]), 1, user_id, role, make_edit)
}

// Both rivers are `saved` at first, and `today` is a day in March.
fn is_allowed_from(
  saved: River,
  today: Int,
  user_id: Str,
  role: Role,
  make_edit: fn(edit State),
) -> Bool {
  var before = State {}
  for (person, river_id) in [("ana", "purus"), ("bia", "jurua")] {
    before.put_river(river_id, saved)
    before.postings.put(person, river_id)
    before.logbook.put((river_id, "1"), log_line(river_id))
  }

  var after = copy before, tx = saved_state.fake_tx(user_id, on(today).at, role.rank())
  make_edit(edit after)
  saved_state.run_rules(before, after, edit tx)
  tx.broken_rule is none
}

fn log_line(river_id: Str) -> Private<LogLine> {
  Private(river_id, LogLine { event: :approved([]), stamp: on(1) })
}

test "only a supervisor can set someone else's name" {
  expect is_allowed("ana", :team, db => db.names.put("ana", "Ana"))
  expect not is_allowed("bia", :team, db => db.names.put("ana", "Ana"))
  expect is_allowed("sol", :supervisor, db => db.names.put("ana", "Ana"))
}

test "only a supervisor puts people on a river" {
  expect is_allowed("sol", :supervisor, db => db.postings.put("ana", "jurua"))
  expect not is_allowed("ana", :team, db => db.postings.put("ana", "jurua"))
}

test "a team changes only its own river" {
  reported = reported_river()
  expect is_allowed("ana", :team, db => db.put_river("purus", reported))
  expect is_allowed("bia", :supervisor, db => db.put_river("purus", reported))
  expect not is_allowed(each("bia", "caio", ""), :team, db => db.put_river("purus", reported))
  expect not is_allowed("bia", :team, db => db.logbook.put(("purus", "2"), log_line("purus")))
}

test "a team changes nothing but reports" {
  longer = River { ..river_with([12]), trip: purus(spare_days: 9) }
  changed = each(longer, river_with([13]), river_with([12, 12]), river_with([]))
  expect is_allowed("sol", :supervisor, db => db.put_river("purus", changed))
  expect not is_allowed("ana", :team, db => db.put_river("purus", changed))
  expect not is_allowed("ana", :team, db => db.rivers.remove("purus"))
}

test "a team can't approve a stop, even with no word of who did" {
  var approved = reported_river()
  approved.approve([Choice { id: "0", waits_for: march(10) }], on(1))
  expect is_allowed("sol", :supervisor, db => db.put_river("purus", approved))
  expect not is_allowed("ana", :team, db => db.put_river("purus", approved))
  expect not is_allowed("ana", :team, db => db.put_river("purus", River {
    ..approved,
    approval: none,
  }))
}

// Five households are home on March 10, when there's a stop for them.
fn with_stop(found: Int? = none) -> Settlement {
  Settlement { ..reported_river().settlements[0], stop: Stop { day: march(10), found } }
}

fn report_of(absent: Int, home_on: Int) -> Report {
  Report { tally: tally_of(12 - absent, absent, march(home_on)), stamp: on(1) }
}

fn team_may_change(earlier: Settlement, changed: Settlement, today: Int) -> Bool {
  saved = River { trip: purus(), settlements: [earlier] }
  is_allowed_from(saved, today, "ana", :team, db => {
    db.put_river("purus", River { ..saved, settlements: [changed] })
  })
}

test "a team drops a stop only before its day, and only if the report no longer suits it" {
  dropped = Settlement { ..with_stop(), stop: none, called_off_on: march(9) }
  expect not team_may_change(with_stop(), dropped, 9)
  expect not team_may_change(with_stop(), Settlement { ..dropped, report: report_of(1, 8) }, 9)

  unsuited = Settlement {
    ..dropped,
    report: each(some(report_of(5, 11)), some(report_of(0, 10)), none),
  }

  expect team_may_change(with_stop(), unsuited, 9)
  expect not team_may_change(with_stop(found: 2), unsuited, 9)
  expect not team_may_change(with_stop(), Settlement { ..unsuited, called_off_on: march(10) }, 10)
  expect not team_may_change(with_stop(), Settlement { ..unsuited, called_off_on: none }, 9)
}

test "a team records a visit from the stop's day on, and can't take it back or move the stop" {
  expect team_may_change(with_stop(), with_stop(found: 2), 10)
  expect team_may_change(with_stop(found: 2), with_stop(found: 0), 11)
  expect not team_may_change(with_stop(), with_stop(found: 2), 9)
  expect not team_may_change(with_stop(found: 2), with_stop(), 11)
  expect not team_may_change(
    with_stop(),
    Settlement { ..with_stop(), stop: Stop { day: march(11) } },
    9,
  )
}

test "a team can't change the days that the boat has waited, or hide news from a supervisor" {
  settlement = each(with_stop(), reported_river().settlements[0])
  expect not team_may_change(settlement, Settlement { ..settlement, called_off_on: march(11) }, 11)
  expect not is_allowed_from(reported_river(), 1, "ana", :team, db => {
    db.put_river("purus", River { ..reported_river(), has_news: false })
  })
}

test "not even an admin drops a stop whose day has come, or a recorded visit" {
  (due, visited) = (only(with_stop()), only(with_stop(found: 2)))
  (dropped, redrawn) = (reported_river(), River { ..reported_river(), trip: purus(spare_days: 0) })
  expect admin_may_change(due, each(dropped, redrawn), 9)
  expect not admin_may_change(due, each(dropped, redrawn), each(10, 11))
  expect not admin_may_change(
    due,
    only(Settlement { ..with_stop(), stop: Stop { day: march(11) } }),
    10,
  )
  expect not admin_may_change(visited, each(due, dropped, redrawn), 10)

  is_sample = each(true, false)
  expect is_allowed_from(
    River { ..visited, is_sample },
    10,
    "sol",
    :admin,
    db => db.rivers.remove("purus"),
  ) == is_sample
}

// The boat is moored at `km` on March 10, with its stop at km 400 gone.
fn moored_at(km: Int) -> River {
  position = Position { km, sails_on: march(11), km_per_day: 100 }
  River { ..reported_river(), mooring: Mooring { position, day: march(10), trip_days_used: 0 } }
}

test "only a new position upriver of a stop says that it wasn't made, and not once it's recorded" {
  (due, visited) = (only(with_stop()), only(with_stop(found: 2)))
  expect admin_may_change(due, moored_at(401), 10)
  expect not admin_may_change(due, moored_at(each(400, 399)), 10)
  expect not admin_may_change(visited, moored_at(401), 10)
}

test "only a supervisor gives a position" {
  saved = reported_river()
  moored = each(moored_at(300), River { ..saved, confirmation: moored_at(300).mooring })
  expect is_allowed_from(saved, 10, "sol", :supervisor, db => db.put_river("purus", moored))
  expect not is_allowed_from(saved, 10, "ana", :team, db => db.put_river("purus", moored))
}

fn only(settlement: Settlement) -> River { River { trip: purus(), settlements: [settlement] } }

fn admin_may_change(saved: River, changed: River, today: Int) -> Bool {
  is_allowed_from(saved, today, "sol", :admin, db => db.put_river("purus", changed))
}

test "a logbook is only added to" {
  expect is_allowed("ana", :team, db => db.logbook.put(("purus", "2"), log_line("purus")))
  expect not is_allowed("sol", :admin, db => db.logbook.put(("purus", "1"), log_line("jurua")))
  expect not is_allowed("sol", :admin, db => db.logbook.remove(("purus", "1")))
}

test "no two of a river's settlements have the same id" {
  twins = river_with([12, 12, 12]).settlements.map(it => Settlement { ..it, id: "0" })
  expect is_allowed("sol", :admin, db => db.put_river("purus", river_with([12, 12, 12])))
  expect not is_allowed("sol", :admin, db => db.put_river("purus", River {
    trip: purus(),
    settlements: twins,
  }))
}
