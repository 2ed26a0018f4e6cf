import calls { Seen }
import server/access_test { Customer }
import server/request_search
import server/scenarios { anonymous, wait }
import server/two_worlds
import ../share/census { Place, TallyV1, tally_of }
import ../share/trip { Position, Trip, march, purus }
import ./account { signed_in }
import ./crew { Crew, set_up_purus, set_up_river }
import ./main { play }
import ./people { awaited, invited }
import ./reports
import ./return_trip
import ./rivers
import ./sample
import ./setup
import ./stages { report_all, wait_until }

const moored = Position { km: 300, sails_on: march(20), km_per_day: 100 }

// This fails if a user can see or change what's another's, or use what's only for staff. It finds
// each export by itself, so it covers those that are added later.
test "each route keeps users apart" with scenarios {
  set_time_limit(5m)
  access_test.run(play, set_up_users, [
    :shared("/_calls/account/join"),
    :shared("/_calls/reset/*"),
  ])
}

// The test above lets a `:shared` route send anything. This one plays a scene twice, changing only
// a secret, and fails if any route then sends an outsider something different. Copy it for each
// thing that your app hides, such as a private title or a bid.
test "only a supervisor can tell what a member's email address is" with scenarios {
  set_time_limit(5m)
  two_worlds.run(play, worlds => {
    (admin, (bo, _)) = (signed_in("admin"), invited("bo"))
    _ = worlds.secretly_either(
      owner: admin,
      outsiders: [bo, anonymous()],
      () => admin.post_call(Server.people.invite("Ann", "ann@example.com", :team)),
      () => admin.post_call(Server.people.invite("Ann", "amy@example.com", :team)),
    )
    expect bo.send(Server.sample.load()) fails e and e.kind is :forbidden
    expect bo.send(Server.return_trip.set_position("", moored, [])) fails e and e.kind is :forbidden
  })
}

test "another river's team can't tell who is away, or until when" with scenarios {
  set_time_limit(5m)
  two_worlds.run(play, worlds => {
    team = set_up_purus()
    (bia, _) = invited("bia", :team, team.admin.send(Server.rivers.add(purus())))
    report = team.dispatch("Ariá", :report(tally_of(7, 5, march(12))))
    _ = worlds.secretly(
      owner: team.ana,
      outsiders: [bia, anonymous()],
      () => team.ana.post_call(Server.reports.submit(report)),
    )
    expect bia.send(Server.reports.submit(report)) fails e and e.kind is :not_found
    expect bia.send(Server.sample.load()) fails e and e.kind is :forbidden
  })
}

// Bia's river is as busy as Ana's, so that anything mixed up between the two would show.
test "another river's team can't tell where the boat stops, or what it finds" with scenarios {
  set_time_limit(5m)
  two_worlds.run(play, worlds => {
    purus_team = report_all(set_up_purus())
    jurua_team = report_all(set_up_river(Trip { ..purus(), river: "Juruá" }, member: "bia"))
    jurua_team.admin.send(jurua_team.approval(["Dourado", "Cajual"]))
    wait_until(march(10))  // when the boats start back, past Dourado

    (bia, caio) = (jurua_team.ana, invited("caio").0)
    visit = purus_team.dispatch("Dourado", :second_visit(1))
    _ = worlds.secretly(owner: purus_team.ana, outsiders: [bia, caio, anonymous()], () => {
      purus_team.admin.send(purus_team.approval(["Dourado", "Cajual", "Bacuri"]))
      purus_team.set_trip(purus(spare_days: 2))  // This calls off the stop at Bacuri.
      purus_team.admin.send(purus_team.positioning(300, march(11)))
      reply = purus_team.ana.post_call(Server.reports.submit(visit))
      expect reply.status() == 200
      reply
    })

    // A refusal mustn't say whether an entry would have been taken.
    expect bia.send(Server.reports.submit(visit)) fails e and e.kind is :not_found
    expect bia.send(Server.sample.load()) fails e and e.kind is :forbidden
    jurua_team.enter("Dourado", :second_visit(2))
  })
}

test "no request breaks a rule or gets a 500" (seed: request_search.Seed) with scenarios {
  set_time_limit(10m)
  request_search.run(play, seed, set_up_for_search)
}

// The search seldom makes up an approval or a promotion by itself. The access test does, and can
// then try them as every user.
fn set_up_for_search(name: Str) -> Customer {
  customer = set_up_users(name)
  (ana, admin) = (customer.people[0], customer.staff[0])
  team = Crew { admin, ana, river_id: ana.send(Server.rivers.list())[0].id }
  admin.send(team.approval([name]))
  admin.send(Server.return_trip.keep_stops(team.river_id, Seen.of(team.board().plan.basis)))
  admin.send(Server.people.set_role(awaited("promoted-{name}"), :supervisor))

  // It can only withdraw an invitation whose id it happens to pick, so it's given several.
  for i in 0..6 {
    admin.send(Server.people.invite("Guest", "guest{i}-{name}@example.com", :team))
  }

  _ = admin.send(Server.people.list())
  customer
}

// List what a lower role may use after `except`, so that a route that's added later is refused too.
const only_for_admins = """
  /_calls/people/* except /_calls/people/list /_calls/people/invite /_calls/people/withdraw
  /_calls/people/set_disabled /_calls/people/set_river
  """

// This is called for each of two users, on one server. If the test can't make an export work, it
// prints a line to add here, and a release waits for that.
fn set_up_users(name: Str) -> Customer {
  (signed_out, admin) = (invited("old-{name}").0, signed_in("admin"))
  river_id = admin.send(Server.rivers.add(Trip { ..purus(), river: name }))
  admin.send(Server.setup.add_places(river_id, [Place { name, km: 50, households: 12 }]))
  (user, _) = invited(name, :team, river_id)
  team = Crew { admin, ana: user, river_id }
  team.set_place(name, Place { name, km: 60, households: 12 })
  entry = reports.EntryV1.report(TallyV1 { counted: 6, absent: 6, home_on: march(11) })
  settlement_id = team.row(name).id
  user.send(Server.reports.file(reports.DispatchV1 {
    id: "1",
    follows: "",
    river_id,
    settlement_id,
    entry,
  }))

  team.report(name, 7, 5, march(12))
  sailing = admin.send(Server.rivers.add(Trip { ..purus(), river: name, leaves_on: march(1) }))
  admin.send(Server.return_trip.set_position(sailing, moored, []))
  expect signed_out.post("/_calls/sign_out", "").status() == 204
  ((clerk, _), (leaver, leaver_id)) =
    (invited("clerk-{name}", :supervisor), invited("left-{name}", :supervisor))

  // These work only once, so they come last, when everyone is there to try them first. One
  // invitation and one settlement are left for the search to remove.
  spares = [10, 20].map(km => Place { name: "{name} {km}", km, households: 3 })
  admin.send(Server.setup.add_places(river_id, spares))
  admin.send(Server.setup.remove_place(river_id, Seen.of(team.listing(spares[0].name))))
  _ = awaited("awaited-{name}", :team, river_id)
  admin.send(Server.people.withdraw(awaited("dropped-{name}", :team, river_id)))
  Customer {
    people: [user],
    staff: [copy admin, copy clerk],  // They may see every user's data.
    staff_only: [
      "/_calls/people/*", "/_calls/rivers/add", "/_calls/sample/*", "/_calls/setup/*",
      "/_calls/return_trip/*",
    ],
    refused: [(signed_out, "/_calls/account/me"), (clerk, only_for_admins)],
    leavers: [(leaver, admin.new_call(Server.people.set_disabled(leaver_id, true)))],
  }
}
