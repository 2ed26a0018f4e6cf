import tasks
import test_tabs { css }
import server/scenarios { TestClient, anonymous, checkpoint }
import ../share/trip { Trip, purus }
import ./account { mailed_code, signed_in }
import ./board
import ./crew { set_up_purus }
import ./main { play }
import ./people
import ./reset
import ./roles { Role }
import ./rivers

// Returns someone whom the admin has invited, and their account's id.
pub fn invited(name: Str, role: Role = :team, river_id: Text? = none) -> (TestClient, Text) {
  (admin, since) = (signed_in("admin"), checkpoint())
  admin.send(Server.people.invite(name, "{name}@example.com", role, river_id))
  anonymous().send(Server.reset.set_password(mailed_code(name, since), "a-password"))
  (signed_in(name), id_of(admin, name))
}

// Returns the id of someone who has been invited and hasn't accepted.
pub fn awaited(name: Str, role: Role = :team, river_id: Text? = none) -> Text {
  admin = signed_in("admin")
  admin.send(Server.people.invite(name, "{name}@example.com", role, river_id))
  id_of(admin, name)
}

fn id_of(staff: TestClient, name: Str) -> Text {
  everyone = staff.send(Server.people.list())
  copy (everyone.first_where(it => it.email == "{name}@example.com") else panic("not listed")).id
}

test "an admin invites someone as a supervisor, demotes them, and disables them"
    with scenarios, test_tabs {
  play(() => {
    (office, since) = (signed_in("admin").open_tab("/"), checkpoint())
    office.click("People")
    office.click("Invite someone")
    office.type("Their name", "ann")
    office.type("Their email", "ann@example.com")
    office.type("Their role", "Supervisor")
    office.click("Invite")
    anonymous().send(Server.reset.set_password(mailed_code("ann", since), "a-password"))

    ann = signed_in("ann")
    expect ann.send(Server.people.list()).size == 2
    office.click("Change ann@example.com")
    office.click("Make a team member")
    expect ann.send(Server.people.list()) fails e and e.kind is :forbidden
    office.click("Change ann@example.com")
    office.click("Disable")
    expect ann.send(Server.people.list()) fails e and e.kind is :signed_out
  })
}

test "a supervisor can't give a role, or change their equals or an admin" with scenarios {
  play(() => {
    ((ann, _), _) = (invited("ann", :supervisor), invited("bo", :supervisor))
    inviting = Server.people.invite("cy", "cy@example.com", :supervisor)
    expect ann.send(inviting) fails e and e.kind is :forbidden
    for person in ann.send(Server.people.list()) {
      expect ann.send(Server.people.set_disabled(person.id, true)) fails e and e.kind is :forbidden
    }
  })
}

test "an admin can disable another, even the first, but not themselves" with scenarios {
  play(() => {
    ((ann, ann_id), first) = (invited("ann", :admin), signed_in("admin"))
    ann.send(Server.people.set_disabled(id_of(ann, "admin"), true))
    expect first.send(Server.people.list()) fails e and e.kind is :signed_out
    expect ann.send(Server.people.set_disabled(ann_id, true)) fails e and e.kind is :forbidden
  })
}

test "a team member sees just the river that they've been put on" with scenarios, test_tabs {
  play(() => {
    admin = signed_in("admin")
    purus_id = admin.send(Server.rivers.add(purus()))
    _ = admin.send(Server.rivers.add(Trip { ..purus(), river: "Juruá" }))
    (ana, ana_id) = invited("ana", :team, purus_id)
    expect ana.send(Server.rivers.list()).map(it => it.trip.river) == ["Purus"]
    expect ana.send(Server.people.set_river(ana_id, none)) fails e and e.kind is :forbidden

    office = admin.open_tab("/people")
    office.click("Change ana@example.com")
    office.click("Move to the Juruá")
    expect office.texts(css("td .posting")) == ["All rivers", "Juruá"]
    expect ana.send(Server.rivers.list()).map(it => it.trip.river) == ["Juruá"]

    office.click("Change ana@example.com")
    office.click("Take off the Juruá")
    expect ana.send(Server.rivers.list()).is_empty()
  })
}

test "someone who is disabled comes off their river" with scenarios {
  play(() => {
    admin = signed_in("admin")
    (_, ana_id) = invited("ana", :team, admin.send(Server.rivers.add(purus())))
    admin.send(Server.people.set_disabled(ana_id, true))
    expect admin.send(Server.people.list()).all(person => person.river_id is none)
  })
}

test "a supervisor can't put themselves on a river, or someone who is disabled"
    with scenarios, test_tabs {
  play(() => {
    (crew, (sol, sol_id), (_, bo_id)) = (set_up_purus(), invited("sol", :supervisor), invited("bo"))
    sol.send(Server.people.set_disabled(bo_id, true))
    expect sol.send(Server.people.set_river(sol_id, crew.river_id)) fails e and e.kind is :forbidden
    expect sol.send(Server.people.set_river(bo_id, crew.river_id)) fails e and e.kind is :invalid
    expect crew.board().team == ["ana"]
    office = sol.open_tab("/people")
    office.click("Change bo@example.com")
    expect office.texts(test_tabs.role(:menuitem)) == ["Enable"]
  })
}

test "staff change just those of a lower rank, or other admins if they're one" with scenarios {
  play(() => {
    crew = set_up_purus()
    ranks = [
      ("al", Role.team),
      ("sol", Role.supervisor),
      ("sue", Role.supervisor),
      ("ada", Role.admin),
    ]
    everyone = ranks.map(((name, role)) => invited(name, role))
    (caller, may_change) = each((1, ["al", "ana"]), (3, ["Admin", "al", "ana", "sol", "sue"]))
    staff = everyone[caller].0
    for person in staff.send(Server.people.list()) {
      is_allowed = may_change.has(person.name)
      expect person.may_change == is_allowed
      for call in [
        Server.people.set_river(person.id, crew.river_id),
        Server.people.set_river(person.id, none),
        Server.people.set_disabled(person.id, true),
      ] {
        expect staff.post_call(call).status() == if is_allowed { 200 } else { 403 }
      }

      _ = staff.post_call(Server.people.set_river(person.id, crew.river_id))
    }

    expect staff.send(Server.board.get(crew.river_id)).team.is_empty()
  })
}

// ## Withdrawing an invitation

test "a withdrawn invitation ends its link, leaves the team and frees its address"
    with scenarios, test_tabs {
  play(() => {
    (crew, (sol, _), since) = (set_up_purus(), invited("sol", :supervisor), checkpoint())
    bo_id = awaited("bo", :team, crew.river_id)
    accepting = Server.reset.set_password(mailed_code("bo", since), "a-password")
    expect crew.board().team == ["ana", "bo"]

    office = sol.open_tab("/people")
    office.click("Change bo@example.com")
    office.click("Withdraw the invitation")
    expect not office.is_visible("bo@example.com") and crew.board().team == ["ana"]
    expect anonymous().send(accepting) fails _
    expect sol.send(Server.people.set_river(bo_id, crew.river_id)) fails e and e.kind is :not_found

    // Invited afresh, he doesn't get his old river back.
    expect invited("bo").0.send(Server.rivers.list()).is_empty()
  })
}

test "only an open invitation is withdrawn, and only by someone of a higher rank" with scenarios {
  play(() => {
    (crew, (sol, _)) = (set_up_purus(), invited("sol", :supervisor))
    (bo_id, cy_id) = (awaited("bo"), awaited("cy", :supervisor))
    everyone = sol.send(Server.people.list())
    expect crew.ana.send(Server.people.withdraw(bo_id)) fails e and e.kind is :forbidden
    expect sol.send(Server.people.withdraw(cy_id)) fails e and e.kind is :forbidden
    expect sol.send(Server.people.withdraw(id_of(sol, "ana"))) fails e and e.code == "in_use"
    expect sol.send(Server.people.list()) == everyone

    crew.admin.send(Server.people.withdraw(cy_id))
    expect sol.send(Server.people.list()) == everyone.filter(person => person.id != cy_id)
  })
}

test "an invitation that's accepted as it's withdrawn has just one outcome" with scenarios {
  play(() => {
    (admin, since) = (signed_in("admin"), checkpoint())
    river_id = admin.send(Server.rivers.add(purus()))
    withdrawing = Server.people.withdraw(awaited("bo", :team, river_id))
    accepting = Server.reset.set_password(mailed_code("bo", since), "a-password")
    simulate(only: [], () => {
      were_saved = tasks.map_index(2, i => {
        reply = if i == 0 { anonymous().post_call(accepting) } else { admin.post_call(withdrawing) }
        reply.status() == 200
      })

      has_joined = were_saved[0]
      expect were_saved[1] != has_joined
      expect admin.send(Server.people.list()).any(it => it.email == "bo@example.com") == has_joined
      expect admin.send(Server.board.get(river_id)).team.has("bo") == has_joined
    })
  })
}
