import test_tabs { css }
import server/scenarios { TestClient, anonymous, checkpoint }
import ../share/trip { Trip, purus }
import ./account { mailed_code, signed_in }
import ./main { play }
import ./people
import ./reset
import ./roles { Role }
import ./rivers

// Returns someone whom the admin has invited, and their account's id.
pub fn invited(name: Str, role: Role = :team, river_id: Text? = none) -> (TestClient, Text) {
  (admin, since) = (signed_in("admin"), checkpoint())
  admin.send(Server.people.invite(name, "{name}@example.com", role, river_id))
  anonymous().send(Server.reset.set_password(mailed_code(name, since), "a-password"))
  (signed_in(name), id_of(admin, name))
}

fn id_of(staff: TestClient, name: Str) -> Text {
  everyone = staff.send(Server.people.list())
  copy (everyone.first_where(it => it.email == "{name}@example.com") else panic("not listed")).id
}

test "an admin invites someone as a supervisor, demotes them, and disables them"
    with scenarios, test_tabs {
  play(() => {
    (office, since) = (signed_in("admin").open_tab("/"), checkpoint())
    office.click("People")
    office.click("Invite someone")
    office.type("Their name", "ann")
    office.type("Their email", "ann@example.com")
    office.type("Their role", "Supervisor")
    office.click("Invite")
    anonymous().send(Server.reset.set_password(mailed_code("ann", since), "a-password"))

    ann = signed_in("ann")
    expect ann.send(Server.people.list()).size == 2
    office.click("Change ann@example.com")
    office.click("Make a team member")
    expect ann.send(Server.people.list()) fails e and e.kind is :forbidden
    office.click("Change ann@example.com")
    office.click("Disable")
    expect ann.send(Server.people.list()) fails e and e.kind is :signed_out
  })
}

test "a supervisor can't give a role, or change their equals or an admin" with scenarios {
  play(() => {
    ((ann, _), _) = (invited("ann", :supervisor), invited("bo", :supervisor))
    inviting = Server.people.invite("cy", "cy@example.com", :supervisor)
    expect ann.send(inviting) fails e and e.kind is :forbidden
    for person in ann.send(Server.people.list()) {
      expect ann.send(Server.people.set_disabled(person.id, true)) fails e and e.kind is :forbidden
    }
  })
}

test "an admin can disable another, even the first, but not themselves" with scenarios {
  play(() => {
    ((ann, ann_id), first) = (invited("ann", :admin), signed_in("admin"))
    ann.send(Server.people.set_disabled(id_of(ann, "admin"), true))
    expect first.send(Server.people.list()) fails e and e.kind is :signed_out
    expect ann.send(Server.people.set_disabled(ann_id, true)) fails e and e.kind is :forbidden
  })
}

test "a team member sees just the river that they've been put on" with scenarios, test_tabs {
  play(() => {
    admin = signed_in("admin")
    purus_id = admin.send(Server.rivers.add(purus()))
    _ = admin.send(Server.rivers.add(Trip { ..purus(), river: "Juruá" }))
    (ana, ana_id) = invited("ana", :team, purus_id)
    expect ana.send(Server.rivers.list()).map(it => it.trip.river) == ["Purus"]
    expect ana.send(Server.people.set_river(ana_id, none)) fails e and e.kind is :forbidden

    office = admin.open_tab("/people")
    office.click("Change ana@example.com")
    office.click("Move to the Juruá")
    expect office.texts(css("td .posting")) == ["All rivers", "Juruá"]
    expect ana.send(Server.rivers.list()).map(it => it.trip.river) == ["Juruá"]

    office.click("Change ana@example.com")
    office.click("Take off the Juruá")
    expect ana.send(Server.rivers.list()).is_empty()
  })
}

test "someone who is disabled comes off their river" with scenarios {
  play(() => {
    admin = signed_in("admin")
    (_, ana_id) = invited("ana", :team, admin.send(Server.rivers.add(purus())))
    admin.send(Server.people.set_disabled(ana_id, true))
    expect admin.send(Server.people.list()).all(person => person.river_id is none)
  })
}
