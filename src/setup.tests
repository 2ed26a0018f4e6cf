import test_tabs { css }
import server/scenarios
import ../share/trip { purus }
import ./crew { Crew, set_up_purus }
import ./main { play }
import ./people

with scenarios

fn Crew.names(self) -> List<Text> {
  @admin.send(Server.setup.get(@river_id)).listings.map(it => it.place.name)
}

test "settlements stay in the river's order as they're moved and removed" {
  play(() => {
    crew = set_up_purus()
    crew.set_place("Ariá", Place { name: "Ariá", km: 300, households: 12 })
    crew.admin.send(Server.setup.remove_place(crew.river_id, Seen.of(crew.listing("Bacuri"))))
    expect crew.names() == ["Cajual", "Ariá", "Dourado"]
  })
}

test "no settlement is beyond the boat's reach, or listed twice" {
  play(() => {
    crew = set_up_purus()
    expect crew.set_place("Ariá", Place { name: "Ariá", km: 401, households: 12 }) fails e
      and e.message == "Ariá is beyond km 400, where the boat turns back."
    expect crew.set_trip(Trip { ..purus(), turn_km: 379 }) fails e
      and e.message == "The boat has to reach Dourado, at km 380."

    namesake = Place { name: "Ariá", km: 400, households: 5 }
    again = Place { name: "ARIÁ", km: 50, households: 5 }
    expect crew.admin.send(Server.setup.add_places(crew.river_id, [namesake, again])) fails e
      and e.message == "Ariá, at km 50, is already listed."
    crew.admin.send(Server.setup.add_places(crew.river_id, [namesake]))
    expect crew.names() == ["Ariá", "Bacuri", "Cajual", "Dourado", "Ariá"]
  })
}

test "a river is removed only while it's empty, and its team is then on none" {
  play(() => {
    crew = set_up_purus()
    removing = Server.setup.remove_river(crew.river_id)
    for name in crew.names() {
      expect crew.admin.send(removing) fails e and e.message.contains("has no settlements")
      crew.admin.send(Server.setup.remove_place(crew.river_id, Seen.of(crew.listing(name))))
    }

    crew.admin.send(removing)
    expect crew.admin.send(Server.people.list()).all(person => person.river_id is none)
  })
}

test "a team can't set up even its own river" {
  play(() => {
    crew = set_up_purus()
    (id, aria) = (crew.river_id, crew.listing("Ariá"))
    longer = Edit.of(purus(), purus(spare_days: 9))
    smaller = Edit.of(aria.place, Place { ..aria.place, households: 1 })
    expect crew.ana.send(Server.setup.set_trip(id, longer)) fails e and e.kind is :forbidden
    expect crew.ana.send(Server.setup.set_place(id, aria.id, smaller)) fails e
      and e.kind is :forbidden
    expect crew.ana.send(Server.setup.remove_place(id, Seen.of(aria))) fails e
      and e.kind is :forbidden
    expect crew.ana.send(Server.setup.add_places(id, [])) fails e and e.kind is :forbidden
    expect crew.ana.send(Server.setup.remove_river(id)) fails e and e.kind is :forbidden
  })
}

// ## Through the page

test "a supervisor pastes settlements, corrects one and removes another" with test_tabs {
  play(() => {
    crew = set_up_purus()
    tab = crew.admin.open_tab(crew.address("setup"))
    tab.type("Settlements to add", "Estirão\t200\t9\nFlores")
    tab.click("Add settlements")
    expect tab.has_text(css("body"), "Line 2 should have a name")
    tab.type("Settlements to add", "Estirão\t200\t9")
    tab.click("Add settlements")

    tab.click("Edit Bacuri")
    tab.type("Households on the register", "21")
    tab.click("Save the settlement")
    tab.click("Remove Cajual")
    tab.click("Remove")
    expect tab.texts(css("tbody tr"))
      == ["Ariá 50 12", "Bacuri 150 21", "Estirão 200 9", "Dourado 380 40"]
  })
}

test "one supervisor's change to a trip doesn't undo another's" with test_tabs {
  play(() => {
    crew = set_up_purus()
    tab = crew.admin.open_tab(crew.address("setup"))
    tab.type("Spare days", "5")
    crew.set_trip(purus(spare_days: 4))
    tab.click("Save the trip")
    expect tab.has_text(css("body"), "while you were editing")
    expect crew.admin.send(Server.setup.get(crew.river_id)).trip.spare_days == 4
  })
}
