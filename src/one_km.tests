// Scenes in which two settlements are at the same km.
import test_tabs { css }
import server/scenarios
import ../share/census { Place }
import ../share/trip { march, purus }
import ./account { signed_in }
import ./crew { Crew }
import ./main { play }
import ./people { invited }
import ./rivers
import ./setup

with scenarios, test_tabs

// Both are where the boat turns back on March 10. Late has 9 home on the 11th, and Early 8 on the
// 10th.
fn listed_as(names: [Str], spare_days: Int = 2) -> Crew {
  admin = signed_in("admin")
  river_id = admin.send(Server.rivers.add(purus(spare_days)))
  places = names.map(name => Place { name, km: 400, households: 20 })
  admin.send(Server.setup.add_places(river_id, places))
  crew = Crew { ana: invited("ana", :team, river_id).0, admin, river_id }
  crew.report("Late", 11, 9, march(11))
  crew.report("Early", 12, 8, march(10))
  crew
}

test "whichever is listed first, the one that's home sooner goes first" {
  play(() => {
    crew = listed_as(each(["Early", "Late"], ["Late", "Early"]))
    tab = crew.admin.open_tab(crew.address("downriver"))
    for heading in ["Suggested stops", "Approved stops"] {
      expect tab.is_visible(heading)
      expect tab.texts(css(".catch")) == ["17 of the 17 still absent, in 2 stops"]
      expect tab.texts(css(".stop h3")) == ["Early km 400", "Late km 400"]
      expect tab.texts(css(".stop .when span")) == ["Mar 10", "Mar 11"]
      expect tab.texts(css(".facts dd")) == ["2 days", "0 days", "0 days", "Mar 16"]
      if heading == "Suggested stops" { tab.click("Approve these stops") }
    }

    expect crew.approved() == ["Early 10: 8", "Late 11: 9"]
  })
}
