// Scenes in which two settlements are at the same km.
import test_tabs { css }
import server/scenarios { wait }
import ../share/census { Place }
import ../share/trip { march, purus }
import ./crew { Crew, set_up_river }
import ./main { play }
import ./setup
import ./stages { wait_until }

with scenarios, test_tabs

// Both are where the boat turns back on March 10. Late has 9 home on the 11th, and Early 8 on the
// 10th.
fn listed_as(names: [Str], spare_days: Int = 2) -> Crew {
  places = names.map(name => Place { name, km: 400, households: 20 })
  crew = set_up_river(purus(spare_days), places: places)
  crew.report("Late", 11, 9, march(11))
  crew.report("Early", 12, 8, march(10))
  crew
}

test "whichever is listed first, the one that's home sooner goes first" {
  play(() => {
    crew = listed_as(each(["Early", "Late"], ["Late", "Early"]))
    tab = crew.admin.open_tab(crew.address("downriver"))
    for heading in ["Suggested stops", "Approved stops"] {
      expect tab.is_visible(heading)
      expect tab.texts(css(".catch")) == ["17 of the 17 still absent, in 2 stops"]
      expect tab.texts(css(".stop h3")) == ["Early km 400", "Late km 400"]
      expect tab.texts(css(".stop .when span")) == ["Mar 10", "Mar 11"]
      expect tab.texts(css(".facts dd")) == ["2 days", "0 days", "0 days", "Mar 16"]
      if heading == "Suggested stops" { tab.click("Approve these stops") }
    }

    expect crew.approved() == ["Early 10: 8", "Late 11: 9"]
  })
}

test "a tie goes by the list, which an approval leaves as it was" {
  play(() => {
    crew = listed_as(["Late", "Early"])
    crew.approve_suggestion()
    expect crew.board().rows.map(it => it.place.name) == ["Early", "Late"]
    expect crew.admin.send(Server.setup.get(crew.river_id)).listings.map(it => it.place.name)
      == ["Early", "Late"]

    crew.report("Late", 11, 9, march(10))
    expect crew.suggested() == ["Late 10: 9", "Early 11: 8"]
    expect crew.approved() == ["Early 10: 8", "Late 11: 9"]
      and not crew.board().plan.awaits_approval

    // A settlement that's moved there is listed last.
    crew.admin.send(crew.approval([]))
    for km in [390, 400] {
      crew.set_place("Late", Place { name: "Late", km, households: 20 })
    }

    expect crew.suggested() == ["Early 10: 8", "Late 11: 9"]
  })
}

test "approved stops keep their days and their order, though a report would now swap them" {
  play(() => {
    crew = listed_as(each(["Early", "Late"], ["Late", "Early"]))
    crew.approve_suggestion()
    crew.report("Late", 11, 9, march(4))
    tab = crew.admin.open_tab(crew.address("downriver"))
    expect tab.texts(css(".stop h3")) == ["Early km 400", "Late km 400"]
    expect tab.texts(css(".stop .when span")) == ["Mar 10", "Mar 11"]

    tab.click("Use the suggestion")
    expect tab.texts(css(".stop h3")) == ["Late km 400", "Early km 400"]
    expect tab.texts(css(".stop .when span")) == ["Mar 10", "Mar 11"]
    expect crew.approved() == ["Early 10: 8", "Late 11: 9"]
  })
}

test "while the boat is still at their km, the other can have a stop after one that's made" {
  play(() => {
    crew = listed_as(each(["Early", "Late"], ["Late", "Early"]), spare_days: 3)
    crew.admin.send(crew.approval(["Late"]))
    wait_until(march(11))
    crew.enter("Late", :second_visit(9))
    expect crew.suggested() == ["Early 12: 8"]

    if each(true, false) {
      crew.approve_suggestion()
      tab = crew.ana.open_tab(crew.address("downriver"))
      expect tab.texts(css(".stop h3")) == ["Late km 400", "Early km 400"]
      expect tab.texts(css(".facts dd")) == ["2 days", "1 day", "0 days", "Mar 17"]
    } else {
      wait_until(march(13))
      expect crew.suggested().is_empty()
    }
  })
}
