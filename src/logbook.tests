import test_tabs { css }
import time { Date }
import server/scenarios
import ../share/census { tally_of }
import ../share/trip { march, purus }
import ./crew { set_up_purus }
import ./main { play }
import ./people { invited }
import ./stages { under_way }

with scenarios, test_tabs

test "the logbook has each entry and decision, and the stops that they called off" {
  play(() => {
    crew = set_up_purus()
    tab = crew.ana.open_tab(crew.address("logbook"))
    expect tab.is_visible("Reports and approvals will be listed here.")

    crew.report("Cajual", 23, 7, march(11))
    crew.report("Dourado", 38, 2, march(4))
    crew.admin.send(crew.approval(["Dourado", "Cajual"]))
    crew.set_trip(purus(spare_days: 1))
    crew.enter("Dourado", :withdrawal)
    tab.reload()
    expect tab.texts(css(".logbook span")) == [
      "The stop at Dourado on Mar 10 was called off",
      "Dourado: report withdrawn",
      "The stop at Cajual on Mar 12 was called off",
      "The boat starts back from km 400 on Mar 10, at 100 km a day, with 1 day to spare",
      "Approved stops: Dourado on Mar 10, Cajual on Mar 12",
      "Dourado: 38 counted, 2 absent, home by Mar 4",
      "Cajual: 23 counted, 7 absent, home by Mar 11",
    ]
    expect tab.texts(css(".logbook small")).map(it => Text(it.cut(',').0))[1..3] == ["ana", "Admin"]
    expect invited("caio").0.send(Server.logbook.page(crew.river_id, "")) fails e
      and e.kind is :not_found
  })
}

test "the logbook has each position, and the stops that it called off" {
  play(() => {
    crew = under_way(13)
    crew.admin.send(crew.positioning(200, march(14), km_per_day: 50))
    expect crew.ana.open_tab(crew.address("logbook")).texts(css(".logbook span"))[..2] == [
      "The stop at Bacuri on Mar 14 was called off",
      "The boat is moored at km 200, and sails on Mar 14 at 50 km a day",
    ]
  })
}

// The outbox words an entry as the logbook does.
test "reports that differ in any part don't read the same" {
  play(() => {
    crew = set_up_purus()
    for absent in [5, 6] {
      for home_on in [none, Date.of(2026, 3, 12), march(12), march(13), Date.of(2028, 3, 12)] {
        for note in ["", "At the lakes", "In town"] {
          crew.enter("Ariá", :report(tally_of(12 - absent, absent, home_on, note)))
        }
      }
    }

    lines = crew.ana.open_tab(crew.address("logbook")).texts(css(".logbook span"))
    expect lines.size == 30 and Set.of(lines).size == 30
  })
}

test "older lines are on a page of their own" {
  play(() => {
    crew = set_up_purus()
    for i in 0..=50 { crew.report("Dourado", 40 - i % 40, i % 40) }
    tab = crew.ana.open_tab(crew.address("logbook"))
    expect tab.count(css(".logbook li")) == 50
    tab.click("Older")
    expect tab.texts(css(".logbook span")) == ["Dourado: 40 counted, 0 absent"]
  })
}

test "a team with no signal can go from screen to screen, and still report" {
  play(() => {
    crew = set_up_purus()
    tab = crew.ana.open_tab(crew.address("board"))
    tab.set_network(:offline)
    for screen in ["Logbook", "Return trip", "Board"] {
      tab.click(screen)
      scenarios.wait(2m)
    }

    expect tab.is_enabled("Report Ariá")
  })
}
