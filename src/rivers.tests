import test_tabs { css }
import server/scenarios
import ../share/census { Place }
import ../share/trip { Trip, march, purus }
import ./account { signed_in }
import ./crew { Crew, set_up_purus }
import ./main { play }
import ./people { invited }
import ./screens { column }
import ./setup
import ./stages { wait_until }

test "a supervisor adds a river, and is told of a mistake first" with scenarios, test_tabs {
  play(() => {
    tab = signed_in("admin").open_tab("/")
    tab.click("Add a river")
    tab.type("River", "Purus")
    tab.type("Home port", "Beruri")
    tab.type("Turns back at km", "400")
    tab.type("Starts back on", "2027-03-10")
    tab.type("Km a day downstream", "100")
    tab.type("Spare days", "-1")
    tab.click("Add the river")
    expect tab.is_visible("Enter a number of days from 0 to 60.")
    tab.type("Spare days", "3")
    tab.click("Add the river")
    expect tab.texts(css("h1")) == ["Purus"] and tab.value("Spare days") == "3"
  })
}

test "a team member can't add a river" with scenarios {
  play(() => {
    expect invited("ana").0.send(Server.rivers.add(purus())) fails e and e.kind is :forbidden
  })
}

// On the Purus, Ariá was passed over and Dourado is yet to be reached. The Juruá hasn't begun.
fn set_up_two_rivers() -> Crew {
  crew = set_up_purus()
  jurua = crew.admin.send(Server.rivers.add(Trip { ..purus(), river: "Juruá" }))
  crew.admin.send(Server.setup.add_places(jurua, [Place { name: "Roque", km: 10, households: 98 }]))
  crew.report("Bacuri", 20, 0)
  crew.report("Cajual", 23, 7, march(12))
  crew
}

test "a supervisor sees every river's progress, and what awaits approval"
    with scenarios, test_tabs {
  play(() => {
    crew = set_up_two_rivers()
    scenarios.wait(3h)
    tab = crew.admin.open_tab("/")
    expect tab.texts(css(".stats dd"))[..2] == ["43", "21% of 200 households"]
    expect tab.texts(css(".card hgroup")) == ["Purus ana", "Juruá No team yet"]
    expect tab.texts(css(".card dd")).chunks(5).list() == [
      ["43 of 102 (42%)", "7 households", "2 settlements", "3 hours ago", "Mar 10"],
      ["0 of 98 (0%)", "0 households", "1 settlement", "Never", "Mar 10"],
    ]
    expect tab.attribute(css(".course .node-passed_over"), "title") == "Ariá"
    expect tab.attribute(css(".course .node-some_absent"), "title") == "Cajual"
    expect tab.is_visible("1 return trip awaits approval.")

    tab.click("Review 1 suggested stop")
    tab.click("Approve these stops")
    tab.click("Rivers")
    expect tab.texts(css(".card .button")) == ["1 approved stop ahead", "No stops ahead"]
  })
}

test "a river says that it starts back only until that day has gone" with scenarios, test_tabs {
  play(() => {
    crew = set_up_purus()

    // It's then a minute to midnight in Manaus on March 10, or just after.
    (minutes, words) = each((-1, "Starts back"), (1, "Was due to start back"))
    wait_until(march(11), at: minutes * 1m)
    tab = crew.admin.open_tab("/")
    expect tab.texts(css(".card .facts div")).last() == "{words} Mar 10"
    for screen in ["board", "downriver", "logbook", "setup"] {
      tab.visit(crew.address(screen))
      expect tab.is_visible("{words} on Mar 10, 2027, from km 400 to Beruri, with 3 spare days")
    }
  })
}

test "a supervisor sees the settlements with no report, passed ones first"
    with scenarios, test_tabs {
  play(() => {
    tab = set_up_two_rivers().admin.open_tab("/no-report")
    expect column(tab, 1) == ["Ariá", "Roque", "Dourado"]
    expect column(tab, 3) == ["Passed, no report", "No report yet", "No report yet"]
    expect column(tab, 5) == ["12", "98", "40"]
    expect tab.is_visible("3 in all. Boats have already gone past 1 of them.")
  })
}

test "a team member lands on their river's board, if they have one" with scenarios, test_tabs {
  play(() => {
    crew = set_up_two_rivers()
    expect crew.ana.open_tab("/").address() == crew.address("board")
    expect column(crew.ana.open_tab("/no-report"), 1) == ["Ariá", "Dourado"]
    expect invited("caio").0.open_tab("/").has_text(css("main"), "You aren't on a river yet.")
  })
}
