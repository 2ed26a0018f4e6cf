import calls { Edit }
import tasks
import test_tabs { BrowserTab, css }
import server/scenarios { wait }
import ../share/census { Place, tally_of }
import ../share/trip { Position, Trip, march, purus }
import ./crew { Crew, set_up_purus }
import ./main { play }
import ./screens { column, found_field, give_position, record_visit }
import ./setup
import ./reports
import ./stages { planned, report_all, under_way, wait_until }

with scenarios

test "only a supervisor approves stops" {
  play(() => {
    crew = report_all(set_up_purus())
    approving = crew.approval(["Cajual"])
    expect crew.ana.send(approving) fails e and e.kind is :forbidden
    expect crew.board().plan.awaits_approval
    crew.admin.send(approving)
    expect crew.stop_days() == [0, 12, 0, 0] and not crew.board().plan.awaits_approval
  })
}

test "stops aren't approved on a report that has changed, or after the boat has gone by" {
  play(() => {
    crew = report_all(set_up_purus())
    approving = crew.approval(["Dourado"])
    if each(true, false) { crew.report("Dourado", 38, 2, march(12)) } else { wait_until(march(11)) }
    expect crew.admin.send(approving) fails e and e.code == "changed_elsewhere"
    expect crew.stop_days() == [0, 0, 0, 0]
  })
}

test "a stop isn't approved for another day than was shown, if its settlement has moved" {
  play(() => {
    crew = report_all(set_up_purus())
    approving = crew.approval(["Dourado"])  // for March 10
    crew.set_place("Dourado", Place { name: "Dourado", km: 290, households: 40 })
    expect crew.admin.send(approving) fails e and e.code == "changed_elsewhere"
    crew.admin.send(crew.approval(["Dourado"]))
    expect crew.stop_days() == [11, 0, 0, 0]
  })
}

test "the spare day of a stop that's being made isn't given to another" {
  play(() => {
    crew = set_up_purus()
    crew.set_trip(purus(spare_days: 1))
    crew.report("Dourado", 38, 2, march(4))
    crew.admin.send(crew.approval(["Dourado"]))

    // It's then five in the afternoon at Dourado, on the day of its stop.
    wait_until(march(10), at: 17h)
    crew.report("Bacuri", 12, 8, march(4))
    expect crew.board().plan.suggested.is_empty() and not crew.board().plan.awaits_approval
    expect crew.admin.send(crew.approval(["Bacuri"])) fails e and e.message.contains("don't fit")
    crew.admin.send(crew.approval([]))
    crew.enter("Dourado", :second_visit(2))
    expect crew.stop_days() == [10, 0, 0, 0]
  })
}

test "a change of speed doesn't undo a stop that the boat has made" {
  play(() => {
    crew = under_way(13)
    slowing =
      Server.setup.set_trip(crew.river_id, Edit.of(purus(), Trip { ..purus(), km_per_day: 50 }))
    expect crew.admin.send(slowing) fails e and e.kind is :invalid
    expect crew.row("Cajual").stop_day == march(12)
    expect not crew.board().plan.suggested.any(it => it.id == crew.row("Cajual").id)
  })
}

test "an approval that races a report never leaves a stop before the families are home" {
  play(() => {
    crew = report_all(set_up_purus())
    approving = crew.approval(["Cajual"])
    simulate(only: [], () => {
      _ = tasks.map_index(2, i => {
        if i == 0 {
          _ = crew.admin.post_call(approving)
        } else {
          crew.report("Cajual", 23, 7, march(13))
        }
      })

      expect crew.row("Cajual").tally == tally_of(23, 7, march(13))
        and crew.stop_days() == [0, 0, 0, 0]
    })
  })
}

test "of two approvals at once, one is told of the other" {
  play(() => {
    crew = report_all(set_up_purus())
    choices = [crew.approval(["Cajual"]), crew.approval(["Dourado"])]
    simulate(only: [], () => {
      replies = tasks.map_index(2, i => crew.admin.post_call(choices[i]).status())
      expect replies.count(status => status == 200) == 1
      expect crew.stop_days() == if replies[0] == 200 { [0, 12, 0, 0] } else { [10, 0, 0, 0] }
    })
  })
}

// ## The boat's position

test "only a supervisor gives a position, or tries one" {
  play(() => {
    crew = under_way(13)
    (earlier, slowing) = (crew.board(), crew.positioning(200, march(14), km_per_day: 50))
    position = Position { km: 200, sails_on: march(14), km_per_day: 50 }
    expect crew.ana.send(slowing) fails e and e.kind is :forbidden
    expect crew.ana.send(Server.return_trip.try_position(crew.river_id, position)) fails e
      and e.kind is :forbidden
    expect crew.board() == earlier

    crew.admin.send(slowing)
    expect crew.stop_days() == [10, 12, 0, 0]
    crew.enter("Cajual", :second_visit(6))
  })
}

test "an approval from before a position is refused, even if the boat is on time" {
  play(() => {
    (today, km, km_per_day) = each((13, 200, 50), (13, 200, 100), (12, 250, 100))
    crew = under_way(today)
    approving = crew.approval(["Bacuri"])
    crew.admin.send(crew.positioning(km, march(today + 1), km_per_day: km_per_day))
    earlier = crew.board()
    expect crew.admin.send(approving) fails e and e.code == "changed_elsewhere"
    expect crew.board() == earlier
  })
}

test "after a position, a plan awaits approval if the suggestion would catch more" {
  play(() => {
    crew = under_way(12)
    crew.admin.send(crew.positioning(250, march(13)))
    expect crew.stop_days() == [10, 12, 14, 0] and not crew.board().plan.awaits_approval
    crew.admin.send(crew.positioning(300, march(13)))
    expect crew.stop_days() == [10, 0, 14, 0] and crew.board().plan.awaits_approval
    crew.admin.send(crew.approval(["Cajual", "Bacuri"]))
    expect crew.stop_days() == [10, 13, 15, 0]
  })
}

test "a position calls off no stop that the supervisor wasn't warned of" {
  play(() => {
    crew = under_way(13)
    passing = crew.positioning(40, march(14))
    crew.admin.send(crew.approval(["Ariá"]))
    expect crew.admin.send(passing) fails e and e.message.contains("changed meanwhile")
    expect crew.stop_days() == [10, 12, 0, 15] and crew.board().plan.basis.mooring is none
  })
}

test "of a visit and a position upriver of it at once, just one is taken" {
  play(() => {
    crew = under_way(12)
    racing = [
      crew.positioning(300, march(13)),
      Server.reports.submit(crew.dispatch("Cajual", :second_visit(6))),
    ]
    simulate(only: [], () => {
      replies = tasks.map_index(2, i => crew.admin.post_call(racing[i]).status())
      expect replies.count(status => status == 200) == 1
      expect crew.stop_days() == [10, if replies[0] == 200 { 0 } else { 12 }, 14, 0]
      expect (crew.row("Cajual").found == 6) == (replies[1] == 200)
    })
  })
}

// ## Through the page

test "a supervisor reads the suggestion and approves it, and the team sees it" with test_tabs {
  play(() => {
    crew = report_all(set_up_purus())
    (office, boat) =
      (crew.admin.open_tab(crew.address("downriver")), crew.ana.open_tab(crew.address("downriver")))
    expect boat.is_visible("No stops ahead") and boat.count(css("input")) == 0
    expect not boat.is_visible("Approve these stops")
    expect office.is_visible("Suggested stops")
    expect office.texts(css(".catch")) == ["17 of the 22 still absent, in 3 stops"]
    expect office.texts(css(".when span"))
      == ["Mar 10", "Mar 10", "Mar 12", "Mar 14", "Mar 16", "Mar 17"]
    expect office.texts(css(".facts dd")) == ["3 days", "0 days", "0 days", "Mar 17"]

    office.click("Approve these stops")
    expect office.is_visible("Approved stops") and crew.stop_days() == [10, 12, 14, 0]
    wait(15s)
    expect boat.texts(css(".stop h3")) == ["Dourado km 380", "Cajual km 250", "Bacuri km 150"]
    expect boat.texts(css(".stop .when span")) == ["Mar 10", "Mar 12", "Mar 14"]
  })
}

test "a supervisor tries other stops, and can't approve too many" with test_tabs {
  play(() => {
    crew = report_all(set_up_purus())
    tab = crew.admin.open_tab(crew.address("downriver"))
    tab.click("Stop at Ariá")
    expect tab.is_visible("That's 1 day more than the boat can spare.")
    expect tab.is_disabled("Approve these stops") and tab.count(css(".over")) == 1
    expect crew.admin.send(crew.approval(["Ariá", "Bacuri", "Cajual", "Dourado"])) fails e
      and e.kind is :invalid

    for name in ["Dourado", "Bacuri"] { tab.click("Stop at {name}") }
    expect tab.texts(css(".catch")) == ["12 of the 22 still absent, in 2 stops"]
    expect tab.texts(css(".facts dd")) == ["2 days", "1 day", "0 days", "Mar 17"]
    expect tab.texts(css(".remark")) == ["Wait here 1 day first."]
    expect tab.texts(css(".stop .when span")) == ["Mar 12", "Mar 15"]
    tab.click("Approve these stops")
    expect crew.stop_days() == [0, 12, 0, 15] and tab.is_visible("Approved stops")
  })
}

test "a supervisor approves the trip with no stops, which calls each of them off" with test_tabs {
  play(() => {
    crew = planned()
    tab = crew.admin.open_tab(crew.address("downriver"))
    for name in ["Dourado", "Cajual", "Bacuri"] { tab.click("Stop at {name}") }
    tab.click("Approve with no stops")
    expect tab.is_visible("No stops ahead") and not crew.board().plan.awaits_approval
    expect tab.texts(css(".facts dd")) == ["0 days", "0 days", "4 days", "Mar 14"]

    tab.click("Logbook")
    expect tab.texts(css(".logbook span"))[..4] == [
      "The stop at Bacuri on Mar 15 was called off",
      "The stop at Cajual on Mar 13 was called off",
      "The stop at Dourado on Mar 10 was called off",
      "Approved the trip with no stops",
    ]
  })
}

type Few = Int where 0 <= it <= 5

// What's reported at a settlement, and whether the supervisor presses its box or picks its last
// group. `later` is a second group, which is home that many days after the first.
data Finding { absent: Few, home_in: Few, later: Few?, is_pressed: Bool, waits_for_last: Bool }

// The proofs cover the dates that the page works out, but not what it draws or what it sends.
test "the dates and numbers on a supervisor's screen are those that get approved" (
  findings: (Finding, Finding, Finding, Finding),
  speed: Few,
  spare_days: Few,
  days_out: Few,
  was_approved: Bool,
  moored_at: Few?,
) with test_tabs {
  play(() => {
    crew = set_up_purus()
    crew.set_trip(Trip { ..purus(spare_days + 1), km_per_day: 50 + 30 * speed })
    drawn = [findings.0, findings.1, findings.2, findings.3]
    places = crew.board().rows.reversed().map(row => row.place)
    for i, place in places {
      var groups: List<(Int, Int)> = [(drawn[i].absent + 1, 9 + i + drawn[i].home_in)]
      if drawn[i].later is some(days) { groups.push((2, groups[0].1 + days)) }
      absent = groups.sum(it => it.0)
      crew.report_groups(place.name, place.households - absent, absent, groups)
    }

    if was_approved { crew.approve_suggestion() }
    wait_until(march(9 + days_out))
    if moored_at is some(mark) and days_out > 0 {
      crew.admin.send(crew.positioning(150 + 50 * mark, march(10 + days_out)))
    }

    tab = crew.admin.open_tab(crew.address("downriver"))
    for i, place in places {
      box = "Stop at {place.name}"
      if drawn[i].is_pressed and tab.is_visible(box) { tab.click(box) }
      offered = tab.texts(css("[aria-label='{place.name} waits for'] option"))
      if drawn[i].waits_for_last and offered.last() is some(last) {
        tab.type("{place.name} waits for", last)
      }
    }

    (names, dates) = (tab.texts(css(".stop h3")), tab.texts(css(".stop .when span")))
    catches = tab.texts(css(".catches"))
    if tab.count(css(".alert.danger")) > 0 {
      // The server agrees that they run over.
      ticked = places
        .map(it => it.name[..])
        .filter(name => tab.is_visible("Stop at {name}") and tab.is_checked("Stop at {name}"))
      waits = ticked.filter(name => tab.is_visible("{name} waits for")).map(name => {
        (name, Int(Date.parse(tab.value("{name} waits for"))?.day else 0))
      })

      expect crew.admin.send(crew.approval(ticked, waits: waits)) fails e
        and e.message.contains("don't fit")
    } else {
      if tab.count(css(".plan button.primary")) > 0 { tab.click(css(".plan button.primary")) }
      stops = crew.board().rows.reversed().filter(row => row.stop_day is not none)
      expect names == stops.map(row => "{row.place.name} km {row.place.km}")
      expect dates == stops.map(row => "Mar {row.stop_day?.day else 0}")
      expect catches == stops.map(row => {
        tally = row.tally else never
        home = tally.groups.filter(it => (it.home_on?.day else 99) <= (row.stop_day?.day else 0))
        "Catches {census.households_in(home)} of {tally.absent}"
      })
    }
  })
}

test "a supervisor is stopped once if a report changes the suggestion under them" with test_tabs {
  play(() => {
    crew = report_all(set_up_purus())
    crew.admin.send(crew.approval(["Dourado", "Cajual", "Bacuri"]))
    crew.report("Bacuri", 12, 8, march(25))
    tab = crew.admin.open_tab(crew.address("downriver"))
    expect tab.is_visible("8 absent, home by Mar 25. A stop here would have to be by Mar 14.")
    expect tab.is_visible("A stop here was called off.")
    expect tab.texts(css(".catch")) == ["14 of the 22 still absent, in 3 stops"]

    crew.report("Ariá", 8, 4, march(15))
    wait(15s)
    tab.click("Approve these stops")
    expect tab.has_text(css("body"), "changed since") and crew.stop_days() == [10, 12, 0, 0]
    tab.click("Approve these stops")
    expect crew.stop_days() == [10, 12, 0, 15]
  })
}

test "a team records its second visit on the day, and the totals follow" with test_tabs {
  play(() => {
    crew = report_all(set_up_purus())
    crew.admin.send(crew.approval(["Dourado", "Cajual"]))
    wait_until(march(12))
    tab = crew.ana.open_tab(crew.address("downriver"))
    record_visit(tab, "Cajual", 8)
    expect tab.is_visible("That's more than the 7 that were missed here.")
    tab.type(found_field, "6")
    tab.click("Send")
    expect tab.is_visible("Counted 6 of the 7 absent")

    tab.click("Board")
    expect column(tab, 3) == ["Some absent", "Some absent", "Visited again", "Stop approved"]
    expect column(tab, 5) == ["7", "12", "29", "38"] and column(tab, 6) == ["5", "8", "1", "2"]
    expect tab.texts(css(".stats dd"))[..6]
      == ["86", "84% of 102 households", "16", "in 4 settlements", "6", "at 1 of 2 approved stops"]
  })
}

test "a team is warned before its report calls a stop off" with test_tabs {
  play(() => {
    crew = report_all(set_up_purus())
    crew.admin.send(crew.approval(["Cajual"]))
    tab = crew.ana.open_tab(crew.address("board"))
    tab.click("Edit Cajual")
    expect tab.count(css("dialog .alert")) == 0
    tab.type("All expected home by", "2027-03-13")
    expect tab.has_text(css("dialog .alert"), "approved here for Mar 12")
    tab.click("Send report")
    expect crew.stop_days() == [0, 0, 0, 0]
  })
}

test "part way down, a supervisor replans only what's ahead of the boat" with test_tabs {
  play(() => {
    crew = report_all(set_up_purus())
    crew.admin.send(crew.approval(["Dourado", "Cajual", "Bacuri"]))
    wait_until(march(11))
    tab = crew.admin.open_tab(crew.address("downriver"))
    expect tab.texts(css(".behind h3")) == ["Dourado km 380"] and tab.count(css(".tick")) == 3
    expect tab.texts(css(".catch")) == ["15 of the 22 still absent, in 2 stops"]

    tab.click("Stop at Cajual")
    expect tab.texts(css(".remark"))
      == ["This would call off the stop approved for Mar 12.", "Wait here 1 day first."]
    tab.click("Keep the approved stops")
    expect tab.is_checked("Stop at Cajual") and tab.count(css(".remark")) == 0

    tab.click("Stop at Cajual")
    tab.click("Approve these stops")
    expect crew.stop_days() == [10, 0, 14, 0]
  })
}

test "a stop for today is shown as today's, and can't be unticked once it's approved"
    with test_tabs {
  play(() => {
    crew = report_all(set_up_purus())
    wait_until(march(10))
    tab = crew.admin.open_tab(crew.address("downriver"))
    expect tab.texts(css(".remark"))
      == ["That's today, so once it's approved it can't be called off."]
    tab.click("Approve these stops")
    expect tab.texts(css(".remark")) == ["This is today's stop."] and tab.count(css(".behind")) == 0
    expect tab.texts(css(".catch")) == ["17 of the 22 still absent, in 3 stops"]
    expect not tab.is_visible("Stop at Dourado") and crew.stop_days() == [10, 12, 14, 0]
  })
}

test "a supervisor is warned of what a position calls off, gives it, and approves anew"
    with test_tabs {
  play(() => {
    crew = under_way(13)
    tab = crew.admin.open_tab(crew.address("downriver"))
    tab.click("Give the boat's position")
    expect tab.value("Sails on") == "2027-03-14" and tab.value("Km a day from there") == "100"
    tab.type("Moored tonight at km", "200")
    tab.type("Km a day from there", "50")
    tab.click("Save the position")
    expect tab.is_visible("This position calls off Bacuri on Mar 14.")
    tab.click("Go back")
    expect crew.stop_days() == [10, 12, 14, 0] and tab.value("Moored tonight at km") == "200"

    tab.click("Save the position")
    tab.click("Save and call off")
    expect crew.stop_days() == [10, 12, 0, 0] and tab.is_visible("Suggested stops")
    expect tab.texts(css(".stop .when span")) == ["Mar 10", "Mar 12", "Mar 15"]
    tab.click("Approve these stops")
    expect crew.stop_days() == [10, 12, 15, 0]

    // The next one starts from the new speed, and needs no warning.
    tab.click("Give the boat's position")
    expect tab.value("Km a day from there") == "50" and tab.value("Moored tonight at km") == ""
    tab.type("Moored tonight at km", "210")
    tab.click("Save the position")
    expect tab.is_visible("Moored km 210") and crew.stop_days() == [10, 12, 15, 0]
  })
}

test "saying that the boat is on time at its stop calls off nothing" with test_tabs {
  play(() => {
    crew = set_up_purus()
    crew.set_trip(purus(spare_days: 2))
    crew.set_place("Cajual", Place { name: "Cajual", km: 290, households: 30 })
    crew.report("Dourado", 38, 2, march(4))
    crew.report("Cajual", 20, 10, march(12))
    crew.approve_suggestion()
    wait_until(march(10))
    tab = crew.admin.open_tab(crew.address("downriver"))
    give_position(tab, 380, sails_on: 11)
    expect tab.count(css("dialog")) == 0 and crew.stop_days() == [10, 12, 0, 0]
    expect tab.is_visible("Approved stops") and not crew.board().plan.awaits_approval
    expect tab.texts(css(".facts dd")) == ["2 days", "0 days", "0 days", "Mar 16"]
    expect tab.texts(css(".timeline h3"))[1..4]
      == ["Dourado km 380", "Moored km 380", "Cajual km 290"]
    expect tab.texts(css(".moored p"))
      == ["Sails on Mar 11 at 100 km a day, with 1 of 2 spare days used."]
    tab.click("Logbook")
    expect tab.texts(css(".logbook span"))[0]
      == "The boat is moored at km 380, and sails on Mar 11 at 100 km a day"
  })
}

test "nor does saying that it's moored where it waits for a stop" with test_tabs {
  play(() => {
    crew = planned()
    wait_until(march(12))
    tab = crew.admin.open_tab(crew.address("downriver"))
    sails_on = each(14, 13)
    give_position(tab, 250, sails_on)
    expect tab.count(css("dialog")) == 0 and crew.stop_days() == [10, 13, 15, 0]
    expect tab.texts(css(".facts dd")) == ["3 days", "1 day", "0 days", "Mar 18"]
    expect tab.texts(css(".moored p"))
      == ["Sails on Mar {sails_on} at 100 km a day, with 2 of 4 spare days used."]

    tab.close()
    wait_until(march(13))
    crew.enter("Cajual", :second_visit(10))
    expect crew.row("Cajual").found == 10
  })
}

test "a boat that sails later than the day after its stop is late" with test_tabs {
  play(() => {
    crew = planned()
    wait_until(march(12))
    tab = crew.admin.open_tab(crew.address("downriver"))
    give_position(tab, 250, sails_on: 15)
    expect tab.is_visible("This position calls off Cajual on Mar 13 and Bacuri on Mar 15.")
    tab.click("Save and call off")
    expect crew.suggested() == ["Cajual 15: 10", "Bacuri 17: 7"]
  })
}

test "a boat that's on time all the way changes no stop, and uses just the days that were planned"
    with test_tabs {
  play(() => {
    crew = planned()
    for (today, km) in [(10, 380), (12, 250), (13, 250), (15, 150)] {
      wait_until(march(today))
      crew.admin.send(crew.positioning(km, march(today + 1)))
      expect crew.stop_days() == [10, 13, 15, 0]
    }

    tab = crew.admin.open_tab(crew.address("downriver"))
    expect tab.is_visible("Approved stops") and not crew.board().plan.awaits_approval
    expect tab.texts(css(".facts dd")) == ["3 days", "1 day", "0 days", "Mar 18"]
    expect tab.texts(css(".moored p"))
      == ["Sails on Mar 16 at 100 km a day, with 4 of 4 spare days used."]
  })
}

test "a boat that's on time and then late keeps the stop that it made, and the days that it used"
    with test_tabs {
  play(() => {
    crew = planned()
    for (today, sails_on) in [(12, 14), (14, 15)] {
      wait_until(march(today))
      crew.admin.send(crew.positioning(250, march(sails_on)))
    }

    expect crew.stop_days() == [10, 13, 0, 0] and crew.row("Bacuri").was_called_off
    expect crew.suggested() == ["Bacuri 16: 7"]
    expect crew.ana.open_tab(crew.address("downriver")).texts(css(".moored p"))
      == ["Sails on Mar 15 at 100 km a day, with 3 of 4 spare days used."]
  })
}

test "if the stop that the boat is waiting for is called off, its position can be given again" {
  play(() => {
    crew = planned()
    wait_until(march(12))
    crew.admin.send(crew.positioning(250, march(14)))
    wait_until(march(12), at: 20h)
    crew.report("Cajual", 30, 0)
    expect crew.stop_days() == [10, 0, 15, 0]

    crew.admin.send(crew.positioning(250, march(13)))
    expect crew.approved() == ["Bacuri 15: 7"]
    expect crew.suggested() == ["Bacuri 14: 7", "Ariá 16: 5"]
  })
}

test "a supervisor is told why a position is refused" with test_tabs {
  play(() => {
    crew = under_way(13)
    crew.enter("Cajual", :second_visit(6))
    (earlier, tab) = (crew.board(), crew.admin.open_tab(crew.address("downriver")))
    (km, sails_on, reason) = each(
      ("401", "2027-03-14", "That's beyond km 400, where the boat turns back."),
      ("200", "2027-03-13", "Enter tomorrow's date, or a later one."),
      (
        "300",
        "2027-03-14",
        "The boat has already been to Cajual, at km 250, where a second visit is recorded.",
      ),
    )
    tab.click("Give the boat's position")
    tab.type("Moored tonight at km", km)
    tab.type("Sails on", sails_on)
    tab.click("Save the position")
    expect tab.has_text(css("dialog"), reason) and crew.board() == earlier
  })
}

test "only a supervisor is offered a position, from the day that the boat starts back"
    with test_tabs {
  play(() => {
    today = each(9, 10)
    crew = under_way(today)
    offer = "Give the boat's position"
    expect crew.admin.open_tab(crew.address("downriver")).is_visible(offer) == (today == 10)
    expect not crew.ana.open_tab(crew.address("downriver")).is_visible(offer)
  })
}

test "a team sees the position on its return trip, and the timetable runs on from it"
    with test_tabs {
  play(() => {
    crew = under_way(13)
    crew.admin.send(crew.positioning(200, march(14), km_per_day: 50))
    crew.admin.send(crew.approval(["Bacuri"]))
    tab = crew.ana.open_tab(crew.address("downriver"))
    expect tab.texts(css(".timeline h3")) == [
      "Turn back km 400", "Dourado km 380", "Cajual km 250", "Moored km 200", "Bacuri km 150",
      "Ariá km 50", "Beruri km 0",
    ]
    expect tab.texts(css(".when span"))
      == ["Mar 10", "Mar 10", "Mar 12", "Mar 13", "Mar 15", "Mar 18", "Mar 19"]
    expect tab.texts(css(".moored p"))
      == ["Sails on Mar 14 at 50 km a day, with 2 of 3 spare days used."]
    expect tab.texts(css(".facts dd")) == ["3 days", "0 days", "0 days", "Mar 19"]
    expect tab.is_visible("Record visit Cajual")
  })
}

test "a team is told that a plan awaits approval, and of no reports if only the position is new"
    with test_tabs {
  play(() => {
    crew = under_way(13)
    crew.admin.send(crew.positioning(200, march(14), km_per_day: 50))
    tab = crew.ana.open_tab(crew.address("downriver"))
    expect tab.texts(css(".plan .alert"))
      == ["A new plan awaits a supervisor's approval, so these stops may change."]
    crew.approve_suggestion()
    tab.reload()
    expect tab.count(css(".plan .alert")) == 0
  })
}

test "the return trip counts the days waited before a position, wherever that is" with test_tabs {
  play(() => {
    crew = report_all(set_up_purus())
    crew.admin.send(crew.approval(["Bacuri"]))
    wait_until(march(14))
    (km, place) = each((150, 4), (0, 5))
    crew.admin.send(crew.positioning(km, march(16)))
    tab = crew.ana.open_tab(crew.address("downriver"))
    expect tab.texts(css(".timeline h3"))[place] == "Moored km {km}"
    expect tab.texts(css(".facts dd")) == ["1 day", "2 days", "0 days", "Mar {16 + km / 100}"]
    expect tab.count(css(".spare-days .day-stop:last-child")) == 1
  })
}

test "a return date in another year says so" with test_tabs {
  play(() => {
    crew = set_up_purus()
    crew.report("Cajual", 23, 7, Date.of(2026, 3, 25))
    crew.report("Bacuri", 12, 8, Date.of(2028, 3, 12))
    tab = crew.admin.open_tab(crew.address("downriver"))
    expect tab.texts(css(".finding"))[1..3] == [
      "7 absent, home by Mar 25, 2026",
      "8 absent, home by Mar 12, 2028. A stop here would have to be by Mar 14.",
    ]

    tab.click("Board")
    expect column(tab, 7) == ["", "Mar 12, 2028", "Mar 25, 2026", ""]
  })
}

test "a plan awaits approval until it has it, whatever else is reported" {
  play(() => {
    crew = set_up_purus()
    crew.report("Cajual", 23, 7, march(12))
    crew.report("Dourado", 40, 0)
    expect crew.board().plan.awaits_approval
  })
}

test "a supervisor can turn a new suggestion down" with test_tabs {
  play(() => {
    crew = report_all(set_up_purus())
    crew.admin.send(crew.approval(["Cajual"]))
    crew.report("Dourado", 37, 3, march(4))
    tab = crew.admin.open_tab(crew.address("downriver"))
    tab.click("Keep the approved stops")
    tab.click("Approve these stops")
    expect crew.stop_days() == [0, 12, 0, 0] and not crew.board().plan.awaits_approval
  })
}
