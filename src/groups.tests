// Scenes in which families come home on different days.
import calls { Seen }
import test_tabs { BrowserTab, css }
import time { Date }
import server/scenarios { wait }
import ../share/planner { Choice }
import ../share/trip { march, purus }
import ./crew { Crew, set_up_purus }
import ./main { play }
import ./return_trip
import ./screens { column, record_visit, type_groups }
import ./stages { in_groups, wait_until }

with scenarios

const all_four: [Str] = ["Dourado", "Cajual", "Bacuri", "Ariá"]

test "the suggestion waits for a later group only if that catches more" {
  play(() => {
    spare_days = each(4, 3)
    crew = in_groups(spare_days)
    expected: List<Text> = if spare_days == 4 {
      ["Dourado 10: 2", "Cajual 13: 10", "Bacuri 15: 7"]
    } else {
      ["Cajual 11: 4", "Bacuri 13: 7", "Ariá 15: 5"]
    }

    expect crew.suggested() == expected
    crew.approve_suggestion()
    expect crew.approved() == expected
  })
}

test "a supervisor chooses which group a stop waits for, among those that are home in time" {
  play(() => {
    crew = in_groups()
    earlier = crew.board()
    expect crew.admin.send(crew.approval(all_four, waits: [("Cajual", 13)])) fails e
      and e.message.contains("don't fit")
    for waits_for in [march(12), march(14), Date.of(2027, 4, 9) else never] {
      choice = Choice { id: crew.row("Bacuri").id, waits_for }
      expect crew.admin.send(
        Server.return_trip.approve(crew.river_id, Seen.of(earlier.plan.basis), [choice])
      ) fails e and e.message.contains("home in time")
    }

    both = [11, 13].map(day => Choice { id: crew.row("Cajual").id, waits_for: march(day) })
    expect crew.admin.send(
      Server.return_trip.approve(crew.river_id, Seen.of(earlier.plan.basis), both)
    ) fails e and e.kind is :invalid
    expect crew.board() == earlier

    crew.admin.send(crew.approval(all_four))
    expect crew.approved() == ["Dourado 10: 2", "Cajual 12: 4", "Bacuri 14: 7", "Ariá 16: 5"]
    expect not crew.board().plan.awaits_approval
  })
}

test "a stop catches every group that's home by its day, and not just the one that it waits for" {
  play(() => {
    crew = in_groups()
    crew.report("Dourado", 38, 2, march(11))
    crew.admin.send(crew.approval(["Dourado", "Cajual"], waits: [("Cajual", 11)]))
    expect crew.approved() == ["Dourado 11: 2", "Cajual 13: 10"]
  })
}

test "a corrected report leaves a stop on its day while it still catches someone" {
  play(() => {
    crew = in_groups()
    crew.approve_suggestion()
    crew.report_groups("Cajual", 20, 10, [(4, 11), (6, 20)])
    expect crew.approved() == ["Dourado 10: 2", "Cajual 13: 4", "Bacuri 15: 7"]
    expect crew.suggested() == ["Dourado 10: 2", "Cajual 12: 4", "Bacuri 14: 7", "Ariá 16: 5"]
    expect crew.board().plan.awaits_approval
  })
}

test "a report that leaves nobody to catch calls the stop off, or is refused from its day" {
  play(() => {
    crew = in_groups()
    crew.approve_suggestion()
    today = each(1, 12, 13)
    wait_until(march(today))
    earlier = crew.board()
    if today < 13 {
      crew.report_groups("Cajual", 20, 10, [(4, 14), (6, 20)])
      expect crew.row("Cajual").stop_day is none and crew.row("Bacuri").stop_day == march(15)
    } else {
      expect crew.report_groups("Cajual", 20, 10, [(4, 14), (6, 20)]) fails e
        and e.message.contains("too late")
      expect crew.board() == earlier
      crew.report_groups("Cajual", 20, 10, [(1, 13), (9, 0)])
      expect crew.row("Cajual").stop_day == march(13)
    }
  })
}

test "a stop that now waits for nobody keeps its day, and an earlier one awaits approval" {
  play(() => {
    crew = waiting_for_nobody()
    expect crew.approved() == ["Cajual 13: 10"] and crew.suggested() == ["Cajual 11: 10"]
    expect crew.board().plan.awaits_approval

    // By March 13 it's too late to gain anything.
    wait_until(march(12))
    expect crew.suggested() == ["Cajual 12: 10"] and crew.board().plan.awaits_approval
    wait_until(march(13))
    expect not crew.board().plan.awaits_approval
  })
}

// Cajual's stop was approved for March 13, and then all of its families turn out to be home sooner.
fn waiting_for_nobody() -> Crew {
  crew = set_up_purus()
  crew.set_trip(purus(spare_days: 4))
  crew.report_groups("Cajual", 20, 10, [(4, 11), (6, 13)])
  crew.approve_suggestion()
  expect crew.approved() == ["Cajual 13: 10"]
  crew.report("Cajual", 20, 10, march(11))
  crew
}

test "only a supervisor keeps the approved stops, and not from a screen that's out of date" {
  play(() => {
    crew = waiting_for_nobody()
    keeping = Server.return_trip.keep_stops(crew.river_id, Seen.of(crew.board().plan.basis))
    expect crew.ana.send(keeping) fails e and e.kind is :forbidden
    crew.report_groups("Cajual", 20, 10, [(9, 11), (1, 0)])
    expect crew.admin.send(keeping) fails e and e.code == "changed_elsewhere"
    expect crew.board().plan.awaits_approval
  })
}

test "nothing awaits approval if the suggestion catches as many in as many days" {
  play(() => {
    crew = set_up_purus()
    crew.report("Dourado", 38, 2, march(4))
    crew.report("Cajual", 26, 4, march(11))
    crew.report_groups("Bacuri", 14, 6, [(6, 14)])
    crew.admin.send(crew.approval(["Dourado", "Cajual", "Bacuri"]))
    crew.report_groups("Cajual", 26, 4, [(1, 11), (3, 12)])
    expect crew.approved() == ["Dourado 10: 2", "Cajual 12: 4", "Bacuri 14: 6"]
    expect not crew.board().plan.awaits_approval
  })
}

test "a late boat's suggestion goes by the new timetable" {
  play(() => {
    crew = in_groups(spare_days: 3)
    crew.approve_suggestion()
    wait_until(march(11))
    crew.admin.send(crew.positioning(300, march(13)))
    expect crew.approved() == ["Ariá 15: 5"] and crew.board().plan.awaits_approval
    expect crew.suggested() == ["Cajual 13: 10", "Bacuri 15: 7", "Ariá 17: 5"]
  })
}

test "a second visit can count families who came home early" {
  play(() => {
    crew = in_groups(spare_days: 3)
    crew.approve_suggestion()
    wait_until(march(11))
    expect crew.enter("Cajual", :second_visit(11)) fails e
      and e.message.contains("more than the 10")
    crew.enter("Cajual", :second_visit(6))
    expect crew.row("Cajual").progress.absent == 4
  })
}

test "an approval is refused if a group that could be caught has changed, or the number absent" {
  play(() => {
    crew = in_groups()
    approving = crew.approval(all_four)
    match each(0..4) {
      0 => crew.report_groups("Cajual", 20, 10, [(5, 11), (5, 13)])
      1 => crew.report_groups("Cajual", 20, 10, [(4, 11), (6, 14)])
      2 => crew.report("Dourado", 38, 2, march(5))
      else => crew.report_groups("Bacuri", 10, 10, [(7, 13), (1, 40), (2, 0)])
    }

    earlier = crew.board()
    expect crew.admin.send(approving) fails e and e.code == "changed_elsewhere"
    expect crew.board() == earlier
  })
}

test "a change among the groups that can't be caught stops no approval, and isn't news" {
  play(() => {
    crew = in_groups()
    approving = crew.approval(all_four)
    crew.report_groups("Bacuri", 11, 9, [(7, 13), (2, 0)])
    crew.admin.send(approving)
    crew.report_groups("Bacuri", 11, 9, [(7, 13), (2, 50)])
    expect not crew.board().plan.awaits_approval
  })
}

// ## Through the page

fn stop_dates(tab: BrowserTab) -> List<Text> { tab.texts(css(".stop .when span")) }

test "each stop shows what it catches, also in print, and the total counts only those"
    with test_tabs {
  play(() => {
    crew = in_groups()
    office = crew.admin.open_tab(crew.address("downriver"))
    catches: List<Text> = ["Catches 2 of 2", "Catches 10 of 10", "Catches 7 of 9"]
    expect office.texts(css(".catches")) == catches
    expect office.texts(css(".remark")) == ["Wait here 1 day first."]
    expect office.value("Cajual waits for") == "2027-03-13"
    office.click("Approve these stops")

    boat = crew.ana.open_tab(crew.address("downriver"))
    expect boat.count(css("select")) == 0
    for tab in [office, boat] {
      tab.set_printing(true)
      expect tab.texts(css(".catches")) == catches
        and stop_dates(tab) == ["Mar 10", "Mar 13", "Mar 15"]
      expect tab.texts(css(".catch")) == ["19 of the 26 still absent, in 3 stops"]
    }
  })
}

test "a supervisor ticks all four, and chooses which group Cajual waits for" with test_tabs {
  play(() => {
    crew = in_groups()
    tab = crew.admin.open_tab(crew.address("downriver"))
    expect tab.texts(css("[aria-label='Bacuri waits for'] option")) == ["the Mar 13 group"]
    tab.click("Stop at Ariá")
    expect tab.value("Cajual waits for") == "2027-03-13" and tab.is_disabled("Approve these stops")
    expect tab.is_visible("That's 1 day more than the boat can spare.")

    // A stop that's ticked anew starts with the earliest.
    if each(true, false) {
      tab.type("Cajual waits for", "the Mar 11 group")
    } else {
      for _ in 0..2 { tab.click("Stop at Cajual") }
    }

    expect stop_dates(tab) == ["Mar 10", "Mar 12", "Mar 14", "Mar 16"]
    expect tab.texts(css(".catch")) == ["18 of the 26 still absent, in 4 stops"]
    tab.click("Approve these stops")
    expect crew.approved() == ["Dourado 10: 2", "Cajual 12: 4", "Bacuri 14: 7", "Ariá 16: 5"]
    expect tab.is_visible("Approved stops") and not crew.board().plan.awaits_approval
  })
}

test "changing one stop keeps what the others wait for, whether they're suggested or approved"
    with test_tabs {
  play(() => {
    crew = in_groups()
    if each(true, false) { crew.approve_suggestion() }
    tab = crew.admin.open_tab(crew.address("downriver"))
    tab.click("Stop at Dourado")
    expect stop_dates(tab) == ["Mar 13", "Mar 15"] and tab.is_visible("Catches 10 of 10")
    tab.type("Cajual waits for", "the Mar 11 group")
    expect stop_dates(tab) == ["Mar 11", "Mar 13"] and tab.is_visible("Catches 4 of 10")
  })
}

test "a chosen group is kept while another stop holds the boat up past a later one" with test_tabs {
  play(() => {
    crew = in_groups()
    crew.report("Dourado", 38, 2, march(11))
    tab = crew.admin.open_tab(crew.address("downriver"))
    tab.type("Cajual waits for", "the Mar 11 group")
    expect stop_dates(tab) == ["Mar 11", "Mar 13", "Mar 15"] and tab.is_visible("Catches 10 of 10")
    tab.click("Stop at Dourado")
    expect stop_dates(tab) == ["Mar 11", "Mar 13"]
  })
}

test "if a report takes a chosen group away, the stop stays ticked and the supervisor is told"
    with test_tabs {
  play(() => {
    crew = in_groups()
    tab = crew.admin.open_tab(crew.address("downriver"))
    tab.click("Stop at Dourado")
    crew.report_groups("Cajual", 20, 10, [(4, 11), (6, 20)])
    wait(15s)
    expect tab.value("Cajual waits for") == "2027-03-11" and tab.is_visible("Catches 4 of 10")
    tab.click("Approve these stops")
    expect tab.has_text(css("body"), "changed since") and crew.approved().is_empty()
    tab.click("Approve these stops")
    expect crew.approved() == ["Cajual 11: 4", "Bacuri 13: 7"]
  })
}

test "a supervisor sees the approved stops on their days, and can keep them there" with test_tabs {
  play(() => {
    crew = in_groups()
    crew.approve_suggestion()
    crew.report_groups("Cajual", 20, 10, [(4, 11), (6, 20)])
    tab = crew.admin.open_tab(crew.address("downriver"))
    expect tab.texts(css(".catch")) == ["18 of the 26 still absent, in 4 stops"]
    tab.click("Keep the approved stops")
    expect tab.texts(css(".catch")) == ["13 of the 26 still absent, in 3 stops"]
    expect stop_dates(tab) == ["Mar 10", "Mar 13", "Mar 15"] and tab.is_visible("Catches 4 of 10")
    tab.click("Approve these stops")
    expect crew.approved() == ["Dourado 10: 2", "Cajual 13: 4", "Bacuri 15: 7"]
    expect not crew.board().plan.awaits_approval and not tab.is_visible("Approve these stops")
    tab.click("Logbook")
    expect tab.texts(css(".logbook span"))[0]
      == "Approved stops: Dourado on Mar 10, Cajual on Mar 13, Bacuri on Mar 15"
  })
}

test "a suggestion that only moves a stop can be taken or turned down" with test_tabs {
  play(() => {
    crew = waiting_for_nobody()
    tab = crew.admin.open_tab(crew.address("downriver"))
    expect tab.is_visible("Suggested stops") and stop_dates(tab) == ["Mar 11"]
    expect tab.texts(css(".remark")) == ["This would move the stop approved for Mar 13."]
    expect tab.texts(css(".facts dd"))[..3] == ["1 day", "0 days", "3 days"]
    tab.click("Keep the approved stops")
    expect tab.texts(css(".facts dd"))[..3] == ["1 day", "2 days", "1 day"]
    is_taken = each(true, false)
    if is_taken { tab.click("Use the suggestion") }
    tab.click("Approve these stops")
    expect crew.row("Cajual").stop_day == march(if is_taken { 11 } else { 13 })
    expect not crew.board().plan.awaits_approval
  })
}

test "the form warns if fewer would be home by an approved stop, or nobody" with test_tabs {
  play(() => {
    crew = in_groups()
    crew.approve_suggestion()
    is_its_day = each(false, true)
    if is_its_day { wait_until(march(13)) }
    tab = crew.ana.open_tab(crew.address("board"))
    tab.click("Open Cajual")
    if is_its_day { tab.click("Correct the report") }
    warning = css("dialog .alert")
    expect tab.count(warning) == 0
    type_groups(tab, [(5, "2027-03-13"), (5, "2027-03-12")])
    expect tab.count(warning) == 0

    type_groups(tab, [(4, "2027-03-14"), (6, "2027-03-20")])
    expect tab.has_text(warning, if is_its_day { "too late to call" } else { "can't go ahead" })
    type_groups(tab, [(4, "2027-03-11"), (6, "2027-03-20")])
    expect tab.texts(warning) == [
      "Only 4 households would be home for the stop that's approved here for Mar 13, down from 10. The stop keeps its day.",
    ]

    tab.click("Send report")
    tab.click("Return trip")
    expect stop_dates(tab) == ["Mar 10", "Mar 13", "Mar 15"] and tab.is_visible("Catches 4 of 10")
  })
}

test "after a visit, the screens say what was found beside what was expected" with test_tabs {
  play(() => {
    crew = in_groups(spare_days: 3)
    crew.approve_suggestion()
    wait_until(march(11))
    tab = crew.ana.open_tab(crew.address("downriver"))
    expect tab.texts(css(".catch")) == ["16 of the 26 still absent, in 3 stops"]
    record_visit(tab, "Cajual", 6)
    expect tab.is_visible("Counted 6 of the 10 absent") and tab.is_visible("Expected 4 of 10")
    expect tab.texts(css(".catch")) == ["12 of the 20 still absent, in 2 stops"]
    tab.click("Board")
    expect column(tab, 6)[2] == "4" and column(tab, 7)[2].ends_with("before the second visit")
  })
}
