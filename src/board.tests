import test_tabs { BrowserTab, css }
import server/scenarios
import ../share/census { groups_of, tally_of }
import ../share/trip { march }
import ./crew { set_up_purus }
import ./main { play }
import ./screens { column, type_groups, type_report }
import ./stages { under_way, wait_until }

with scenarios, test_tabs

test "the board shows each settlement's figures, and their totals" {
  play(() => {
    crew = set_up_purus()
    crew.report("Bacuri", 20, 0)
    crew.report("Cajual", 23, 7, march(12))
    tab = crew.ana.open_tab(crew.address("board"))
    expect column(tab, 1) == ["Ariá", "Bacuri", "Cajual", "Dourado"]
    expect column(tab, 3) == ["Passed, no report", "All counted", "Some absent", "No report yet"]
    expect column(tab, 4) == ["12", "20", "30", "40"]
    expect column(tab, 5) == ["", "20", "23", ""]
    expect column(tab, 6) == ["", "0", "7", ""]
    expect column(tab, 7) == ["", "", "Mar 12", ""]
    expect tab.texts(css(".stats dd")) == [
      "43",
      "42% of 102 households",
      "7",
      "in 1 settlement",
      "0",
      "No stops approved yet",
      "2 of 4",
      "settlements, with 52 households",
    ]
    expect not tab.is_visible("Setup")
  })
}

test "a report's groups are joined, and shown by date on each screen" {
  play(() => {
    crew = set_up_purus()
    crew.report_groups("Bacuri", 11, 9, [(1, 0), (4, 13), (1, 40), (3, 13)])
    crew.report_groups("Cajual", 20, 10, [(4, 12), (6, 12)])
    tab = crew.ana.open_tab(crew.address("board"))
    expect tab.texts(css(".groups li")) == ["7 home by Mar 13", "1 home by Apr 9", "1 not known"]
    expect column(tab, 7)[2] == "Mar 12"

    groups = "9 absent: 7 home by Mar 13, 1 home by Apr 9, 1 not known"
    tab.click("Return trip")
    expect tab.texts(css(".finding"))[2] == groups
    tab.click("Logbook")
    expect tab.texts(css(".logbook span"))
      == ["Cajual: 20 counted, 10 absent, home by Mar 12", "Bacuri: 11 counted, {groups}"]
  })
}

test "a team reports after a slip, and the supervisor's board follows" {
  play(() => {
    crew = set_up_purus()
    (tab, office) =
      (crew.ana.open_tab(crew.address("board")), crew.admin.open_tab(crew.address("board")))
    tab.click("Report Ariá")
    type_report(tab, 7, 4)
    expect tab.is_visible("1 household still to account for.")
    tab.click("Send report")
    expect tab.has_text(
      css("dialog"),
      "7 counted and 4 absent make 11, but Ariá has 12 households.",
    )

    type_report(tab, 7, 5)
    tab.type("All expected home by", "2207-03-12")
    tab.click("Send report")
    expect tab.is_visible("Enter a date from 2000 to 2099.") and crew.row("Ariá").tally is none

    tab.type("All expected home by", "2027-03-12")
    tab.click("Send report")
    expect test_tabs.becomes_true(15s, () => column(office, 7)[0] == "Mar 12")
    expect column(office, 6)[0] == "5" and not tab.is_visible("Send report")
  })
}

test "with no signal, the form says whether the groups add up, and sends none that don't" {
  play(() => {
    crew = set_up_purus()
    tab = crew.ana.open_tab(crew.address("board"))
    tab.set_network(:offline)
    tab.click("Report Cajual")
    (absent, groups, as_typed, refusal): (Int, List<(Int, Str)>, Str, Str) = each(
      (
        10,
        [(4, "2027-03-11"), (5, "2027-03-13")],
        "1 of the 10 absent still to put in a group.",
        "The groups add up to 9, and not to the 10 absent.",
      ),
      (
        10,
        [(6, "2027-03-11"), (6, "")],
        "The groups have 2 more than the 10 absent.",
        "The groups add up to 12, and not to the 10 absent.",
      ),
      (
        10,
        [(10, "2027-03-11"), (0, "2027-03-13")],
        "The groups add up to the 10 absent.",
        "Enter a number from 1 to 9,999.",
      ),
    )
    type_report(tab, 30 - absent, absent)
    type_groups(tab, groups)
    expect tab.is_visible(as_typed)
    tab.click("Send report")
    expect tab.has_text(css("dialog"), refusal) and tab.count(css(".outbox")) == 0
  })
}

test "the form refuses eleven groups, unless two of them have the same date" {
  play(() => {
    crew = set_up_purus()
    tab = crew.ana.open_tab(crew.address("board"))
    tab.click("Report Cajual")
    type_report(tab, 19, 11)
    dates = List.filled_by(11, i => Text("2027-03-{10 + i}"))
    type_groups(tab, dates.map(date => (1, date[..])))
    tab.click("Send report")
    expect tab.has_text(css("dialog"), "up to 10 groups") and crew.row("Cajual").tally is none

    tab.type("Group 11 home by", "2027-03-10")
    tab.click("Send report")
    expect crew.row("Cajual").tally?.groups.size == 10
  })
}

test "a team splits a report, corrects its groups, and goes back to one date" {
  play(() => {
    crew = set_up_purus()
    crew.report("Cajual", 20, 10, march(11))
    tab = crew.ana.open_tab(crew.address("board"))
    for button in ["Edit Cajual", "Split into groups"] { tab.click(button) }
    expect tab.value("Group 1 home by") == "2027-03-11"
    type_groups(tab, [(1, ""), (5, "2027-03-13"), (4, "2027-03-11")])
    tab.click("Send report")
    expect crew.row("Cajual").tally?.groups == groups_of([(4, 11), (5, 13), (1, 0)])

    for button in ["Edit Cajual", "Remove group 1"] { tab.click(button) }
    expect tab.is_visible("4 of the 10 absent still to put in a group.")
    tab.click("Remove group 2")
    expect tab.value("All expected home by") == "2027-03-13"
    tab.click("Send report")
    expect crew.row("Cajual").tally == tally_of(20, 10, march(13))
  })
}

test "a date that was mistyped before the split doesn't block the groups" {
  play(() => {
    crew = set_up_purus()
    tab = crew.ana.open_tab(crew.address("board"))
    tab.click("Report Cajual")
    type_report(tab, 20, 10)
    tab.type("All expected home by", "2207-03-12")
    type_groups(tab, [(4, "2027-03-11"), (6, "2027-03-13")])
    tab.click("Send report")
    expect crew.row("Cajual").tally?.groups == groups_of([(4, 11), (6, 13)])
  })
}

test "a mistyped date doesn't block a report from out of sight" {
  play(() => {
    crew = set_up_purus()
    tab = crew.ana.open_tab(crew.address("board"))
    tab.click("Report Ariá")
    tab.type("All expected home by", "2207-03-12")
    type_report(tab, 12, 0)
    tab.click("Send report")
    expect tab.count(css("dialog input[type=date]")) == 1
    tab.type("All expected home by", "")
    tab.click("Send report")
    expect crew.row("Ariá").tally?.counted == 12
  })
}

test "a report's form sends just what it shows, and is refused only for what it shows" {
  play(() => {
    crew = set_up_purus()
    if each(true, false) { crew.report("Ariá", 7, 5, march(11)) }
    tab = crew.ana.open_tab(crew.address("board"))
    tab.click("Open Ariá")
    tab.type("All expected home by", each("", "2027-03-12", "2207-03-12"))
    absent = each(0, 4)
    type_report(tab, 12 - absent, absent)
    field = css("dialog input[type=date]")
    shown = if tab.count(field) == 0 { none } else { time.Date.parse(tab.value(field)) }

    tab.click("Send report")
    is_saved = crew.row("Ariá").tally?.absent == absent
    expect is_saved == (shown?.year != 2207)
    if is_saved {
      expect crew.row("Ariá").tally == tally_of(12 - absent, absent, shown)
    }
  })
}

test "a team corrects a report, and then withdraws it" {
  play(() => {
    crew = set_up_purus()
    crew.report("Ariá", 7, 5, march(12))
    tab = crew.ana.open_tab(crew.address("board"))
    tab.click("Edit Ariá")
    expect tab.value("Households absent") == "5"
    tab.type("All expected home by", "")
    tab.click("Send report")
    expect column(tab, 7)[0] == "Not known"

    tab.click("Edit Ariá")
    tab.click("Withdraw")
    tab.click("Withdraw it")
    expect column(tab, 3)[0] == "No report yet"
  })
}

test "the drawing has a bar to scale for each settlement, and opens its form" {
  play(() => {
    crew = set_up_purus()
    crew.report("Bacuri", 13, 7, march(12))
    tab = crew.ana.open_tab(crew.address("board"))
    expect tab.texts(css(".landing .name")) == ["Ariá", "Bacuri", "Cajual", "Dourado"]
    expect tab.texts(css(".landing .count")) == ["7 absent"]

    expect size_of(tab, "Bacuri", "bar") == "40%" and size_of(tab, "Dourado", "bar") == "80%"
    expect ["counted", "absent", "unreported"].map(part => size_of(tab, "Bacuri", part))
      == ["13", "7", "0"]
    expect size_of(tab, "Ariá", "unreported") == "12"

    tab.click("Open Cajual")
    expect tab.is_visible("Km 250, with 30 households on the register")
  })
}

// Each part of a bar has one style, which is its size.
fn size_of(tab: BrowserTab, name: Str, part: Str) -> Text {
  style = tab.attribute(css("[aria-label='Open {name}'] .{part}"), "style") else ""
  (style.cut(':').1 else "").replace(";", "").trim()
}

test "once the boat starts back, it has passed every settlement that has no report" {
  play(() => {
    crew = set_up_purus()
    wait_until(march(9))
    expect crew.row("Dourado").standing is :not_reached
    wait_until(march(10))
    expect crew.row("Dourado").standing is :passed_over
  })
}

test "a page that was left open is sent the spare days under the names that it knows" {
  play(() => {
    crew = under_way(13)
    crew.admin.send(crew.positioning(200, march(14)))
    reply = crew.ana.post_call(Server.board.get(crew.river_id))
    expect reply.int_at("plan.basis.trip.spare_days") == 1
    expect reply.int_at("plan.basis.mooring.days_used") == 2
    expect reply.int_at("plan.basis.outlook.days_used") == 0
    expect reply.int_at("rows.3.days_confirmed") == 1
  })
}
