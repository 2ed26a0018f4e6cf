// Scenes in which a supervisor corrects a total where there's a report.
import calls { Edit }
import tasks
import test_tabs { BrowserTab, css }
import server/scenarios { kill, start, wait }
import ../share/census { Place, Tally, groups_of, tally_of }
import ../share/dispatch { Entry }
import ../share/progress { Progress }
import ../share/trip { march }
import ./crew { Crew }
import ./logbook { Line }
import ./main { play }
import ./people { invited }
import ./reports
import ./screens { column, record_visit, send_report }
import ./setup
import ./stages { in_groups, planned, wait_until }

with scenarios, test_tabs

fn Crew.log(self) -> List<Line> { @admin.send(Server.logbook.page(@river_id, "")).lines }

// The logbook as the team reads it, newest first.
fn Crew.logged(self) -> List<Text> {
  @ana.open_tab(@address("logbook")).texts(css(".logbook span"))
}

// What the return trip says that each stop catches, and then all of them.
fn Crew.catches(self) -> List<Text> {
  tab = @ana.open_tab(@address("downriver"))
  tab.texts(css(".catches")) + tab.texts(css(".catch"))
}

test "a higher total adds absent households with no date, and keeps the rest of the report" {
  play(() => {
    crew = planned()
    sent = Tally { counted: 20, absent: 10, groups: groups_of([(4, 11), (6, 13)]), note: "Fishing" }
    crew.enter("Cajual", :report(sent))
    wait(1h)
    (earlier, reported) = (crew.board(), crew.row("Cajual").reported)
    crew.set_total("Cajual", 32)
    kill()
    start([])

    (later, row) = (crew.board(), crew.row("Cajual"))
    expect row.tally == Tally { ..sent, absent: 12, groups: groups_of([(4, 11), (6, 13), (2, 0)]) }
    expect row.reported == reported and reported?.name == "ana" and row.stop_day == march(13)
    expect later.rows.filter(it => it.id != row.id) == earlier.rows.filter(it => it.id != row.id)
    expect later.last_heard_at == earlier.last_heard_at and not later.plan.awaits_approval
    expect crew.catches()[1..]
      == ["Catches 10 of 12", "Catches 7 of 9", "19 of the 28 still absent, in 3 stops"]
    expect crew.log()[0].by.name == "Admin"
    expect crew.logged()[0]
      == "Cajual: total changed from 30 to 32, leaving 12 absent: 4 home by Mar 11, 6 home by Mar 13, 2 not known"
  })
}

test "new households join those with no date, and an approval from before is refused" {
  play(() => {
    crew = planned()
    approving = crew.approval(["Bacuri"])
    crew.set_total("Bacuri", 23)
    expect crew.row("Bacuri").tally
      == Tally { counted: 11, absent: 12, groups: groups_of([(7, 13), (1, 40), (4, 0)]) }
    expect crew.admin.send(approving) fails e and e.code == "changed_elsewhere"
  })
}

test "a lower total comes off those with no date, and then those home latest" {
  play(() => {
    crew = planned()
    crew.set_total("Bacuri", 19)
    expect crew.row("Bacuri").tally?.groups == groups_of([(7, 13), (1, 40)])
    expect crew.catches()[2] == "Catches 7 of 8"
    crew.set_total("Bacuri", 17)
    expect crew.row("Bacuri").tally == tally_of(11, 6, march(13))
    expect crew.catches()[2..] == ["Catches 6 of 6", "18 of the 23 still absent, in 3 stops"]
    expect crew.row("Bacuri").stop_day == march(15) and not crew.board().plan.awaits_approval
  })
}

test "a stop that's no longer worth the wait keeps its day, and a better plan awaits approval" {
  play(() => {
    crew = planned()
    crew.set_total("Cajual", 26)
    expect crew.row("Cajual").tally?.groups == groups_of([(4, 11), (2, 13)])
    expect crew.approved() == ["Dourado 10: 2", "Cajual 13: 6", "Bacuri 15: 7"]
    expect crew.suggested() == ["Dourado 10: 2", "Cajual 12: 4", "Bacuri 14: 7", "Ariá 16: 5"]
    expect crew.board().plan.awaits_approval
  })
}

test "a second visit that found too many is taken once the total is corrected" {
  play(() => {
    crew = planned()
    wait_until(march(13))
    visiting = Server.reports.submit(crew.dispatch("Cajual", :second_visit(12)))
    expect crew.ana.send(visiting) fails e and e.message.contains("more than the 10")
    crew.set_total("Cajual", 32)
    crew.ana.send(visiting)
    expect crew.row("Cajual").progress == Progress { counted: 32 }
  })
}

test "where all were counted, new households get no stop, and the team can report on them" {
  play(() => {
    crew = planned()
    crew.report("Ariá", 12, 0)
    crew.set_total("Ariá", 14)
    row = crew.row("Ariá")
    expect row.tally == tally_of(12, 2)
    expect crew.board().plan.basis.outlook.candidates.all(it => it.id != row.id)
    crew.report("Ariá", 14, 0)
    expect crew.row("Ariá").progress == Progress { counted: 14 }
  })
}

test "a supervisor corrects a total, and a team can't" {
  play(() => {
    crew = planned()
    (earlier, log) = (crew.board(), crew.log())
    correcting = crew.placing("Cajual", Place { name: "Cajual", km: 250, households: 32 })
    expect crew.ana.send(correcting) fails e and e.kind is :forbidden
    expect crew.board() == earlier and crew.log() == log

    _ = invited("sol", :supervisor).0.send(correcting)
    expect crew.row("Cajual").place.households == 32 and crew.log()[0].by.name == "sol"
  })
}

test "a total that leaves nobody absent calls that stop off, and the others keep their days" {
  play(() => {
    crew = planned()
    crew.set_total("Cajual", 20)
    expect crew.approved() == ["Dourado 10: 2", "Bacuri 15: 7"]
      and crew.row("Cajual").was_called_off
    expect crew.logged()[..2] == [
      "The stop at Cajual on Mar 13 was called off",
      "Cajual: total changed from 30 to 20, leaving 0 absent",
    ]
  })
}

test "a recorded visit keeps its count, whichever way the total goes" {
  play(() => {
    crew = planned()
    wait_until(march(13))
    crew.enter("Cajual", :second_visit(7))
    crew.set_total("Cajual", 27)
    expect crew.row("Cajual").progress == Progress { counted: 27 }
    crew.set_total("Cajual", 28)
    expect crew.row("Cajual").progress == Progress { counted: 27, absent: 1 }
    expect crew.logged()[0]
      == "Cajual: total changed from 27 to 28, leaving 8 absent: 4 home by Mar 11, 3 home by Mar 13, 1 not known; 7 counted on the second visit, so 1 still absent"
  })
}

test "a correction that can't be made says why, and changes nothing" {
  play(() => {
    crew = planned()
    crew.report_groups("Ariá", 2, 10, List.filled_by(10, i => (1, 15 + i)))
    wait_until(march(13))
    crew.enter("Dourado", :second_visit(2))
    (earlier, log) = (crew.board(), crew.log())
    (name, km, households, reason) = each(
      ("Bacuri", 150, 10, "less than the 11 already counted"),
      ("Dourado", 380, 39, "less than the 40 already counted"),
      ("Cajual", 250, 20, "too late to call that off"),
      ("Ariá", 60, 13, "already has the 10 groups"),
      ("Bacuri", 140, 11, "can't be moved while it has a second stop"),
    )

    expect crew.set_place(name, Place { name: "Vila Nova", km, households }) fails e
      and e.message.contains(reason)
    expect crew.board() == earlier and crew.log() == log
  })
}

test "a correction brings back no suggestion that was turned down, unless it bears on a stop" {
  play(() => {
    crew = in_groups()
    crew.report("Ariá", 7, 5)
    crew.admin.send(crew.approval(["Dourado"]))
    crew.set_total("Ariá", 14)
    expect not crew.board().plan.awaits_approval
    crew.set_total("Cajual", 31)
    expect crew.board().plan.awaits_approval
  })
}

test "a total is logged only if it changes and there's a report, and can change with a move" {
  play(() => {
    crew = planned()
    crew.enter("Dourado", :withdrawal)
    log = crew.log()
    crew.set_total("Dourado", 41)
    crew.set_place("Cajual", Place { name: "Cajual Novo", km: 250, households: 30 })
    expect crew.log() == log and crew.row("Dourado").progress == Progress { unreported: 41 }

    crew.set_place("Ariá", Place { name: "Ariá", km: 300, households: 10 })
    expect crew.board().rows[2].tally == tally_of(7, 3, march(15))
    expect crew.logged()[0] == "Ariá: total changed from 12 to 10, leaving 3 absent, home by Mar 15"
  })
}

test "a total isn't corrected over a report that the supervisor hasn't seen, but a name is" {
  play(() => {
    crew = planned()
    if each(true, false) { crew.enter("Ariá", :withdrawal) }
    correcting = crew.placing("Ariá", Place { name: "Ariá", km: 50, households: 10 })
    renaming = crew.placing("Ariá", Place { name: "Vila Nova", km: 50, households: 12 })
    crew.report("Ariá", 8, 4, march(14))
    earlier = crew.board()
    expect crew.admin.send(correcting) fails e and e.code == "changed_elsewhere"
    expect crew.board() == earlier
    _ = crew.admin.send(renaming)
    expect crew.row("Vila Nova").tally == tally_of(8, 4, march(14))
  })
}

test "a page from before the form showed the absent changes a total only with no report" {
  play(() => {
    crew = planned()
    aria = crew.listing("Ariá")
    change = Edit.of(aria.place, Place { ..aria.place, households: 10 })
    expect crew.admin.send(Server.setup.set_place(crew.river_id, aria.id, change)) fails e
      and e.code == "changed_elsewhere"
    crew.enter("Ariá", :withdrawal)
    expect crew.admin.send(Server.setup.set_place(crew.river_id, aria.id, change)).households == 10
  })
}

test "of a correction and an entry at once that don't agree, just one is taken" {
  play(() => {
    crew = planned()
    wait_until(march(13))
    correcting = crew.placing("Cajual", Place { name: "Cajual", km: 250, households: 26 })
    entry = each(Entry.second_visit(8), Entry.report(tally_of(28, 2, march(13))))
    entering = Server.reports.submit(crew.dispatch("Cajual", entry))
    simulate(only: [], () => {
      replies = tasks.map_index(2, i => {
        if i == 0 {
          crew.admin.post_call(correcting).status()
        } else {
          crew.ana.post_call(entering).status()
        }
      })

      expect replies.count(status => status == 200) == 1
      (counted, absent) = if replies[0] == 200 { (20, 6) } else { (28, 2) }
      expect crew.row("Cajual").progress == Progress { counted, absent }
    })
  })
}

// ## Through the page

fn Crew.editing(self, name: Str) -> BrowserTab {
  tab = @admin.open_tab(@address("setup"))
  tab.click("Edit {name}")
  tab
}

// Types a total, and returns what the form says of it.
fn preview(tab: BrowserTab, total: Str) -> List<Text> {
  tab.type("Households on the register", total)
  tab.texts(css(".preview p"))
}

test "the form shows what the absent and their stop would become, and then saves that" {
  play(() => {
    crew = planned()
    (earlier, tab) = (crew.board(), crew.editing("Cajual"))
    for total in ["30", "", "0"] { expect preview(tab, total) == [] }

    expect preview(tab, "20")
      == ["That would leave 20 counted and 0 absent.", "The stop on Mar 13 would be called off."]
    expect preview(tab, "26") == [
      "That would leave 20 counted and 6 absent: 4 home by Mar 11, 2 home by Mar 13.",
      "The stop on Mar 13 would catch 6 of 6.",
    ]
    expect preview(tab, "32") == [
      "That would leave 20 counted and 12 absent: 4 home by Mar 11, 6 home by Mar 13, 2 not known.",
      "The stop on Mar 13 would catch 10 of 12.",
    ]
    expect crew.board() == earlier

    tab.click("Save the settlement")
    tab.click("Board")
    expect [4, 5, 6, 7].map(number => column(tab, number)[2])
      == ["32", "20", "12", "4 home by Mar 11 6 home by Mar 13 2 not known"]
  })
}

test "the form says why a total would be refused, allows for a visit, and needs a report" {
  play(() => {
    crew = planned()
    crew.enter("Ariá", :withdrawal)
    wait_until(march(13))
    expect preview(crew.editing("Ariá"), "13") == []

    crew.enter("Dourado", :second_visit(1))
    expect preview(crew.editing("Dourado"), "41") == [
      "That would leave 38 counted and 3 absent: 2 home by Mar 4, 1 not known; 1 counted on the second visit, so 2 still absent.",
    ]

    (earlier, tab) = (crew.board(), crew.editing("Cajual"))
    expect preview(tab, "19") == ["The total can't be less than the 20 already counted there."]
    expect preview(tab, "20")[0].contains("too late to call that off")
    tab.click("Save the settlement")
    expect tab.value("Households on the register") == "20" and crew.board() == earlier
  })
}

test "if a report comes in while the form is open, the supervisor sees it before a total is saved" {
  play(() => {
    crew = planned()
    tab = crew.editing("Ariá")
    is_total = each(true, false)
    if is_total { _ = preview(tab, "10") } else { tab.type("Km from the port", "60") }
    crew.report("Ariá", 9, 3, march(14))
    wait(15s)
    tab.click("Save the settlement")
    if is_total {
      expect crew.row("Ariá").place.households == 12
      expect tab.is_visible("That would leave 9 counted and 1 absent, home by Mar 14.")
      tab.click("Save the settlement")
    }

    expect crew.row("Ariá").tally?.absent == if is_total { 1 } else { 3 }
    expect tab.count(css("dialog")) == 0
  })
}

test "a visit that found too many is sent from the same form, once the total is corrected" {
  play(() => {
    crew = planned()
    wait_until(march(13))
    tab = crew.ana.open_tab(crew.address("board"))
    record_visit(tab, "Cajual", 12)
    expect tab.has_text(css("dialog"), "That's more than the 10 that were missed here.")

    crew.set_total("Cajual", 32)
    wait(15s)
    tab.click("Send")
    expect [4, 5, 6].map(number => column(tab, number)[2]) == ["32", "32", "0"]
  })
}

test "so too is a report, which is kept as it was typed" {
  play(() => {
    crew = planned()
    tab = crew.ana.open_tab(crew.address("board"))
    send_report(tab, "Edit Ariá", 9, 5)
    expect tab.has_text(css("dialog"), "but Ariá has 12 households")

    crew.set_total("Ariá", 14)
    wait(15s)
    expect tab.is_visible("That's every household.")
    tab.click("Send report")
    expect crew.row("Ariá").tally == tally_of(9, 5, march(15))
  })
}

test "a correction overtakes no waiting entry, but a report for the old total is refused" {
  play(() => {
    crew = planned()
    wait_until(march(13))
    tab = crew.ana.open_tab(crew.address("board"))
    tab.set_network(:offline)
    record_visit(tab, "Cajual", 10)
    send_report(tab, "Edit Ariá", 8, 4)
    crew.set_total("Cajual", 32)
    crew.set_total("Ariá", 14)
    tab.set_network(:ok)
    wait(1m)
    expect crew.row("Cajual").progress == Progress { counted: 30, absent: 2 }
    expect tab.texts(css(".outbox")).map(it => it.contains("Ariá has 14 households")) == [true]
    expect crew.row("Ariá").progress == Progress { counted: 7, absent: 7 }
  })
}
