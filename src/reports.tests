import json
import tasks
import server/scenarios { anonymous, kill, start, wait }
import ../share/census { groups_of, tally_of }
import ../share/trip { march, purus }
import ./board
import ./crew { set_up_purus }
import ./main { play }
import ./people { invited }
import ./rivers
import ./stages { wait_until }

with scenarios

const all_home = Entry.report(tally_of(12, 0))

test "a report is saved only if it adds up to the settlement's total" {
  play(() => {
    crew = set_up_purus()
    expect crew.report("Ariá", 7, 4) fails e
      and e.message.starts_with("7 counted and 4 absent make 11, but Ariá has 12 households.")
    expect crew.report("Ariá", 7, 6) fails e and e.kind is :invalid
    expect crew.row("Ariá").tally is none

    crew.report("Ariá", 7, 5, march(12))
    expect crew.row("Ariá").tally == tally_of(7, 5, march(12))
    expect crew.row("Ariá").reported?.name == "ana"
  })
}

test "a report is saved only if it has up to ten groups, which have households and add up" {
  play(() => {
    crew = set_up_purus()
    earlier = crew.board()
    expect crew.report_groups("Cajual", 20, 10, [(4, 11), (5, 13)]) fails e
      and e.message == "The groups add up to 9, and not to the 10 absent."
    expect crew.report_groups("Cajual", 20, 10, [(5, 11), (6, 13)]) fails e and e.kind is :invalid
    expect crew.report_groups("Cajual", 20, 10, []) fails e and e.kind is :invalid
    expect crew.report_groups("Cajual", 30, 0, [(1, 11)]) fails e and e.kind is :invalid
    expect crew.report_groups("Cajual", 19, 11, List.filled_by(11, i => (1, 10 + i))) fails e
      and e.message == "A report can have up to 10 groups with different dates."

    // No Group can be empty, so this one is made in the request's text.
    sent = json.encode(crew.dispatch("Cajual", :report(tally_of(20, 10))))
    emptied = sent.replace(`{"households":10}`, `{"households":10},{"households":0}`)
    reply = crew.ana.post("/_calls/reports/submit", `{"sent":SENT}`.replace("SENT", emptied))
    expect reply.status() == 400 and reply.body.contains("from 1 to 9,999")
    expect crew.board() == earlier

    crew.report_groups("Cajual", 20, 10, [(4, 11), (6, 13)])
    expect crew.row("Cajual").tally?.groups == groups_of([(4, 11), (6, 13)])
  })
}

test "only a river's own team and supervisors can see or change its reports" {
  play(() => {
    crew = set_up_purus()
    other_id = crew.admin.send(Server.rivers.add(purus()))
    (bia, caio) = (invited("bia", :team, other_id).0, invited("caio").0)
    sent = crew.dispatch("Ariá", all_home)
    for outsider in [copy bia, caio] {
      expect outsider.send(Server.board.get(crew.river_id)) fails e and e.kind is :not_found
      expect outsider.send(Server.reports.submit(sent)) fails e and e.kind is :not_found
    }

    expect bia.send(Server.reports.submit(Dispatch { ..sent, river_id: other_id })) fails e
      and e.kind is :not_found
    expect anonymous().send(Server.reports.submit(sent)) fails e and e.kind is :signed_out
    expect crew.row("Ariá").tally is none

    invited("sol", :supervisor).0.send(Server.reports.submit(sent))
    expect crew.row("Ariá").reported?.name == "sol"
  })
}

test "a report that arrives late doesn't undo a newer one" {
  play(() => {
    crew = set_up_purus()
    late = crew.dispatch("Ariá", all_home)
    crew.report("Ariá", 7, 5)
    expect crew.ana.send(Server.reports.submit(late)) fails e and e.code == "overtaken"
    expect crew.row("Ariá").tally?.absent == 5
  })
}

test "a report outlasts a restart, and may be sent again" {
  play(() => {
    crew = set_up_purus()
    sent = crew.dispatch("Ariá", all_home)
    crew.ana.send(Server.reports.submit(sent))
    saved = crew.row("Ariá")
    kill()
    start([])
    crew.ana.send(Server.reports.submit(sent))
    expect crew.row("Ariá") == saved and saved.tally?.counted == 12
  })
}

test "a page that has been open since before there were groups can still send its entries" {
  play(() => {
    crew = set_up_purus()
    report = EntryV1.report(TallyV1 { counted: 7, absent: 5, home_on: march(15), note: "Hi" })
    sent = DispatchV1 {
      id: "1",
      follows: "",
      river_id: crew.river_id,
      settlement_id: crew.row("Ariá").id,
      entry: report,
    }

    expect invited("caio").0.send(Server.reports.file(sent)) fails e and e.kind is :not_found
    crew.ana.send(Server.reports.file(sent))
    expect crew.row("Ariá").tally == tally_of(7, 5, march(15), "Hi")

    next = DispatchV1 { ..sent, id: "2", follows: "1", entry: :withdrawal }
    if each(true, false) {
      crew.ana.send(Server.reports.file(next))
      expect crew.row("Ariá").tally is none
    } else {
      crew.admin.send(crew.approval(["Ariá"]))
      wait_until(march(15))
      crew.ana.send(Server.reports.file(DispatchV1 { ..next, entry: :second_visit(3) }))
      expect crew.row("Ariá").found == 3
    }
  })
}

test "of reports sent at once, one is saved for each settlement" {
  play(() => {
    crew = set_up_purus()
    first = crew.dispatch("Ariá", all_home)
    elsewhere = crew.dispatch("Bacuri", :report(tally_of(20, 0)))
    sent = [elsewhere, Dispatch { ..first, id: "a" }, Dispatch { ..first, id: "b" }, first]
    simulate(only: [], () => {
      replies = tasks.map_index(4, i => crew.ana.post_call(Server.reports.submit(sent[i])))
      expect replies.count(reply => reply.status() == 200) == 2
      expect crew.row("Ariá").tally?.counted == 12 and crew.row("Bacuri").tally?.counted == 20
    })
  })
}
