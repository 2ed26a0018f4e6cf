// Scenes of a boat with a poor connection.
import json
import test_server
import test_tabs { BrowserTab, css }
import server/scenarios { kill, start, wait }
import ../share/census { Place, tally_of }
import ../share/trip { march }
import ./crew { Crew, set_up_purus }
import ./main { play }
import ./people { invited }
import ./screens { column, found_field, record_visit, send_report, type_groups, type_report }
import ./stages { planned, report_all, wait_until }

with scenarios, test_tabs

// Puts Ana on the river's team, or takes her off it.
fn Crew.set_ana_aboard(self, is_aboard: Bool) {
  ana = @admin.send(Server.people.list()).first_where(it => it.name == "ana") else never
  @admin.send(Server.people.set_river(ana.id, if is_aboard { @river_id } else { none }))
}

test "reports that are written with no signal are sent when there's one" {
  play(() => {
    crew = set_up_purus()
    tab = crew.ana.open_tab(crew.address("board"))
    tab.set_network(:offline)
    send_report(tab, "Report Ariá", 7, 5)
    wait(5m)
    send_report(tab, "Report Bacuri", 20, 0)
    tab.click("Edit Ariá")
    expect tab.value("Households absent") == "5"
    type_report(tab, 8, 4)
    tab.click("Send report")
    expect tab.is_visible("3 entries waiting for a connection") and crew.row("Ariá").tally is none
    expect column(tab, 3)[..3] == ["Waiting to send", "Waiting to send", "No report yet"]

    tab.set_network(:ok)
    wait(1m)
    expect column(tab, 5) == ["8", "20", "", ""] and tab.count(css(".outbox")) == 0
  })
}

test "on a phone that's scrolled down, a report that's only waiting says so in view" {
  set_time_limit(3m)
  play(() => {
    crew = set_up_purus()
    tab = crew.ana.open_tab(crew.address("board"))
    tab.resize(390, 700)
    tab.set_network(:offline)
    send_report(tab, "Report Dourado", 38, 2)
    expect tab.is_visible("1 entry waiting for a connection")
    (tabs, bar, notice) = (
      tab.bounding_box(css(".river-nav")),
      tab.bounding_box(css(".shell > header")),
      tab.bounding_box(css(".unsent")),
    )
    expect tabs.y < 0.0
    expect notice.y >= max(0.0, bar.y + bar.height) and notice.y + notice.height < 200.0

    tab.set_network(:ok)
    wait(1m)
    expect tab.count(css(".unsent")) == 0 and crew.row("Dourado").tally?.absent == 2
  })
}

test "groups that are written with no signal are kept whole, whether they wait or are refused" {
  play(() => {
    crew = set_up_purus()
    tab = crew.ana.open_tab(crew.address("board"))
    tab.set_network(:offline)
    tab.click("Report Bacuri")
    type_report(tab, 11, 9)
    type_groups(tab, [(1, ""), (4, "2027-03-13"), (1, "2027-04-09"), (3, "2027-03-13")])
    tab.click("Send report")
    wording = "11 counted, 9 absent: 7 home by Mar 13, 1 home by Apr 9, 1 not known"
    expect tab.is_visible("1 entry waiting for a connection")
      and tab.is_visible("Bacuri: {wording}")

    is_overtaken = each(true, false)
    if is_overtaken { crew.report("Bacuri", 20, 0) }
    tab.set_network(:ok)
    wait(1m)
    tab.reload()
    if is_overtaken {
      expect tab.is_visible("Yours: {wording}")
      tab.click("Send mine anyway")
    }

    expect tab.texts(css(".groups li")) == ["7 home by Mar 13", "1 home by Apr 9", "1 not known"]
    tab.click("Logbook")
    expect tab.texts(css(".logbook span"))[0] == "Bacuri: {wording}"
  })
}

test "a waiting report outlasts its tab, and a restart of the server" {
  play(() => {
    crew = set_up_purus()
    tab = crew.ana.open_tab(crew.address("board"))
    kill()
    send_report(tab, "Report Ariá", 7, 5)
    tab.close()
    start([])
    _ = crew.ana.open_tab("/account")
    wait(1m)
    expect crew.row("Ariá").tally?.absent == 5
  })
}

test "a report that was left waiting before there were groups arrives as one group" {
  play(() => {
    crew = set_up_purus()
    (report, expected) = each(
      (
        `{"counted":7,"absent":5,"home_on":"2027-03-15","note":"Hi"}`,
        tally_of(7, 5, march(15), "Hi"),
      ),
      (`{"counted":7,"absent":5,"note":""}`, tally_of(7, 5)),
      (`{"counted":12,"absent":0,"home_on":"2027-03-15","note":""}`, tally_of(12, 0)),
    )
    letters = json.fill(
      `[{"id":"1","place_name":"Ariá","sent":{"id":"1","follows":"","river_id":?,"settlement_id":?,"entry":{"report":"REPORT"}}}]`,
      crew.river_id,
      crew.row("Ariá").id,
    )
    tab = crew.ana.open_tab(crew.address("board"))
    tab.store(:unsent, "outbox", letters.replace(`"REPORT"`, report), is_heard: false)
    tab.reload()
    wait(1m)
    expect crew.row("Ariá").tally == expected and tab.count(css(".outbox")) == 0
  })
}

test "a report whose reply is lost isn't taken for someone else's" {
  set_time_limit(3m)
  play(() => {
    crew = set_up_purus()
    (tab, other) = (crew.ana.open_tab(crew.address("board")), crew.ana.open_tab("/account"))
    tab.set_network(each(:lost_request(1), :lost_reply(1), :lost_reply(30), :repeat(5s)))
    send_report(tab, "Report Ariá", 7, 5)
    send_report(tab, "Edit Ariá", 8, 4)
    wait(10m)
    expect crew.row("Ariá").tally?.absent == 4
    expect tab.count(css(".outbox")) == 0 and other.count(css(".outbox")) == 0
  })
}

test "a report that's overtaken is shown beside the other, for its writer to choose" {
  play(() => {
    crew = set_up_purus()
    tab = crew.admin.open_tab(crew.address("board"))
    tab.click("Report Ariá")
    type_report(tab, 12, 0)
    crew.report("Ariá", 7, 5)
    wait(15s)
    tab.click("Send report")
    expect tab.is_visible("Yours: 12 counted, 0 absent")
      and tab.is_visible("On the board: 7 counted, 5 absent")
    expect tab.is_visible("An entry wasn't saved. The top of the page says why.")
    expect crew.row("Ariá").tally?.absent == 5

    (choice, absent) = each(("Send mine anyway", 0), ("Discard mine", 5))
    tab.click(choice)
    expect crew.row("Ariá").tally?.absent == absent and tab.count(css(".outbox")) == 0
  })
}

test "a waiting report is overtaken even if the later ones end with the figures that it went on from" {
  play(() => {
    crew = set_up_purus()
    crew.report("Ariá", 7, 5)
    tab = crew.ana.open_tab(crew.address("board"))
    tab.set_network(:offline)
    send_report(tab, "Edit Ariá", 8, 4)
    send_report(crew.admin.open_tab(crew.address("board")), "Edit Ariá", 9, 3)
    crew.report("Ariá", 7, 5)
    tab.set_network(:ok)
    wait(1m)
    expect tab.is_visible("Yours: 8 counted, 4 absent") and crew.row("Ariá").tally?.absent == 5
  })
}

test "the writer of an overtaken report is shown the note that theirs would replace" {
  play(() => {
    crew = set_up_purus()
    tab = crew.admin.open_tab(crew.address("board"))
    tab.click("Report Ariá")
    type_report(tab, 7, 5)
    tab.type("Note", "At the lakes")
    crew.enter("Ariá", :report(tally_of(7, 5, note: "Ask for Dona Rosa")))
    tab.click("Send report")
    expect tab.has_text(css(".outbox"), "At the lakes")
    expect tab.has_text(css(".outbox"), "Ask for Dona Rosa")
  })
}

test "someone who was taken off the river meanwhile is told, and keeps their figures" {
  play(() => {
    crew = set_up_purus()
    tab = crew.ana.open_tab(crew.address("board"))
    tab.set_network(:offline)
    send_report(tab, "Report Ariá", 7, 5)
    crew.set_ana_aboard(false)
    tab.set_network(:ok)
    wait(1m)
    tab.visit("/")
    expect tab.has_text(css(".outbox"), "you aren't on its team") and crew.row("Ariá").tally is none

    crew.set_ana_aboard(true)
    tab.click("Try again")
    expect crew.row("Ariá").tally?.absent == 5
  })
}

test "a correction isn't blamed on someone else when the report before it is refused" {
  play(() => {
    crew = set_up_purus()
    tab = crew.ana.open_tab(crew.address("board"))
    tab.set_network(:offline)
    send_report(tab, "Report Ariá", 7, 5)
    send_report(tab, "Edit Ariá", 8, 4)
    crew.set_place("Ariá", Place { name: "Ariá", km: 50, households: 13 })
    tab.set_network(:ok)
    wait(1m)
    expect tab.texts(css(".outbox")).map(it => it.contains("Ariá has 13 households"))
      == [true, true]

    send_report(tab, "Report Ariá", 9, 4)
    expect crew.row("Ariá").tally?.counted == 9 and tab.count(css(".outbox")) == 0
  })
}

test "sending a refused report again doesn't throw away its correction" {
  play(() => {
    crew = set_up_purus()
    tab = crew.ana.open_tab(crew.address("board"))
    tab.set_network(:offline)
    send_report(tab, "Report Ariá", 7, 5)
    send_report(tab, "Edit Ariá", 8, 4)
    crew.set_ana_aboard(false)
    tab.set_network(:ok)
    wait(1m)
    crew.set_ana_aboard(true)

    tab.click(css(".outbox:first-of-type button", text: "Try again"))
    expect crew.row("Ariá").tally?.absent == 5 and tab.is_visible("Yours: 8 counted, 4 absent")
    tab.click("Try again")
    expect crew.row("Ariá").tally?.absent == 4 and tab.count(css(".outbox")) == 0
  })
}

type Few = Int where 0 <= it <= 2
type Kind = report | visit
type Move = write(Kind) | send_again(Few) | discard(Few)

// A report that raises the counted after a visit asks first.
fn go_on_if_asked(tab: BrowserTab) {
  if tab.has_text(css("body"), "The board would then count") {
    tab.click(css("dialog button", showing: "Count "))
  }
}

// Writes an entry for Dourado that has `number` in its figures, and returns how the page words it.
fn write(tab: BrowserTab, kind: Kind, number: Int) -> Text {
  tab.click("Open Dourado")
  if kind is :visit {
    tab.type(found_field, "{number}")
    tab.click("Send")
    return "{number} counted on the second visit"
  }

  send_report(tab, "Correct the report", number, 40 - number)
  go_on_if_asked(tab)
  "{number} counted, {40 - number} absent, home by Mar 4"
}

test "an entry is saved or stays on the screen, until its writer discards it or writes it anew" (
  kinds: (Kind, Kind, Kind),
  is_overtaken: Bool,
  moves: (Move, Move, Move),
) {
  set_time_limit(5m)
  play(() => {
    crew = set_up_purus()
    crew.report("Dourado", 20, 20, march(4))
    crew.admin.send(crew.approval(["Dourado"]))
    wait_until(march(10))
    tab = crew.ana.open_tab(crew.address("board"))
    tab.set_network(:offline)
    var owed = List<(Kind, Text)>()
    for i, kind in [kinds.0, kinds.1, kinds.2] { owed.push((kind, write(tab, kind, i))) }

    // Either way, all three are refused.
    if is_overtaken { crew.report("Dourado", 19, 21, march(4)) } else { crew.set_ana_aboard(false) }
    tab.set_network(:ok)
    wait(1m)
    crew.set_ana_aboard(true)
    tab.reload()

    for i, move in [moves.0, moves.1, moves.2] {
      shown = tab.texts(css(".outbox"))
      match move {
        :write(kind) => {
          owed.retain(it => it.0 != kind)
          owed.push((kind, write(tab, kind, 3 + i)))
        }
        :send_again(at) if at < shown.size => {
          tab.click(css(".outbox:nth-of-type({at + 1}) button:first-child"))
          go_on_if_asked(tab)
        }
        :discard(at) if at < shown.size => {
          owed.retain(it => not shown[at].contains("Yours: {it.1}"))
          tab.click(css(".outbox:nth-of-type({at + 1}) button:last-child"))
        }
        else => {}
      }

      wait(5s)
    }

    tab.click("Logbook")
    for (_, wording) in owed {
      expect tab.is_visible("Yours: {wording}") or tab.is_visible("Dourado: {wording}")
    }
  })
}

test "a team with no signal that presses the app's name can still report" {
  play(() => {
    crew = set_up_purus()
    tab = crew.ana.open_tab(crew.address("board"))
    tab.set_network(:offline)
    tab.click("Downriver")
    wait(10m)
    expect tab.is_visible("Report Ariá")
  })
}

type Link = Int where 0 <= it <= 9
type Wander = follow(Link) | go_back | linger

test "wherever a team goes with no signal, it can get back to its board and report" (
  first: Few,
  route: (Wander, Wander, Wander, Wander),
) {
  set_time_limit(5m)
  play(() => {
    crew = set_up_purus()
    tab = crew.ana.open_tab(["/", "/account", crew.address("logbook")][first])
    tab.set_network(:offline)
    var depth = 0
    for step in [route.0, route.1, route.2, route.3] {
      match step {
        :follow(number) => {
          (links, from) = (tab.texts(css("a")), tab.address())
          tab.click(css("a", text: links[number % links.size]))
          wait(10s)
          if tab.address() != from { depth += 1 }
        }
        :go_back if depth > 0 => {
          tab.back()
          wait(10s)
          depth -= 1
        }
        :go_back => {}
        :linger => wait(6m)  // Back keeps a screen's results for five minutes.
      }
    }

    tab.click("Downriver")
    wait(10s)
    send_report(tab, "Report Ariá", 7, 5)
    tab.set_network(:ok)
    wait(1m)
    expect crew.row("Ariá").tally?.absent == 5
  })
}

test "if the signal fails as a report is sent, every screen opens, and its return closes no form" {
  play(() => {
    crew = planned()
    tab = crew.ana.open_tab(crew.address("board"))
    tab.set_network(each(:lost_request(1), :lost_reply(1)))
    send_report(tab, "Edit Ariá", 8, 4)
    tab.set_network(:offline)
    for (link, title) in [
      ("Return trip", "Purus: Return trip"),
      ("Logbook", "Purus: Logbook"),
      ("Your account", "Your account"),
      ("Downriver", "Purus: Board"),
    ] {
      tab.click(link)
      wait(3s)
      expect tab.title() == title
    }

    tab.click("Edit Bacuri")
    type_report(tab, 13, 7)
    tab.set_network(:ok)
    wait(1m)
    expect tab.value("Households counted") == "13" and tab.count(css(".outbox")) == 0
    for button in ["Cancel", "Logbook"] { tab.click(button) }
    expect tab.texts(css(".logbook span")).count(it => it.starts_with("Ariá: 8 counted")) == 1
  })
}

type Failure = no_signal | no_uplink | request_lost | reply_lost | request_held | reply_held

// Does `work` as the signal fails in that way. Nothing gets through afterward.
fn lose_signal(tab: BrowserTab, failure: Failure, work: fn()) {
  match failure {
    :no_signal => tab.set_network(:offline)
    :no_uplink => tab.set_network(:lost_request(test_server.every_time), only: "/_calls/")
    :request_lost => tab.set_network(:lost_request(1))
    :reply_lost => tab.set_network(:lost_reply(1))
    :request_held => tab.set_network(:late_request(2m))
    :reply_held => tab.set_network(:late_reply(2m))
  }

  work()
  if failure is not :no_signal | :no_uplink {
    tab.set_network(:lost_request(test_server.every_time), only: "/_calls/")
  }
}

test "however the signal fails, a waiting entry holds up no screen, and its return changes none" {
  set_time_limit(5m)
  play(() => {
    crew = planned()
    wait_until(march(13))
    is_visit = each(false, true)
    tab = crew.ana.open_tab(crew.address(if is_visit { "downriver" } else { "board" }))
    lose_signal(tab, Failure.all[each(0..6)], () => {
      if is_visit { record_visit(tab, "Cajual", 4) } else { send_report(tab, "Edit Ariá", 8, 4) }
    })

    // This phone has nothing waiting.
    idle = invited("bia", :team, crew.river_id).0.open_tab(tab.address())
    lose_signal(idle, :no_uplink, () => {})
    wait(each(0s, 45s))
    for link in [
      "Logbook", "Return trip", "Your account", "Back", "Board", "Your account", "Back",
    ] {
      from = idle.title()
      for phone in [idle, tab] {
        if link == "Back" { phone.back() } else { phone.click(link) }
      }

      expect test_tabs.becomes_true(10s, () => idle.title() != from)
      expect test_tabs.becomes_true(1s, () => tab.title() == idle.title())
    }

    tab.click("Edit Bacuri")
    type_report(tab, 13, 7)
    tab.set_network(:ok)
    wait(2m)
    expect tab.title() == "Purus: Board" and tab.value("Households counted") == "13"
    expect tab.count(css(".outbox")) == 0
    expect if is_visit {
      crew.row("Cajual").found == 4
    } else {
      crew.row("Ariá").tally?.absent == 4
    }
  })
}

test "if the signal fails just after a report is taken, its writer can go on from it" {
  play(() => {
    crew = set_up_purus()
    tab = crew.ana.open_tab(crew.address("board"))
    tab.set_network(:offline)
    send_report(tab, "Report Ariá", 7, 5)
    wait(5s)
    tab.set_network(:lost_request(test_server.every_time), only: "board/get")
    wait(1m)
    expect crew.row("Ariá").tally?.absent == 5 and column(tab, 3)[0] == "Sent"

    tab.click("Edit Ariá")
    expect tab.value("Households absent") == "5"
    type_report(tab, 8, 4)
    tab.click("Send report")
    tab.set_network(:ok)
    wait(1m)
    expect column(tab, 3)[0] == "Some absent" and column(tab, 6)[0] == "4"
    expect tab.count(css(".outbox")) == 0
  })
}

// Ana's board loses its signal at half past eleven on March 9, the night before Dourado's stop.
fn on_the_eve_of_a_stop() -> (Crew, BrowserTab) {
  crew = report_all(set_up_purus())
  crew.admin.send(crew.approval(["Dourado"]))
  wait_until(march(9), at: 23h + 30m)
  tab = crew.ana.open_tab(crew.address("board"))
  tab.set_network(:offline)
  (crew, tab)
}

test "a report that's withdrawn with no signal can be written again on its stop's day" {
  set_time_limit(3m)
  play(() => {
    (crew, tab) = on_the_eve_of_a_stop()
    for button in ["Edit Dourado", "Withdraw", "Withdraw it"] { tab.click(button) }
    wait(45m)
    tab.click("Open Dourado")
    expect tab.is_visible("Send report")
    tab.click("Cancel")
    expect tab.is_visible("Report Dourado") and crew.row("Dourado").tally is not none
  })
}

type Act = correct | count_everyone | withdraw | record_visit | cancel

test "whatever is waiting to be sent, a settlement's dialog has a form and a way out" {
  set_time_limit(3m)
  play(() => {
    crew = report_all(set_up_purus())
    crew.admin.send(crew.approval(["Dourado"]))
    wait_until(march(each(9, 10)))  // the eve of its stop, or the day
    tab = crew.ana.open_tab(crew.address("board"))
    tab.set_network(:offline)
    for act in [Act.all[each(0..4)], Act.all[each(0..4)], Act.cancel] {
      tab.click("Open Dourado")
      expect tab.is_visible("Cancel")
      is_visit = tab.is_visible("Correct the report")
      if is_visit and act is not :record_visit { tab.click("Correct the report") }

      match act {
        :correct | :count_everyone => {
          absent = if act is :correct { 3 } else { 0 }
          type_report(tab, 40 - absent, absent)
          tab.click("Send report")
        }
        :withdraw if tab.count(css("dialog .danger.apart")) > 0 => {
          tab.click("Withdraw")
          tab.click("Withdraw it")
        }
        :record_visit if is_visit => {
          tab.type(found_field, "0")
          tab.click("Send")
        }
        else => tab.click("Cancel")
      }

      expect tab.count(css("dialog")) == 0
    }
  })
}

test "a team that lost its signal yesterday can record today's visit" {
  set_time_limit(3m)
  play(() => {
    (crew, tab) = on_the_eve_of_a_stop()
    expect tab.is_enabled("Edit Dourado")
    wait(45m)
    record_visit(tab, "Dourado", 2)
    tab.set_network(:ok)
    wait(1m)
    expect crew.row("Dourado").found == 2
  })
}
