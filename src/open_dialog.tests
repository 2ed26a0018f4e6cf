// Scenes in which a settlement changes while a team has its dialog open.
import calls { Seen }
import test_tabs { BrowserTab, css, role }
import server/scenarios { wait }
import ../share/census { tally_of }
import ../share/trip { march }
import ./crew { Crew }
import ./main { play }
import ./screens { found_field, send_report, type_report }
import ./setup
import ./stages { at_cajual, wait_until }

with scenarios, test_tabs

test "a visit's dialog says that its stop was called off, and offers the report and Cancel" {
  play(() => {
    (crew, tab) = at_cajual()
    tab.click("Record visit Cajual")
    tab.type(found_field, "10")
    crew.admin.send(crew.positioning(300, march(14)))
    wait(15s)
    expect tab.has_text(css("dialog"), "The stop here was called off")
    expect tab.has_text(css("dialog"), "The 10 that you typed hasn't been sent.")
    expect tab.count(css("dialog button")) == 2

    if each(true, false) {
      tab.click("Cancel")
    } else {
      for button in ["Correct the report", "Remove group 1"] { tab.click(button) }
      type_report(tab, 30, 0)
      tab.click("Send report")
      expect crew.row("Cajual").tally == tally_of(30, 0)
    }

    expect tab.count(css("dialog")) == 0 and tab.is_enabled("Edit Cajual")
  })
}

test "a visit's dialog says that its stop was put off, and has its count again on the new day" {
  set_time_limit(3m)
  play(() => {
    (crew, tab) = at_cajual()
    tab.click("Record visit Cajual")
    tab.type(found_field, "10")
    crew.admin.send(crew.positioning(300, march(14)))
    crew.approve_suggestion()
    wait(15s)
    expect tab.has_text(css("dialog"), "The stop here has moved to Mar 14")
    expect not tab.is_visible(role(:button, "Send")) and not tab.is_visible(found_field)

    wait_until(march(14))
    expect tab.is_visible(found_field) and tab.value(found_field) == "10"
    tab.click("Send")
    expect crew.row("Cajual").progress.counted == 30
  })
}

test "a form follows a corrected total, though the report that it went on from is refused" {
  play(() => {
    (crew, tab) = at_cajual()
    tab.set_network(:offline)
    send_report(tab, "Edit Ariá", 8, 4)
    tab.click("Edit Ariá")
    type_report(tab, 9, 5)
    crew.set_total("Ariá", 14)
    tab.set_network(:ok)
    wait(1m)
    tab.click("Send report")
    expect crew.row("Ariá").tally == tally_of(9, 5, march(15)) and tab.count(css(".outbox")) == 0
  })
}

test "a visit isn't blamed on someone else when the report before it is refused meanwhile" {
  play(() => {
    (crew, tab) = at_cajual()
    tab.set_network(:offline)
    for button in ["Record visit Cajual", "Correct the report"] { tab.click(button) }
    type_report(tab, 30, 0)
    for button in ["Remove group 1", "Send report", "Record visit Cajual"] { tab.click(button) }
    tab.type(found_field, "0")
    tab.set_network(:ok)
    wait(1m)
    tab.click("Send")
    expect crew.row("Cajual").found == 0 and not tab.has_text(css("main"), "Someone else")
  })
}

table Change  | has_entry: Bool {
  nothing     | false
  call_off    | false
  put_off     | false
  raise_total | false
  lower_total | false
  report      | true
  visit       | true
  withdraw    | true
  remove      | true
}

// Someone else does that to Cajual.
fn Crew.make(self, change: Change) {
  if change is :call_off | :put_off | :withdraw | :remove {
    @admin.send(@positioning(300, march(14)))
  }

  match change {
    :nothing | :call_off => {}
    :put_off => @approve_suggestion()
    :raise_total => @set_total("Cajual", 32)
    :lower_total => @set_total("Cajual", 26)
    :report => @report("Cajual", 18, 12, march(13))
    :visit => {
      @enter("Cajual", :second_visit(3))
      @set_total("Cajual", 32)
    }
    :withdraw | :remove => @enter("Cajual", :withdrawal)
  }

  if change is :remove {
    @admin.send(Server.setup.remove_place(@river_id, Seen.of(@listing("Cajual"))))
  }
}

test "whatever changes, a dialog has a way out, accounts for its typing, and takes what's now right" {
  set_time_limit(5m)
  play(() => {
    (crew, tab) = at_cajual()
    crew.report("Cajual", 20, 10, march(13))
    wait(15s)
    tab.set_network(:offline)
    if each(false, true) {
      for button in ["Record visit Cajual", "Correct the report"] { tab.click(button) }
      tab.type("Note", "This one waits")
      tab.click("Send report")
    }

    tab.click("Record visit Cajual")
    field = each(found_field, "Note")
    if field == "Note" { tab.click("Correct the report") }
    tab.type(field, "777")
    change = Change.all[each(0..9)]
    crew.make(change)
    tab.set_network(:ok)
    wait(1m)

    is_kept = tab.is_visible(field) and tab.value(field) == "777"
    expect is_kept or tab.has_text(css("body"), "777")
    expect if change is :remove { tab.count(css("dialog")) == 0 } else { tab.is_visible("Cancel") }
    if change is :remove { return }

    // It offers a visit just if the server would take one, and takes figures up to the new limits.
    now = crew.row("Cajual")
    is_visit = field == found_field and now.stop_day == march(13)
    expect tab.is_visible(role(:button, "Send")) == is_visit
    if is_visit {
      tab.type(found_field, "{now.progress.absent + (now.found else 0)}")
      tab.click("Send")
    } else {
      if not is_kept { tab.click("Correct the report") }
      type_report(tab, 10, now.place.households - 10)
      tab.click("Send report")
    }

    // Only an entry that came in behind the form makes its writer choose.
    wait(5s)
    if change.has_entry and is_kept {
      expect crew.row("Cajual") == now
      last = tab.count(css(".outbox"))
      tab.click(css(".outbox:nth-of-type({last}) button", text: "Send mine anyway"))
    }

    saved = crew.row("Cajual")
    expect if is_visit { saved.progress.absent == 0 } else { saved.tally?.counted == 10 }
  })
}
