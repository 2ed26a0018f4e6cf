// Scenes in which a report is corrected after a second visit, which may count a household twice.
import test_tabs { BrowserTab, css }
import server/scenarios { wait }
import ../share/census { tally_of }
import ../share/progress { Progress }
import ../share/trip { march }
import ./main { play }
import ./screens { record_visit, type_report }
import ./stages { at_cajual }

with scenarios, test_tabs

fn open_report(tab: BrowserTab) {
  for button in ["Open Cajual", "Correct the report"] { tab.click(button) }
}

// The question that's being asked, if there is one.
fn question(tab: BrowserTab) -> Text? {
  tab.texts(css("dialog")).first_where(it => it.contains("The board would then count"))
}

test "a correction that raises the counted after a visit asks first, and one of the note doesn't" {
  play(() => {
    (crew, tab) = at_cajual()
    record_visit(tab, "Cajual", 4)
    open_report(tab)
    expect tab.is_visible(
      "These figures are from the way up. The second visit adds 4 to the counted, so leave those out here."
    )
    tab.type("Note", "Fishing")
    tab.click("Send report")
    expect crew.row("Cajual").tally?.note == "Fishing"

    open_report(tab)
    type_report(tab, 24, 6)
    tab.click("Remove group 1")
    tab.click("Send report")
    expect question(tab)?.contains("The board would then count 28") == true
    tab.click("Go back")
    wait(15s)
    expect crew.row("Cajual").progress.counted == 24 and tab.value("Households counted") == "24"

    for button in ["Send report", "Count 28"] { tab.click(button) }
    expect crew.row("Cajual").tally == tally_of(24, 6, march(13), "Fishing")
    expect crew.row("Cajual").progress.counted == 28 and tab.count(css("dialog")) == 0
  })
}

test "with no signal, the form refuses fewer absent than the visit found, and nothing waits" {
  play(() => {
    (crew, tab) = at_cajual()
    record_visit(tab, "Cajual", 4)
    tab.set_network(:offline)
    open_report(tab)
    type_report(tab, 27, 3)
    tab.click("Remove group 1")
    expect tab.value("All expected home by") == "2027-03-13"
    tab.click("Send report")
    expect tab.is_visible("The second visit found 4 of the absent, so there can't be fewer.")
    wait(15s)
    expect tab.count(css(".outbox")) == 0

    tab.set_network(:ok)
    wait(1m)
    expect crew.row("Cajual").progress == Progress { counted: 24, absent: 6 }
  })
}

// Where the visit has got to when the correction is written. Someone else records one that's
// unseen.
type Visit = saved | saved_before_the_signal_went | waiting | unseen

test "after a visit has found anyone, the board counts more only if the team agreed to that figure" {
  set_time_limit(5m)
  play(() => {
    (crew, tab) = at_cajual()
    (visit, found, counted) = (Visit.all[each(0..4)], each(0, 4), each(19, 20, 26, 27))
    if visit is :waiting | :unseen { tab.set_network(:offline) }
    if visit is :unseen {
      crew.enter("Cajual", :second_visit(found))
    } else {
      record_visit(tab, "Cajual", found)
    }

    if visit is :saved_before_the_signal_went { tab.set_network(:offline) }
    open_report(tab)
    expect tab.has_text(css("dialog"), "The second visit adds")
      == (found > 0 and visit is not :unseen)
    type_report(tab, counted, 30 - counted)
    for button in ["Remove group 1", "Send report"] { tab.click(button) }
    if visit is :unseen {
      tab.set_network(:ok)
      wait(1m)
      tab.click("Send mine anyway")
    }

    // It isn't asked about a figure that the board could never have.
    is_possible = counted + found <= 30
    expect (question(tab) is not none) == (found > 0 and counted > 20 and is_possible)
    if question(tab) is some(asked) {
      expect asked.contains("would then count {counted + found} ")
      tab.click("Count {counted + found}")
    }

    tab.set_network(:ok)
    wait(1m)
    expect crew.row("Cajual").progress.counted == found + if is_possible { counted } else { 20 }
  })
}
