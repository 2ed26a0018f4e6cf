// Scenes in which a settlement changes while a team has its dialog open.
import test_tabs { BrowserTab, css }
import server/scenarios { wait }
import ../share/census { tally_of }
import ../share/trip { march }
import ./board { type_report }
import ./crew { Crew }
import ./groups { planned }
import ./main { play }

with scenarios, test_tabs

const found_field = "How many of those did you count?"

// It's March 13, the day of Cajual's stop, and Ana has her board open.
pub fn at_cajual() -> (Crew, BrowserTab) {
  crew = planned()
  wait(12 * 24h)
  tab = crew.ana.open_tab(crew.address("board"))
  (crew, tab)
}

test "a visit's dialog says that its stop was called off, and offers the report and Cancel" {
  play(() => {
    (crew, tab) = at_cajual()
    tab.click("Record visit Cajual")
    tab.type(found_field, "10")
    crew.admin.send(crew.positioning(300, march(14)))
    wait(15s)
    expect tab.has_text(css("dialog"), "The stop here was called off")
    expect tab.has_text(css("dialog"), "The 10 that you typed hasn't been sent.")
    expect tab.count(css("dialog button")) == 2

    if each(true, false) {
      tab.click("Cancel")
    } else {
      tab.click("Correct the report")
      type_report(tab, 30, 0)
      tab.click("Send report")
      expect crew.row("Cajual").tally == tally_of(30, 0)
    }

    expect tab.count(css("dialog")) == 0 and tab.is_enabled("Edit Cajual")
  })
}

test "a form follows a corrected total, though the report that it went on from is refused" {
  play(() => {
    (crew, tab) = at_cajual()
    tab.set_network(:offline)
    tab.click("Edit Ariá")
    type_report(tab, 8, 4)
    tab.click("Send report")
    tab.click("Edit Ariá")
    type_report(tab, 9, 5)
    crew.set_total("Ariá", 14)
    tab.set_network(:ok)
    wait(1m)
    tab.click("Send report")
    expect crew.row("Ariá").tally == tally_of(9, 5, march(15)) and tab.count(css(".outbox")) == 0
  })
}

test "a visit isn't blamed on someone else when the report before it is refused meanwhile" {
  play(() => {
    (crew, tab) = at_cajual()
    tab.set_network(:offline)
    for button in ["Record visit Cajual", "Correct the report"] { tab.click(button) }
    type_report(tab, 30, 0)
    for button in ["Remove group 1", "Send report", "Record visit Cajual"] { tab.click(button) }
    tab.type(found_field, "0")
    tab.set_network(:ok)
    wait(1m)
    tab.click("Send")
    expect crew.row("Cajual").found == 0 and not tab.has_text(css("main"), "Someone else")
  })
}
