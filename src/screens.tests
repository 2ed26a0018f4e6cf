// Helpers for the scenes, which read the screens and fill in their forms.
import test_tabs { BrowserTab, css }
import ../share/trip { march }

// What the table has in one column, from the top down. The first column is 1.
pub fn column(tab: BrowserTab, number: Int) -> List<Text> {
  tab.texts(css("tbody tr > :nth-child({number})"))
}

pub fn type_report(tab: BrowserTab, counted: Int, absent: Int) {
  tab.type("Households counted", "{counted}")
  tab.type("Households absent", "{absent}")
}

// Splits the absent into these groups, each of which is its households and its date.
pub fn type_groups(tab: BrowserTab, groups: [(Int, Str)]) {
  if tab.is_visible("Split into groups") { tab.click("Split into groups") }
  for i, (households, date) in groups {
    if tab.count(css(".group-row")) == i { tab.click("Add a group") }
    tab.type("Households in group {i + 1}", "{households}")
    tab.type("Group {i + 1} home by", date)
  }
}

// Opens the report's form with that button, and sends these figures.
pub fn send_report(tab: BrowserTab, button: Str, counted: Int, absent: Int) {
  tab.click(button)
  type_report(tab, counted, absent)
  tab.click("Send report")
}

// The one field of a second visit's form.
pub const found_field = "How many of those did you count?"

pub fn record_visit(tab: BrowserTab, name: Str, found: Int) {
  tab.click("Record visit {name}")
  tab.type(found_field, "{found}")
  tab.click("Send")
}

// Fills in the position's form, at the same speed, and sends it.
pub fn give_position(tab: BrowserTab, km: Int, sails_on: Int) {
  tab.click("Give the boat's position")
  tab.type("Moored tonight at km", "{km}")
  tab.type("Sails on", "{march(sails_on)}")
  tab.click("Save the position")
}
