// The stages of the Purus's trip that scenes start from, and a way to get to a later day.
import test_tabs { BrowserTab }
import time { Date }
import server/scenarios { wait }
import ../share/trip { march, purus }
import ./crew { Crew, set_up_purus }

// A scene starts on March 1, just after five in the morning. `at` is the time of day in Manaus,
// which is four hours behind UTC.
pub fn wait_until(day: Date, at: Duration = 6h) { wait(day.start_of_day() + 4h + at - Clock.now()) }

// ## With one date for each settlement's absent

// The best use of three days catches 17: Dourado on March 10, Cajual on the 12th and Bacuri on the
// 14th. That leaves no day for Ariá.
pub fn report_all(take crew: Crew) -> Crew {
  crew.report("Ariá", 7, 5, march(15))
  crew.report("Bacuri", 12, 8, march(14))
  crew.report("Cajual", 23, 7, march(12))
  crew.report("Dourado", 38, 2, march(4))
  crew
}

// The stops are approved for March 10, 12 and 14, and it's now that day in March.
pub fn under_way(today: Int) -> Crew {
  crew = report_all(set_up_purus())
  crew.admin.send(crew.approval(["Dourado", "Cajual", "Bacuri"]))
  wait_until(march(today))
  crew
}

// ## With the absent in groups

// Of the 26 absent, Bacuri has one home on April 9, and one nobody knows when.
pub fn in_groups(spare_days: Int = 4) -> Crew {
  crew = set_up_purus()
  crew.set_trip(purus(spare_days))
  crew.report("Dourado", 38, 2, march(4))
  crew.report_groups("Cajual", 20, 10, [(4, 11), (6, 13)])
  crew.report_groups("Bacuri", 11, 9, [(7, 13), (1, 40), (1, 0)])
  crew.report("Ariá", 7, 5, march(15))
  crew
}

// The stops catch 19 of the 26 absent: Dourado on March 10, Cajual on the 13th and Bacuri on the
// 15th.
pub fn planned() -> Crew {
  crew = in_groups()
  crew.approve_suggestion()
  crew
}

// It's March 13, the day of Cajual's stop, and Ana has her board open.
pub fn at_cajual() -> (Crew, BrowserTab) {
  crew = planned()
  wait_until(march(13))
  tab = crew.ana.open_tab(crew.address("board"))
  (crew, tab)
}
