// How far the census has come, at one settlement or at many.

// `passed_over` has no report although the boat has been by: either a settlement further up has
// one, or the boat has started back.
pub table Standing | label: Str {
  passed_over      | "Passed, no report"
  not_reached      | "No report yet"
  some_absent      | "Some absent"
  stop_approved    | "Stop approved"
  revisited        | "Visited again"
  all_counted      | "All counted"
}

pub fn Standing.has_no_report(self) -> Bool { self is :passed_over | :not_reached }

// Each household is in exactly one of these.
pub data Progress { counted: Int = 0, absent: Int = 0, unreported: Int = 0 }

pub fn Progress.households(self) -> Int { @counted + @absent + @unreported }

// Rounds down, so that it's only 100 when nobody is missing.
pub fn Progress.percent_counted(self) -> Int { @counted * 100 / max(1, @households()) }

pub fn total(parts: [Progress]) -> Progress {
  Progress {
    counted: parts.sum(it => it.counted),
    absent: parts.sum(it => it.absent),
    unreported: parts.sum(it => it.unreported),
  }
}

expect Progress { counted: 999, absent: 1 }.percent_counted() == 99
expect Progress {}.percent_counted() == 0
