// How a team's entries change a river.
part of river

// Returns false if the river already has this entry.
pub fn River.file(edit self, sent: Dispatch, stamp: Stamp) -> Bool {
  claim @is_fieldwork_on(old self)
  claim every i, settlement in @settlements {
    settlement.id == sent.settlement_id or settlement == (old @settlements)[i]
  }

  at = @position(sent.settlement_id)
  saved = @settlements[at]
  if sent.id.is_empty() { fail calls.invalid("That entry has no id.") }
  if sent.id == saved.last_entry_id { return false }
  if sent.follows != saved.last_entry_id {
    fail calls.invalid("Someone else has reported on {saved.place.name} since you wrote this.")
      .with_code(dispatch.overtaken)
  }

  today = trip.local_day(stamp.at)
  changed = match sent.entry {
    :report(tally) => saved.with_report(Report { tally, stamp }, today)
    :withdrawal => saved.with_report(none, today)
    :second_visit(found) => saved.with_visit(found, today)
  }

  @last_heard_at = stamp.at
  @has_news = @has_news or changed.candidate(@trip) != saved.candidate(@trip)
  @settlements[at] = Settlement { ..changed, last_entry_id: sent.id }
  true
}

// What a team reports outranks the plan, so a stop that no longer suits is called off. But one
// whose day has come has used its spare days, so it stays.
fn Settlement.with_report(self, report: Report?, today: Date) -> Settlement {
  claim if succeeds { result.report == report }

  // A report that adds up is always taken, until the day of a stop there has come.
  claim if adds_up(@place, report)
      and (@stop is none or (@stop is some(stop) and stop.found is none and today < stop.day)) {
    succeeds
  }

  if report is some(given) { given.tally.check_adds_up(@place) }
  if suits(@stop, report) { return Settlement { ..self, report } }
  if @stop?.found is not none {
    fail calls.invalid("That doesn't agree with the second visit that's recorded at {@place.name}.")
  }

  if @stop is some(stop) and stop.day <= today {
    fail calls.invalid(
      "It's too late to call off the stop at {@place.name}. Record the second visit instead, even if nobody was home."
    )
  }

  Settlement { ..@without_stop(today), report }
}

fn Settlement.with_visit(self, found: Count, today: Date) -> Settlement {
  (some(stop), some(report)) = (@stop, @report)
    else fail calls.invalid("No stop is approved at {@place.name}. Correct its report instead.")
  if today < stop.day {
    fail calls.invalid(
      "The stop at {@place.name} isn't due yet. If you were there early, correct its report instead."
    )
  }

  report.tally.check_could_find(found)
  Settlement { ..self, stop: Stop { day: stop.day, found } }
}

// Whether a team may make this of the `earlier` river. It may lose a stop, but not gain or move
// one.
pub fn River.is_fieldwork_on(self, earlier: River) -> Bool {
  @trip == earlier.trip
    and @is_sample == earlier.is_sample
    and @approval == earlier.approval
    and @settlements.size == earlier.settlements.size
    and every i, settlement in @settlements { settlement.is_fieldwork_on(earlier.settlements[i]) }
}

fn Settlement.is_fieldwork_on(self, earlier: Settlement) -> Bool {
  @id == earlier.id
    and @place == earlier.place
    and (@stop is none or @stop?.day == earlier.stop?.day)
}
