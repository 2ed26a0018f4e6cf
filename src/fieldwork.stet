// How a team's entries change a river.
part of river

// Every entry comes in here. Returns false if the river already has this one.
pub fn River.take_entry(edit self, sent: Dispatch, stamp: Stamp) -> Bool {
  claim @is_fieldwork_on(old self, trip.local_day(stamp.at))
  claim every i, settlement in @settlements {
    settlement.id == sent.settlement_id or settlement == (old @settlements)[i]
  }

  // A new entry is saved as it was sent, but for joining its groups, and only over the last one
  // that its writer had seen.
  claim if succeeds and result {
    any i, settlement in @settlements {
      settlement.shows(sent) and (old @settlements)[i].last_entry_id == sent.follows
    }
  }

  claim if fails or not result { self == old self }

  // A report that adds up is taken, unless it's overtaken or the day of a stop there has come.
  claim if ids_differ(old @settlements)
      and not sent.id.is_empty()
      and sent.entry is :report(tally) {
    every settlement in old @settlements {
      if settlement.id == sent.settlement_id
          and settlement.last_entry_id == sent.follows
          and tally.counted + tally.absent == settlement.place.households
          and census.households_in(tally.groups) == tally.absent
          and tally.groups.size <= census.max_groups
          and settlement.stop?.found is none
          and (if settlement.stop is some(stop) { trip.local_day(stamp.at) < stop.day }) {
        succeeds and result == (sent.id != sent.follows)
      }
    }
  }

  at = @index_of(sent.settlement_id)
  saved = @settlements[at]
  if sent.id.is_empty() { fail calls.invalid("That entry has no id.") }
  if sent.id == saved.last_entry_id { return false }
  if sent.follows != saved.last_entry_id {
    fail calls.invalid("Someone else has reported on {saved.place.name} since you wrote this.")
      .with_code(dispatch.overtaken)
  }

  today = trip.local_day(stamp.at)
  changed = match sent.entry {
    :report(tally) => saved.with_report(Report { tally: tally.joined(), stamp }, today)
    :withdrawal => saved.with_report(none, today)
    :second_visit(found) => saved.with_visit(found, today)
  }

  @last_heard_at = stamp.at
  @has_news = @has_news or changed.candidate(@route()) != saved.candidate(@route())
  @settlements[at] = Settlement { ..changed, last_entry_id: sent.id }
  true
}

spec fn Settlement.shows(self, sent: Dispatch) -> Bool {
  @id == sent.settlement_id and @last_entry_id == sent.id and match sent.entry {
    :report(tally) => tally.joined() returns joined and @report?.tally == joined
    :withdrawal => @report is none
    :second_visit(found) => @stop?.found == found
  }
}

// What a team reports outranks the plan, so a stop that no longer suits is called off. But one
// whose day has come has used its spare days, so it stays.
fn Settlement.with_report(self, report: Report?, today: Date) -> Settlement {
  claim if succeeds { result.report == report }

  // A report that adds up is always taken, until the day of a stop there has come.
  claim if adds_up(@place, report)
      and (@stop is none or (@stop is some(stop) and stop.found is none and today < stop.day)) {
    succeeds
  }

  if report is some(given) { given.tally.check_adds_up(@place) }
  if suits(@stop, report) { return Settlement { ..self, report } }
  if @stop?.found is not none {
    fail calls.invalid("That doesn't agree with the second visit that's recorded at {@place.name}.")
  }

  if @stop is some(stop) and stop.day <= today {
    fail calls.invalid(
      "It's too late to call off the stop at {@place.name}. Record the second visit instead, even if nobody was home."
    )
  }

  Settlement { ..@without_stop(today), report }
}

fn Settlement.with_visit(self, found: Count, today: Date) -> Settlement {
  (some(stop), some(report)) = (@stop, @report)
    else fail calls.invalid("No stop is approved at {@place.name}. Correct its report instead.")
  if today < stop.day {
    fail calls.invalid(
      "The stop at {@place.name} isn't due yet. If you were there early, correct its report instead."
    )
  }

  report.tally.check_could_find(found)
  Settlement { ..self, stop: Stop { day: stop.day, found } }
}

// Whether a team may make this of the `earlier` river on that day. `State.rules` holds every
// mutation to it.
pub fn River.is_fieldwork_on(self, earlier: River, today: Date) -> Bool {
  @trip == earlier.trip
    and @mooring == earlier.mooring
    and @confirmation == earlier.confirmation
    and @listed == earlier.listed
    and @is_sample == earlier.is_sample
    and @approval == earlier.approval
    and (@has_news or not earlier.has_news)
    and @settlements.size == earlier.settlements.size
    and every i, settlement in @settlements {
      settlement.is_fieldwork_on(earlier.settlements[i], today)
    }
}

fn Settlement.is_fieldwork_on(self, earlier: Settlement, today: Date) -> Bool {
  if @id != earlier.id or @place != earlier.place { return false }
  if @trip_days_as_of_mooring != earlier.trip_days_as_of_mooring { return false }
  match (earlier.stop, @stop) {
    (none, none) => @called_off_on == earlier.called_off_on
    (none, some(_)) => false

    // A visit can be recorded or corrected from the stop's day on, but never taken back.
    (some(was), some(stop)) => stop.day == was.day
      and (stop.found == was.found or (stop.found is not none and stop.day <= today))
      and @called_off_on == earlier.called_off_on

    // A stop goes only before its day, and only if the report now has nobody to find on that day.
    (some(was), none) => was.found is none
      and today < was.day
      and not @has_someone_to_find_on(was.day)
      and @called_off_on == today
  }
}

// This doesn't call `suits`, or a slip there would change the rule along with the code.
fn Settlement.has_someone_to_find_on(self, day: Date) -> Bool {
  @report is some(report)
    and report.tally.groups.any(group => { group.home_on is some(home_on) and home_on <= day })
}
