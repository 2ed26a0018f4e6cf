// How a team's entries change a river.
part of river

// Returns false if the river already has this entry.
pub fn River.file(edit self, sent: Dispatch, stamp: Stamp) -> Bool {
  at = @position(sent.settlement_id)
  saved = @settlements[at]
  if sent.id.is_empty() { fail calls.invalid("That entry has no id.") }
  if sent.id == saved.last_entry_id { return false }
  if sent.follows != saved.last_entry_id {
    fail calls.invalid("Someone else has reported on {saved.place.name} since you wrote this.")
      .with_code(dispatch.overtaken)
  }

  changed = match sent.entry {
    :report(tally) => saved.with_report(tally, stamp)
    :withdrawal => saved.without_report()
  }

  @settlements[at] = Settlement { ..changed, last_entry_id: sent.id }
  true
}

fn Settlement.with_report(self, tally: Tally, stamp: Stamp) -> Settlement {
  tally.check_adds_up(@place)
  Settlement { ..self, report: Report { tally, stamp } }
}

fn Settlement.without_report(self) -> Settlement { Settlement { ..self, report: none } }

// Whether a team may make this of the `earlier` river.
pub fn River.is_fieldwork_on(self, earlier: River) -> Bool {
  @trip == earlier.trip
    and @settlements.size == earlier.settlements.size
    and every i, settlement in @settlements { settlement.is_fieldwork_on(earlier.settlements[i]) }
}

fn Settlement.is_fieldwork_on(self, earlier: Settlement) -> Bool {
  @id == earlier.id and @place == earlier.place
}
