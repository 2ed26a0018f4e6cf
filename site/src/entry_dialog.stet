// The dialog in which a team reports on a settlement, or records its second visit there.
import time { Date }
import widgets/dialog
import ../../share/census { Count }
import ../../share/dispatch { Entry }
import ../../src/board { BoardRow }
import ./device_date
import ./figures { households, short_date }
import ./layout { Field }
import ./outbox
import ./report_form { ReportForm }

// A board may be days old on a boat with no signal, so this goes by the device's date too. A visit
// counts against the report, so none is due while a withdrawal is waiting to be sent.
pub fn is_visit_due(row: BoardRow, today: Date) -> Bool {
  row.stop_day is some(day)
    and (day <= today or day <= device_date.today)
    and outbox.as_entered(row).tally is not none
}

pub view EntryButton(row: BoardRow, today: Date, ...button) {
  is_due = is_visit_due(row, today)
  entered = outbox.as_entered(row)
  is_done = if is_due { entered.found is not none } else { entered.tally is not none }
  verb = if is_done { "Edit" } else if is_due { "Record visit" } else { "Report" }
  <button class="small" class.ghost={is_done} aria-label="{verb} {row.place.name}" ...>
    {verb}
  </button>
}

pub view EntryDialog(river_id: Text, row: BoardRow, today: Date, on.close) {
  live entered = outbox.as_entered(row)
  var is_visit = is_visit_due(row, today)
  var footing = outbox.footing_on(row)

  fn switch_to_report() {
    @is_visit = false
    @footing = outbox.footing_on(row)
  }

  fn send(entry: Entry) {
    outbox.post(river_id, @entered, entry, @footing)
    on.close()
  }

  <dialog.AlertDialog aria-label={row.place.name} on.close={on.close()}>
    <hgroup>
      <h2>{row.place.name}</h2>
      <p>"Km {row.place.km}, with {households(row.place.households)} on the register"</p>
    </hgroup>
    if @is_visit {
      <VisitForm
        row={@entered}
        is_due={is_visit_due(row, today)}
        on.send={send(value)}
        on.switch={switch_to_report()}
        on.cancel={on.close()}
      />
    } else {
      <ReportForm row={@entered} on.send={send(value)} on.cancel={on.close()}/>
    }
  </dialog.AlertDialog>
}

// If the visit stops being due, the form stays to say why, and keeps its count in case it's due
// again.
view VisitForm(row: BoardRow, is_due: Bool, on.send: Entry, on.switch, on.cancel) {
  var typed = ""

  fn record(found: Count) {
    row.tally?.check_could_find(found)
    await on.send(:second_visit(found))
  }

  // allow(unchecked-edit): the server refuses a dispatch if another entry has come in meanwhile.
  <form key={row.id} on.submit={await record(form)}>
    if is_due and (row.stop_day, row.tally) is (some(day), some(tally)) {
      <p>
        "Second visit, on {short_date(day)}. On the way up, the team missed {households(tally.absent)} here."
      </p>
    } else {
      <p class="alert warning" role="alert">
        "{why_no_visit(row)} If you counted anyone, correct the report instead."
        if not @typed.is_blank() { " The {@typed} that you typed hasn't been sent." }
      </p>
    }
    <div hidden={not is_due}>
      <Field
        label="How many of those did you count?"
        name="found"
        inputmode="numeric"
        value={row.found.map(found => "{found}") else ""}
        on.input={@typed = value}
        required
        autofocus
      />
    </div>
    <footer>
      <button type="button" class="ghost apart" on.click={on.switch()}>"Correct the report"</button>
      <button type="button" on.click={on.cancel()}>"Cancel"</button>
      if is_due { <button class="primary">"Send"</button> }
    </footer>
  </form>
}

fn why_no_visit(row: BoardRow) -> Text {
  day = row.stop_day else return "The stop here was called off."
  if row.tally is none { return "The report here is being withdrawn." }
  "The stop here has moved to {short_date(day)}."
}
