// The dialog in which a team reports on a settlement, or records its second visit there.
import page
import time { Date }
import widgets/dialog
import ../../share/census { Count }
import ../../share/dispatch { Dispatch, Entry }
import ../../src/board { BoardRow }
import ./device_date
import ./figures { households, short_date }
import ./layout { Field }
import ./outbox
import ./report_form { ReportForm }

// A board may be days old on a boat with no signal, so this goes by the device's date too. A visit
// counts against the report, so none is due while a withdrawal is waiting to be sent.
pub fn is_visit_due(row: BoardRow, today: Date) -> Bool {
  row.stop_day is some(day)
    and (day <= today or day <= device_date.today)
    and outbox.as_entered(row).tally is not none
}

pub view EntryButton(row: BoardRow, today: Date, ...button) {
  is_due = is_visit_due(row, today)
  entered = outbox.as_entered(row)
  is_done = if is_due { entered.found is not none } else { entered.tally is not none }
  verb = if is_done { "Edit" } else if is_due { "Record visit" } else { "Report" }
  <button class="small" class.ghost={is_done} aria-label="{verb} {row.place.name}" ...>
    {verb}
  </button>
}

pub view EntryDialog(river_id: Text, row: BoardRow, today: Date, on.close) {
  // This stays at the last entry from before the dialog opened, so that one that comes in meanwhile
  // isn't undone.
  var opened = outbox.as_entered(row)
  var is_visit = is_visit_due(row, today)

  // A team that has found too many households leaves the form open while the total is corrected.
  task follow_the_total {
    restart on row

    entered = outbox.as_entered(row)
    if entered.last_entry_id == @opened.last_entry_id { @opened = entered }
  }

  fn send(entry: Entry) {
    sent = Dispatch {
      id: page.uuid(),
      follows: @opened.last_entry_id,
      river_id,
      settlement_id: row.id,
      entry,
    }

    outbox.post(sent, row.place.name)
    on.close()
  }

  <dialog.AlertDialog aria-label={row.place.name} on.close={on.close()}>
    <hgroup>
      <h2>{row.place.name}</h2>
      <p>"Km {row.place.km}, with {households(row.place.households)} on the register"</p>
    </hgroup>
    if @is_visit {
      <VisitForm
        row={@opened}
        on.send={send(value)}
        on.switch={@is_visit = false}
        on.cancel={on.close()}
      />
    } else {
      <ReportForm row={@opened} on.send={send(value)} on.cancel={on.close()}/>
    }
  </dialog.AlertDialog>
}

view VisitForm(row: BoardRow, on.send: Entry, on.switch, on.cancel) {
  tally = row.tally else return
  day = row.stop_day else return

  fn record(found: Count) {
    row.tally?.check_could_find(found)
    await on.send(:second_visit(found))
  }

  // allow(unchecked-edit): the server refuses a dispatch if another entry has come in meanwhile.
  <form key={row.id} on.submit={await record(form)}>
    <p>
      "Second visit, on {short_date(day)}. On the way up, the team missed {households(tally.absent)} here."
    </p>
    <Field
      label="How many of those did you count?"
      name="found"
      inputmode="numeric"
      value={row.found}
      required
      autofocus
    />
    <footer>
      <button type="button" class="ghost apart" on.click={on.switch()}>"Correct the report"</button>
      <button type="button" on.click={on.cancel()}>"Cancel"</button>
      <button class="primary">"Send"</button>
    </footer>
  </form>
}
