// The form in which a team reports on a settlement, or corrects its report.
import editing { Draft }
import page
import widgets/dialog
import ../../share/census { Tally }
import ../../share/dispatch { Dispatch, Entry }
import ../../src/board { BoardRow }
import ../../src/reports
import ./figures { households }
import ./layout { Field }

pub view ReportDialog(river_id: Text, row: BoardRow, on.close) {
  // This stays as it was when the form opened, so a report that comes in meanwhile isn't undone.
  var opened = row
  var draft =
    Draft<Tally>.blank().preset((edit new) => if @opened.tally is some(tally) { new.set(tally) })
  live accounted_for = (@draft.counted.value() else 0) + (@draft.absent.value() else 0)

  fn send(entry: Entry) {
    sent = Dispatch {
      id: page.uuid(),
      follows: @opened.last_entry_id,
      river_id,
      settlement_id: row.id,
      entry,
    }

    await Server.reports.file(sent)
    await on.close()
  }

  fn report(tally: Tally) {
    tally.check_adds_up(row.place)
    await send(:report(tally))
  }

  fn withdraw() {
    question = "Withdraw the report on {row.place.name}?"
    if await dialog.confirm(question, accept: "Withdraw it", is_destructive: true) {
      await send(:withdrawal)
    }
  }

  <dialog.AlertDialog aria-label="Report" on.close={on.close()}>
    <hgroup>
      <h2>{row.place.name}</h2>
      <p>"Km {row.place.km}, with {households(row.place.households)} on the register"</p>
    </hgroup>
    <form edits={edit @draft} key={row.id} on.submit={await report(form)}>
      <div class="fields pair">
        <Field
          label="Households counted"
          inputmode="numeric"
          value={edit @draft.counted}
          required
          autofocus
        />
        <Field label="Households absent" inputmode="numeric" value={edit @draft.absent} required/>
      </div>
      <Balance missing={row.place.households - @accounted_for}/>
      if @draft.absent.value() != 0 {
        <div>
          <Field label="All expected home by" type="date" value={edit @draft.home_on}/>
          <small class="muted">"Leave it blank if nobody knows. A second stop needs a date."</small>
        </div>
      }
      <Field label="Note" placeholder="Away at the fishing lakes" value={edit @draft.note}/>
      <footer>
        if row.tally is not none {
          <button type="button" class="ghost danger apart" on.click={await withdraw()}>
            "Withdraw"
          </button>
        }
        <button type="button" on.click={on.close()}>"Cancel"</button>
        <button class="primary">"Send report"</button>
      </footer>
    </form>
  </dialog.AlertDialog>
}

// Says how the two numbers compare with the register, as they're typed.
view Balance(missing: Int) {
  <p role="status" class="status" class.success={missing == 0} class.danger={missing < 0}>
    if missing == 0 {
      "That's every household."
    } else if missing > 0 {
      "{households(missing)} still to account for."
    } else {
      "That's {households(-missing)} too many."
    }
  </p>
}
