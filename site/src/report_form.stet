// The form in which a team reports on a settlement, or corrects its report.
import editing { Draft }
import widgets/dialog
import ../../share/census { Count, Note, Tally }
import ../../share/dispatch { Entry }
import ../../share/trip { Day }
import ../../src/board { BoardRow }
import ./figures { households, short_date }
import ./layout { Field }

// A report as the form has it.
data Typed { counted: Count, absent: Count, home_on: Day? = none, note: Note = "" }

fn typed_from(tally: Tally) -> Typed {
  Typed { counted: tally.counted, absent: tally.absent, home_on: tally.home_on(), note: tally.note }
}

fn Typed.tally(self) -> Tally {
  Tally {
    counted: @counted,
    absent: @absent,
    groups: census.one_group(@absent, @home_on),
    note: @note,
  }
}

pub view ReportForm(row: BoardRow, on.send: Entry, on.cancel) {
  var draft = Draft<Typed>.blank()
    .preset((edit new) => if row.tally is some(tally) { new.set(typed_from(tally)) })
  live accounted_for = (@draft.counted.value() else 0) + (@draft.absent.value() else 0)

  fn report(typed: Typed) {
    tally = typed.tally()
    tally.check_adds_up(row.place)
    await on.send(:report(tally))
  }

  fn withdraw() {
    question = "Withdraw the report on {row.place.name}?"
    if await dialog.confirm(question, accept: "Withdraw it", is_destructive: true) {
      await on.send(:withdrawal)
    }
  }

  <form edits={edit @draft} key={row.id} on.submit={await report(form)}>
    <div class="fields pair">
      <Field
        label="Households counted"
        inputmode="numeric"
        value={edit @draft.counted}
        required
        autofocus
      />
      <Field label="Households absent" inputmode="numeric" value={edit @draft.absent} required/>
    </div>
    <Balance missing={row.place.households - @accounted_for}/>
    <div>
      <Field label="All expected home by" type="date" value={edit @draft.home_on}/>
      <small class="muted">
        "Leave it blank if nobody is absent, or nobody knows. A second stop needs a date."
      </small>
    </div>
    <Field label="Note" placeholder="Away at the fishing lakes" value={edit @draft.note}/>
    if row.stop_day is some(day)
        and not row.is_behind
        and @draft.value() is some(typed)
        and not typed.tally().is_home_by(day) {
      <p class="alert warning">
        "The stop that's approved here for {short_date(day)} wouldn't suit this report, and can't go ahead with it."
      </p>
    }
    <footer>
      if row.tally is not none {
        <button type="button" class="ghost danger apart" on.click={await withdraw()}>
          "Withdraw"
        </button>
      }
      <button type="button" on.click={on.cancel()}>"Cancel"</button>
      <button class="primary">"Send report"</button>
    </footer>
  </form>
}

// Says how the two numbers compare with the register, as they're typed.
view Balance(missing: Int) {
  <p role="status" class="status" class.success={missing == 0} class.danger={missing < 0}>
    if missing == 0 {
      "That's every household."
    } else if missing > 0 {
      "{households(missing)} still to account for."
    } else {
      "That's {households(-missing)} too many."
    }
  </p>
}
