// The form in which a team reports on a settlement, or corrects its report.
import calls
import editing { Draft }
import icons { Icon }
import widgets/dialog
import ../../share/census { Count, Group, Households, Note, Tally }
import ../../share/dispatch { Entry }
import ../../share/trip { Day }
import ../../src/board { BoardRow }
import ./figures { households, short_date }
import ./layout { Field }
import ./recount

data GroupRow { key id: Int, households: Households, home_on: Day? = none }

// A report as the form has it. Until the absent are split into rows, `home_on` is for all of them.
data Typed {
  counted: Count,
  absent: Count,
  home_on: Day? = none,
  rows: List<GroupRow> = [],
  note: Note = "",
}

fn typed_from(tally: Tally) -> Typed {
  var typed = Typed { counted: tally.counted, absent: tally.absent, note: tally.note }
  if tally.groups is [only] {
    typed.home_on = only.home_on
  } else {
    for id, group in tally.groups {
      typed.rows.push(GroupRow { id, households: group.households, home_on: group.home_on })
    }
  }

  typed
}

fn Typed.tally(self) -> Tally {
  groups = if @rows.is_empty() {
    census.one_group(@absent, @home_on)
  } else {
    @rows.map(row => Group { households: row.households, home_on: row.home_on })
  }

  Tally { counted: @counted, absent: @absent, groups, note: @note }
}

pub view ReportForm(row: BoardRow, on.send: Entry, on.cancel) {
  var draft = Draft<Typed>.blank()
    .preset((edit new) => if row.tally is some(tally) { new.set(typed_from(tally)) })
  live accounted_for = (@draft.counted.value() else 0) + (@draft.absent.value() else 0)

  fn report(typed: Typed) {
    tally = typed.tally()
    tally.check_adds_up(row.place)
    joined = tally.joined()
    if row.found is some(found) and joined.absent < found {
      fail calls.invalid("The second visit found {found} of the absent, so there can't be fewer.")
    }

    if await recount.confirm(row, joined) { await on.send(:report(joined)) }
  }

  fn withdraw() {
    question = "Withdraw the report on {row.place.name}?"
    if await dialog.confirm(question, accept: "Withdraw it", is_destructive: true) {
      await on.send(:withdrawal)
    }
  }

  <form edits={edit @draft} key={row.id} on.submit={await report(form)}>
    if row.found is some(found) and found > 0 {
      <p class="alert">
        "These figures are from the way up. The second visit adds {found} to the counted, so leave those out here."
      </p>
    }
    <div class="fields pair">
      <Field
        label="Households counted"
        inputmode="numeric"
        value={edit @draft.counted}
        required
        autofocus
      />
      <Field label="Households absent" inputmode="numeric" value={edit @draft.absent} required/>
    </div>
    <Balance missing={row.place.households - @accounted_for}/>
    <WhenHome draft={edit @draft}/>
    <Field label="Note" placeholder="Away at the fishing lakes" value={edit @draft.note}/>
    if @draft.value() is some(typed) and stop_warning(row, typed.tally()) is some(warning) {
      <p class="alert warning">{warning}</p>
    }
    <footer>
      if row.tally is not none {
        <button type="button" class="ghost danger apart" on.click={await withdraw()}>
          "Withdraw"
        </button>
      }
      <button type="button" on.click={on.cancel()}>"Cancel"</button>
      <button class="primary">"Send report"</button>
    </footer>
  </form>
}

// What a corrected report would cost the settlement's stop, until its visit is recorded.
fn stop_warning(row: BoardRow, corrected: Tally) -> Text? {
  day = try row.stop_day
  if row.found is not none { return none }
  home = corrected.home_by(day)
  if home == 0 and row.is_behind {
    return "Nobody would be home for the stop on {short_date(day)}, and it's too late to call that off. Record the second visit instead."
  }

  if home == 0 {
    return "The stop that's approved here for {short_date(day)} wouldn't suit this report, and can't go ahead with it."
  }

  earlier = try row.tally?.home_by(day)
  if home >= earlier { return none }
  "Only {households(home)} would be home for the stop that's approved here for {short_date(day)}, down from {earlier}. The stop keeps its day."
}

// One date for all of the absent, or a row for each group of them. A date moves between the two,
// since one that's out of sight could block the report.
view WhenHome(edit draft: Draft<Typed>) {
  live grouped = @draft.rows.sum(row => Int(row.households.value() else 0))

  fn add_row() { @draft.rows.add().id.set(Random.below(1 << 50)) }

  fn split() {
    add_row()
    add_row()
    @draft.rows[0].home_on.set(@draft.home_on.value())
    @draft.home_on.set(none)
  }

  fn remove_row(at: Int) {
    _ = @draft.rows.remove(at)
    if @draft.rows.size == 1 {
      @draft.home_on.set(@draft.rows[0].home_on.value())
      @draft.rows.clear()
    }
  }

  if @draft.rows.is_empty() {
    <div>
      <Field label="All expected home by" type="date" value={edit @draft.home_on}/>
      <small class="muted">
        "Leave it blank if nobody is absent, or nobody knows. A second stop needs a date."
      </small>
    </div>
    <div>
      <button type="button" class="small" on.click={split()}>"Split into groups"</button>
    </div>
  } else {
    for i, row in @draft.rows {
      <div class="group-row">
        <Field
          label="Households"
          aria-label="Households in group {i + 1}"
          inputmode="numeric"
          value={edit @draft.rows[i].households}
          required
        />
        <Field
          label="Home by"
          aria-label="Group {i + 1} home by"
          type="date"
          value={edit @draft.rows[i].home_on}
        />
        <button
          type="button"
          class="ghost icon"
          aria-label="Remove group {i + 1}"
          on.click={remove_row(i)}
        >
          <Icon name={icons.x}/>
        </button>
      </div>
    }
    <GroupBalance grouped={@grouped} absent={@draft.absent.value() else 0}/>
    <div><button type="button" class="small" on.click={add_row()}>"Add a group"</button></div>
    <small class="muted">
      "Leave a date blank if nobody knows it. Groups with the same date are joined, and there can be up to {census.max_groups}."
    </small>
  }
}

view GroupBalance(grouped: Int, absent: Int) {
  <p role="status" class="status" class.success={grouped == absent} class.danger={grouped > absent}>
    if grouped == absent {
      "The groups add up to the {absent} absent."
    } else if grouped < absent {
      "{absent - grouped} of the {absent} absent still to put in a group."
    } else {
      "The groups have {grouped - absent} more than the {absent} absent."
    }
  </p>
}

// Says how the two numbers compare with the register, as they're typed.
view Balance(missing: Int) {
  <p role="status" class="status" class.success={missing == 0} class.danger={missing < 0}>
    if missing == 0 {
      "That's every household."
    } else if missing > 0 {
      "{households(missing)} still to account for."
    } else {
      "That's {households(-missing)} too many."
    }
  </p>
}
