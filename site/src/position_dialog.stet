// The dialog in which a supervisor says where the boat is on its way back.
import locale
import widgets/dialog
import widgets/toasts
import ../../share/trip { Position }
import ../../src/board { Board }
import ../../src/return_trip
import ./figures { short_date }
import ./layout { Field }

pub view PositionDialog(shown: Board, on.save, on.close) {
  fn save(position: Position) {
    lost = await Server.return_trip.try_position(shown.id, position)
    if not lost.is_empty() {
      is_sure = await dialog.confirm(
        "Call off {lost.size.with_noun("stop", "stops")}?",
        detail: "This position calls off {locale.list(lost.map(it => "{it.name} on {short_date(it.day)}"))}.",
        accept: "Save and call off",
        decline: "Go back",
        is_destructive: true,
      )
      if not is_sure { return }
    }

    await Server.return_trip.set_position(shown.id, position, lost)
    toasts.show("The position is saved.", kind: :success)
    await on.save()
  }

  <dialog.AlertDialog aria-label="The boat's position" on.close={on.close()}>
    <hgroup>
      <h2>"The boat's position"</h2>
      <p>
        "If it's on time at a stop, nothing changes. Otherwise the timetable runs on from here. Lost days move the arrival, and use no spare day."
      </p>
    </hgroup>
    // allow(unchecked-edit): a position is a new sighting, which replaces the last one whole.
    <form key={shown.id} on.submit={await save(form)}>
      <Field label="Moored tonight at km" name="km" inputmode="numeric" required autofocus/>
      <div class="fields">
        <Field
          label="Sails on"
          name="sails_on"
          type="date"
          value={shown.today.plus_days(1)}
          required
        />
        <Field
          label="Km a day from there"
          name="km_per_day"
          inputmode="numeric"
          value={shown.plan.basis.route.km_per_day}
          required
        />
      </div>
      <footer>
        <button type="button" on.click={on.close()}>"Cancel"</button>
        <button class="primary">"Save the position"</button>
      </footer>
    </form>
  </dialog.AlertDialog>
}
