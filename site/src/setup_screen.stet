// Where a supervisor sets a river's trip, and keeps its register of settlements.
import calls { Seen }
import editing { Draft }
import fields
import icons { Icon }
import router
import time { Date }
import extra/data_table
import widgets/dialog
import widgets/toasts
import ../../share/census { Households }
import ../../share/findings { Findings }
import ../../share/pasted_places
import ../../share/trip { Trip }
import ../../src/setup { Listing, Setup }
import ./figures { describe_findings, short_date }
import ./layout { Field, Shell }
import ./river_header { RiverHeader }
import ./trip_fields { TripFields }

view SetupScreen(id: Text) at "/rivers/{id}/setup" in Shell {
  live saved = await Server.setup.get(id)

  <RiverHeader id={id} trip={@saved.trip} is_sample={@saved.is_sample} current={:setup}/>
  <div class="columns top">
    <div class="wide stack">
      <h2>"Settlements"</h2>
      <Register river_id={id} saved={@saved}/>
      <AddPlacesForm river_id={id}/>
    </div>
    <div class="stack">
      <h2>"The trip"</h2>
      <TripForm river_id={id} trip={@saved.trip}/>
      if @saved.may_remove {
        <button
          class="ghost danger"
          on.click={
            if await dialog.confirm(
              "Remove the {@saved.trip.river}?",
              detail: if @saved.is_sample {
                "It's a sample. Its reports and visits go too, including any real ones."
              } else {
                ""
              },
              accept: "Remove",
              is_destructive: true,
            ) {
              await Server.setup.remove_river(id)
              router.replace("/")
            }
          }
        >
          "Remove this river"
        </button>
      }
    </div>
  </div>
}

view TripForm(river_id: Text, trip: Trip) {
  var draft = Draft.of(trip)

  <form
    class="card"
    edits={edit @draft}
    key={river_id}
    on.submit={
      await Server.setup.set_trip(river_id, form)
      toasts.show("The trip is saved.", kind: :success)
    }
  >
    <TripFields draft={edit @draft}/>
    <small class="muted">
      "An approved stop that no longer fits the trip is called off. If the boat starts late or changes speed on the way back, give its position on the Return trip screen."
    </small>
    <footer><button>"Save the trip"</button></footer>
  </form>
}

view AddPlacesForm(river_id: Text) {
  fn add(lines: Text) {
    await Server.setup.add_places(river_id, pasted_places.read(lines))
  }

  <form
    class="card"
    key={river_id}
    on.submit={
      await add(form)
      form.reset()
    }
  >
    <label>
      "Settlements to add"
      <textarea
        name="lines"
        aria-label="Settlements to add"
        rows="3"
        placeholder="Boa Vista, 120, 34"
        required
      ></textarea>
      <small>
        "One to a line: name, km from the port, households. You can paste those three columns from a spreadsheet."
      </small>
    </label>
    <footer><button class="primary">"Add settlements"</button></footer>
  </form>
}

data RegisterRow { id: Text, name: Text, km: Int, households: Int }

RegisterRow is fields.Fields

view Register(river_id: Text, saved: Setup) {
  live rows = saved.listings.map(it => RegisterRow {
    id: it.id,
    name: it.place.name,
    km: it.place.km,
    households: it.place.households,
  })

  live columns = [
    data_table.column("name", "Settlement"),
    data_table.column("km", "Km"),
    data_table.column("households", "Households"),
    data_table.actions_column("Change", width: 104),
  ]
  live table = data_table.table(@rows, row => row.id, @columns, default_sort: "km")

  <data_table.Table table={@table} label="Settlements" empty="Add the river's settlements below.">
    view cell(row, field) {
      if field != "actions" {
        "{@table.cell_text(row, field)}"
      } else if saved.listings.first_where(it => it.id == row.id) is some(listing) {
        <PlaceButtons
          river_id={river_id}
          listing={listing}
          findings={copy saved.findings.get(row.id)}
          today={saved.today}
        />
      }
    }
  </data_table.Table>
  if @table.page_count > 1 { <data_table.Footer table={@table}/> }
}

view PlaceButtons(river_id: Text, listing: Listing, findings: Findings?, today: Date) {
  live name = listing.place.name
  live decision = calls.deciding_on(listing)
  var is_editing = false

  <button class="ghost icon small" aria-label="Edit {@name}" on.click={@is_editing = true}>
    <Icon name={icons.pencil}/>
  </button>
  <button
    class="ghost icon small"
    aria-label="Remove {@name}"
    on.click={
      if await dialog.confirm("Remove {@name}?", accept: "Remove", is_destructive: true) {
        await Server.setup.remove_place(river_id, @decision.seen)
      }
    }
  >
    <Icon name={icons.trash}/>
  </button>
  if @is_editing {
    <PlaceDialog
      river_id={river_id}
      listing={listing}
      findings={findings}
      today={today}
      on.close={@is_editing = false}
    />
  }
}

view PlaceDialog(river_id: Text, listing: Listing, findings: Findings?, today: Date, on.close) {
  var draft = Draft.of(listing.place)
  live new_total = if @draft.households.value() != listing.place.households {
    @draft.households.value()
  } else {
    none
  }

  live decision = calls.deciding_on(findings)

  <dialog.Dialog aria-label="Edit a settlement" on.close={on.close()}>
    <h2>{listing.place.name}</h2>
    <form
      edits={edit @draft}
      key={listing.id}
      on.submit={
        // allow(unchecked-edit): a report that comes in meanwhile has no bearing on a new name or km.
        seen = if @new_total is none { Seen.of(findings) } else { @decision.seen }
        await Server.setup.set_place(river_id, listing.id, form, seen: seen)
        on.close()
      }
    >
      <Field label="Name" value={edit @draft.name} required/>
      <Field label="Km from the port" inputmode="numeric" value={edit @draft.km} required/>
      <Field
        label="Households on the register"
        inputmode="numeric"
        value={edit @draft.households}
        required
      />
      if findings is some(reported) and @new_total is some(total) {
        <TotalPreview findings={reported} total={total} today={today}/>
      }
      <footer>
        <button type="button" on.click={on.close()}>"Cancel"</button>
        <button class="primary">"Save the settlement"</button>
      </footer>
    </form>
  </dialog.Dialog>
}

// What a new total would make of the absent and their stop, or why it would be refused.
view TotalPreview(findings: Findings, total: Households, today: Date) {
  live preview = preview_of(findings, total, today)

  <div role="status" class="alert stack preview" class.warning={@preview.is_warning}>
    for line in @preview.lines { <p>{line}</p> }
  </div>
}

data Preview { lines: List<Text>, is_warning: Bool = false }

fn preview_of(findings: Findings, total: Households, today: Date) -> Preview {
  corrected = findings.with_total(total, today) catch refusal {
    return Preview { lines: [refusal.message], is_warning: true }
  }

  tally = corrected.tally
  absent = "That would leave {tally.counted} counted and {describe_findings(corrected)}."
  (some(day), none) = (findings.stop_day, findings.found) else return Preview { lines: [absent] }
  is_called_off = corrected.stop_day is none
  fate = if is_called_off {
    "be called off"
  } else {
    "catch {tally.home_by(day)} of {tally.absent}"
  }

  Preview {
    lines: [absent, "The stop on {short_date(day)} would {fate}."],
    is_warning: is_called_off,
  }
}
