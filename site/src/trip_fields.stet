import editing { Draft }
import ../../share/trip { Trip }
import ./layout { Field }

// The fields for a new river, or for a change to its trip.
pub view TripFields(edit draft: Draft<Trip>) {
  <div class="fields">
    <Field label="River" value={edit @draft.river} required/>
    <Field label="Home port" value={edit @draft.port} required/>
    <Field label="Turns back at km" inputmode="numeric" value={edit @draft.turn_km} required/>
    <Field label="Starts back on" type="date" value={edit @draft.leaves_on} required/>
    <Field label="Km a day downstream" inputmode="numeric" value={edit @draft.km_per_day} required/>
    <Field label="Spare days" inputmode="numeric" value={edit @draft.spare_days} required/>
  </div>
  <small class="muted">
    "Kilometers are measured upriver from the home port. Each second stop takes one spare day, and so does each day of waiting."
  </small>
}
