// The return trip. A supervisor tries stops here and approves them, and a team reads where to stop.
import calls
import icons { Icon }
import locale
import widgets/toasts
import ../../share/planner { Choice }
import ../../src/account
import ../../src/board { Board }
import ../../src/return_trip
import ./entry_dialog { EntryDialog }
import ./figures { days, short_date }
import ./itinerary { Itinerary }
import ./layout { Shell }
import ./position_dialog { PositionDialog }
import ./river_header { RiverHeader }
import ./timeline { Timeline }

// Until a supervisor chooses, a plan that awaits approval opens on the suggestion, and any other on
// the approved stops.
type Showing = opening | approved | ticked(List<Choice>)

// Returns none for the approved stops.
fn proposal_for(showing: Showing, shown: Board, may_approve: Bool) -> List<Choice>? {
  match showing {
    :opening if may_approve and shown.plan.awaits_approval => shown.plan.suggested
    :opening | :approved => none

    // A report may take away a group that a ticked stop was waiting for.
    :ticked(choices) =>
      choices.filter_map(it => itinerary.choice_by(shown.plan.basis, it.id, it.waits_for))
  }
}

view ReturnScreen(id: Text) at "/rivers/{id}/downriver" in Shell {
  live shown = await Server.board.get(id)
  live me = await Server.account.me()
  live may_approve = @me.role is not :team

  var showing = Showing.opening
  live proposal = proposal_for(@showing, @shown, @may_approve)
  live choices = @proposal else itinerary.approved_choices(@shown.plan.basis)
  live laid_out = itinerary.lay_out(@shown, @proposal)
  var open_id: Text? = none
  var is_giving_position = false

  // Changes one settlement's stop, and keeps what the others wait for.
  fn choose(settlement_id: Text, choice: Choice?) {
    var changed = @choices.filter(other => other.id != settlement_id)
    if choice is some(stop) { changed.push(stop) }
    @showing = :ticked(changed)
  }

  <RiverHeader id={id} trip={@shown.trip} is_sample={@shown.is_sample} current={:downriver}/>
  <div class="return-trip">
    <aside class="card stack plan" aria-label="The plan">
      <Summary shown={@shown} laid_out={@laid_out} is_proposal={@proposal is not none}/>
      if @may_approve {
        <Decision shown={@shown} laid_out={@laid_out} proposal={@proposal} showing={edit @showing}/>
      } else if @shown.plan.awaits_approval {
        <p class="alert warning">
          "A new plan awaits a supervisor's approval, so these stops may change."
        </p>
      }
      if @may_approve and @shown.today >= @shown.trip.leaves_on {
        <button on.click={@is_giving_position = true}>
          <Icon name={icons.map_pin}/>"Give the boat's position"
        </button>
      }
      if @proposal is none and @shown.approved is some(approved) {
        <small class="muted">
          "Approved by {approved.name} on {locale.moment_date(approved.at)}."
        </small>
        <button class="ghost small" on.click={Window.print()}>
          <Icon name={icons.printer}/>"Print for the boat"
        </button>
      }
    </aside>
    <Timeline
      shown={@shown}
      laid_out={@laid_out}
      choices={@choices}
      may_tick={@may_approve}
      on.choose={choose(value.0, value.1)}
      on.open={@open_id = value}
    />
  </div>
  if @is_giving_position {
    <PositionDialog
      shown={@shown}
      on.save={
        @is_giving_position = false
        @showing = :opening
      }
      on.close={@is_giving_position = false}
    />
  }
  if @shown.rows.first_where(row => row.id == @open_id) is some(row) {
    <EntryDialog
      key={row.id}
      river_id={id}
      row={row}
      today={@shown.today}
      on.close={@open_id = none}
    />
  }
}

fn is_suggestion(shown: Board, laid_out: Itinerary) -> Bool {
  laid_out.bookings == shown.plan.basis.bookings_at(shown.plan.suggested)
}

view Summary(shown: Board, laid_out: Itinerary, is_proposal: Bool) {
  live stops = laid_out.legs.filter(leg => leg.is_under_way) + laid_out.stops_ahead()
  live caught = @stops.sum(leg => leg.caught())
  live absent = shown.rows.sum(row => row.progress.absent)
  live spare_days = shown.trip.spare_days

  <h2>
    if not is_proposal {
      "Approved stops"
    } else if is_suggestion(shown, laid_out) {
      "Suggested stops"
    } else {
      "Your choice of stops"
    }
  </h2>
  if @stops.is_empty() {
    <p class="catch">"No stops ahead"</p>
  } else {
    <p class="catch">
      <strong>"{@caught}"</strong>
      " of the {@absent} still absent, in {@stops.size.with_noun("stop", "stops")}"
    </p>
  }
  <div class="spare-days" aria-hidden="true">
    for i, use in laid_out.days key i {
      <span class="day-{use.name}" class.over={i >= @spare_days}></span>
    }
  </div>
  <dl class="facts">
    <div>
      <dt><i class="day-stop"></i>"Stopping"</dt>
      <dd>{days(laid_out.days.count(it => it is :stop))}</dd>
    </div>
    <div>
      <dt><i class="day-wait"></i>"Waiting"</dt>
      <dd>{days(laid_out.days.count(it => it is :wait))}</dd>
    </div>
    <div>
      <dt><i class="day-free"></i>"Still spare"</dt>
      <dd>{days(laid_out.days.count(it => it is :free))}</dd>
    </div>
    <div><dt>"Back at {shown.trip.port}"</dt><dd>{short_date(laid_out.ends_on)}</dd></div>
  </dl>
}

view Decision(shown: Board, laid_out: Itinerary, proposal: List<Choice>?, edit showing: Showing) {
  live booked = shown.plan.basis.booked
  live decision = calls.deciding_on(shown.plan.basis)
  live days_over = laid_out.trip_days_used - shown.trip.spare_days
  live runs_over = @days_over > 0 and not laid_out.bookings.is_empty()

  // If there's news, the approved stops have to be approved again to say that it has been seen.
  fn approve() {
    match proposal {
      some(choices) => await Server.return_trip.approve(shown.id, @decision.seen, choices)
      none => await Server.return_trip.keep_stops(shown.id, @decision.seen)
    }

    @showing = :opening
    toasts.show("Approved. The team will see it when they next connect.", kind: :success)
  }

  if @runs_over {
    <p role="alert" class="alert danger">
      "That's {days(@days_over)} more than the boat can spare."
    </p>
  }
  if proposal is not none or shown.plan.awaits_approval {
    <button class="primary" disabled={@runs_over} on.click={await approve()}>
      if laid_out.bookings.is_empty() { "Approve with no stops" } else { "Approve these stops" }
    </button>
  }
  if not is_suggestion(shown, laid_out) {
    <button on.click={@showing = :ticked(shown.plan.suggested)}>"Use the suggestion"</button>
  }
  if laid_out.bookings != @booked and not @booked.is_empty() {
    <button
      class="ghost"
      on.click={@showing = if shown.plan.awaits_approval { :approved } else { :opening }}
    >
      "Keep the approved stops"
    </button>
  }
}
