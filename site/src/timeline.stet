// The return trip as a list, from where the boat turns down to its port.
import locale
import time { Date }
import ../../share/planner { Choice }
import ../../share/trip { Mooring, Trip }
import ../../src/board { Board }
import ./entry_dialog { EntryButton, is_visit_due }
import ./figures { days, describe_groups, short_date }
import ./itinerary { Itinerary, Leg }

// `on.choose` gets a settlement's id, and the stop to make there, if any. `on.open` gets the id of
// one whose second visit is to be recorded.
pub view Timeline(
  shown: Board,
  laid_out: Itinerary,
  choices: List<Choice>,
  may_tick: Bool,
  on.choose: (Text, Choice?),
  on.open: Text,
) {
  live moored = shown.plan.basis.last_position()
  live legs_above = @moored.map(last => legs_above_mooring(laid_out.legs, last))

  <ol class="timeline" aria-label="The way down">
    <Terminus day={shown.trip.leaves_on} name="Turn back" km={shown.trip.turn_km}/>
    for i, leg in laid_out.legs {
      if i == @legs_above { <Moored mooring={@moored} trip={shown.trip}/> }
      <li
        class="leg"
        class.stop={leg.stop_day is not none}
        class.behind={leg.row.is_behind and not leg.is_under_way}
      >
        <When day={if leg.stop_day is none { leg.arrives_on } else { leg.stop_day }}/>
        <span class="node node-{leg.row.standing.name}"></span>
        <div class="what">
          <div>
            <h3>"{leg.row.place.name} "<small>"km {leg.row.place.km}"</small></h3>
            <p class="finding">{finding(leg, shown.plan.basis.route)}</p>
            if leg.stop_day is not none { <p class="catches">{catches(leg)}</p> }
            if remark(leg, shown.today) is some(text) { <p class="remark">{text}</p> }
            if may_tick and choices.first_where(it => it.id == leg.id) is some(choice) {
              <GroupPicker leg={leg} choice={choice} on.choose={on.choose((leg.id, value))}/>
            }
          </div>
          if is_visit_due(leg.row, shown.today) {
            <EntryButton row={leg.row} today={shown.today} on.click={on.open(leg.id)}/>
          }
          if may_tick and leg.candidate is not none {
            <label class="tick">
              <input
                type="checkbox"
                aria-label="Stop at {leg.row.place.name}"
                checked={leg.stop_day is not none}
                on.change={
                  earliest = itinerary.choice_by(shown.plan.basis, leg.id, none)
                  on.choose((leg.id, if checked { earliest } else { none }))
                }
              />
              "Stop"
            </label>
          } else if leg.stop_day is not none and not is_visit_due(leg.row, shown.today) {
            <span class="badge primary">"Stop"</span>
          }
        </div>
      </li>
    }
    if laid_out.legs.size == @legs_above { <Moored mooring={@moored} trip={shown.trip}/> }
    <Terminus day={laid_out.ends_on} name={shown.trip.port} km={0}/>
  </ol>
}

// Which group a stop waits for. A report with one date leaves nothing to choose.
view GroupPicker(leg: Leg, choice: Choice, on.choose: Choice) {
  (some(candidate), some(tally)) = (leg.candidate, leg.row.tally) else return

  if tally.groups.size < 2 { return }

  <label class="waits-for">
    "Waits for"
    <select
      aria-label="{leg.row.place.name} waits for"
      value={choice.waits_for}
      on.change={on.choose(Choice { id: leg.id, waits_for: value })}
    >
      for wait in candidate.waits key wait.home_on {
        <option value="{wait.home_on}">"the {short_date(wait.home_on)} group"</option>
      }
    </select>
  </label>
}

view Terminus(day: Date, name: Str, km: Int) {
  <li class="terminus">
    <When day={day}/>
    <span class="node"></span>
    <div class="what"><h3>"{name} "<small>"km {km}"</small></h3></div>
  </li>
}

// A stop that was made at the mooring's own km comes before it.
fn legs_above_mooring(legs: [Leg], mooring: Mooring) -> Int {
  last = legs.find_last_where(leg => {
    leg.row.place.km > mooring.position.km or (leg.stop_day is some(day) and day <= mooring.day)
  })

  last.map(at => at + 1) else 0
}

view Moored(mooring: Mooring?, trip: Trip) {
  Mooring { position, day, trip_days_used } = mooring else return

  <li class="terminus moored">
    <When day={day}/>
    <span class="node"></span>
    <div class="what">
      <div>
        <h3>"Moored "<small>"km {position.km}"</small></h3>
        <p>
          "Sails on {short_date(position.sails_on)} at {position.km_per_day} km a day, with {trip_days_used} of {trip.spare_days.with_noun("spare day", "spare days")} used."
        </p>
      </div>
    </div>
  </li>
}

view When(day: Date?) {
  <div class="when">
    if day is some(known) {
      <span>{short_date(known)}</span>
      <small>{locale.date(known, :short_weekday)}</small>
    }
  </div>
}

// What the team found on the way up, and so whether a stop could help.
fn finding(leg: Leg, route: Trip) -> Text {
  tally = leg.row.tally else return "No report"
  if tally.absent == 0 { return "All counted" }
  if leg.row.found is some(found) { return "Counted {found} of the {tally.absent} absent" }
  away = match tally.groups {
    [only] => "{tally.absent} absent, {only.home_on.map(day => "home by {short_date(day)}") else "and nobody knows until when"}"
    else => "{tally.absent} absent: {describe_groups(tally.groups)}"
  }

  if leg.candidate is not none or leg.row.is_behind or route.spare_days == 0 { return away }
  if tally.groups.all(it => it.home_on is none) { return away }
  last_chance = route.day_at(leg.row.place.km, route.spare_days - 1)
  "{away}. A stop here would have to be by {short_date(last_chance)}."
}

fn catches(leg: Leg) -> Text {
  verb = if leg.row.found is none { "Catches" } else { "Expected" }
  "{verb} {leg.caught()} of {leg.row.tally?.absent else 0}"
}

// What the stop costs, and how it differs from what was approved.
fn remark(leg: Leg, today: Date) -> Text? {
  var parts = List<Text>()
  if leg.length_of_wait() > 0 { parts.push("Wait here {days(leg.length_of_wait())} first.") }
  if leg.row.stop_day is some(approved) and leg.stop_day != approved {
    change = if leg.stop_day is none { "call off" } else { "move" }
    parts.push("This would {change} the stop approved for {short_date(approved)}.")
  }

  if leg.is_under_way {
    parts.push("This is today's stop.")
  } else if leg.stop_day == today and not leg.row.is_behind {
    parts.push("That's today, so once it's approved it can't be called off.")
  }

  if leg.row.was_called_off and leg.stop_day is none { parts.push("A stop here was called off.") }
  if parts.is_empty() { none } else { parts.join(" ") }
}
