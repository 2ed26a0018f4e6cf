// What has been reported and decided on a river, newest first.
import icons { Icon }
import locale
import ../../src/board
import ../../src/logbook { Event }
import ./figures { days, describe, describe_findings, short_date }
import ./layout { Shell }
import ./river_header { RiverHeader }

view LogbookScreen(id: Text, before: Text = "") at "/rivers/{id}/logbook" in Shell {
  live shown = await Server.board.get(id)

  // This isn't awaited, so that a team with no signal can still get back to its board.
  live page = Server.logbook.page(id, before)

  <RiverHeader id={id} trip={@shown.trip} is_sample={@shown.is_sample} current={:logbook}/>

  found = @page else return

  if found.lines.is_empty() {
    <p class="empty">"Reports and approvals will be listed here."</p>
  }
  <ul class="list logbook">
    for line in found.lines {
      <li>
        <EventIcon event={line.event}/>
        <div>
          <span>{wording(line.event)}</span>
          <small>"{line.by.name}, {locale.date_time(line.by.at)}"</small>
        </div>
      </li>
    }
  </ul>
  <nav class="row">
    if not before.is_empty() { <a href="/rivers/{id}/logbook">"Newest"</a> }
    if found.next is some(next) {
      <a class="end" href="/rivers/{id}/logbook?before={next}">"Older"</a>
    }
  </nav>
}

view EventIcon(event: Event) {
  match event {
    :entered(_, _) => <Icon name={icons.clipboard_list}/>
    :approved(_) => <Icon name={icons.anchor}/>
    :called_off(_) => <Icon name={icons.ban}/>
    :trip_changed(_) => <Icon name={icons.ship}/>
    :position_given(_) => <Icon name={icons.map_pin}/>
    :total_corrected(_) => <Icon name={icons.pencil}/>
  }
}

fn wording(event: Event) -> Text {
  match event {
    :entered(name, entry) => "{name}: {describe(entry)}"
    :approved([]) => "Approved the trip with no stops"
    :approved(stops) =>
      "Approved stops: {stops.map(it => "{it.name} on {short_date(it.day)}").join(", ")}"
    :called_off(stop) => "The stop at {stop.name} on {short_date(stop.day)} was called off"
    :trip_changed(trip) => "The boat starts back from km {trip.turn_km} on {short_date(trip.leaves_on)}, at {trip.km_per_day} km a day, with {days(trip.spare_days)} to spare"
    :position_given(position) => "The boat is moored at km {position.km}, and sails on {short_date(position.sails_on)} at {position.km_per_day} km a day"
    :total_corrected(change) => "{change.name}: total changed from {change.was} to {change.now}, leaving {describe_findings(change.findings)}"
  }
}
