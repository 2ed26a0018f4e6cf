import locale
import ../../share/trip { Trip }

pub table Section | label: Str {
  setup           | "Setup"
}

// The top of each of a river's screens.
pub view RiverHeader(id: Str, trip: Trip, current: Section) {
  <title>"{trip.river}: {current.label}"</title>
  <header>
    <hgroup>
      <h1>{trip.river}</h1>
      <p>
        "Starts back on {locale.date(trip.leaves_on)}, from km {trip.turn_km} to {trip.port}, with {trip.spare_days.with_noun("spare day", "spare days")}"
      </p>
    </hgroup>
  </header>
  <nav class="river-nav" aria-label="This river">
    for section in Section.all {
      <a href="/rivers/{id}/{section.name}" aria-current={if section == current { "page" }}>
        {section.label}
      </a>
    }
  </nav>
}
