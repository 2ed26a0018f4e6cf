import locale
import ../../share/trip { Trip }
import ../../src/account
import ./figures { starts_back }
import ./samples { SampleBadge, river_name }

pub table Section | label: Str {
  board           | "Board"
  downriver       | "Return trip"
  logbook         | "Logbook"
  setup           | "Setup"
}

// The top of each of a river's screens.
pub view RiverHeader(id: Str, trip: Trip, is_sample: Bool, current: Section) {
  live me = Server.account.me()
  live may_set_up = @me?.role is :supervisor | :admin
  live spare_days = trip.spare_days.with_noun("spare day", "spare days")

  <title>"{river_name(trip, is_sample)}: {current.label}"</title>
  <header>
    <hgroup>
      <h1>{trip.river}<SampleBadge is_sample={is_sample}/></h1>
      <p>
        "{starts_back(trip.leaves_on)} on {locale.date(trip.leaves_on)}, from km {trip.turn_km} to {trip.port}, with {@spare_days}"
      </p>
    </hgroup>
  </header>
  <nav class="river-nav" aria-label="This river">
    for section in Section.all if @may_set_up or section is not :setup {
      <a href="/rivers/{id}/{section.name}" aria-current={if section == current { "page" }}>
        {section.label}
      </a>
    }
  </nav>
}
