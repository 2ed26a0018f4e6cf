// Helpers for the scenes, which set a river up and call the server as its people would.
// `Server.FILE.NAME(…)` makes the call that the page would. A client's `send` sends it and returns
// the result, or fails as it would on the page. `post_call` returns the whole reply.
import calls { Edit, ExportCall, Seen }
import uuid
import server/scenarios { TestClient }
import ../share/basis { Booking }
import ../share/census { Place, Tally, groups_of, tally_of }
import ../share/dispatch { Dispatch, Entry }
import ../share/planner { Choice }
import ../share/trip { Day, Position, Trip, march, purus }
import ./account { signed_in }
import ./board { Board, BoardRow }
import ./people { invited }
import ./reports
import ./return_trip
import ./rivers
import ./setup { Listing }

// A river, with an admin and with Ana on its team.
pub data Crew { admin: TestClient, ana: TestClient, river_id: Text }

// With no stops, the boat passes these on March 13, 12, 11 and 10.
const four_places: List<Place> = [
  Place { name: "Ariá", km: 50, households: 12 },
  Place { name: "Bacuri", km: 150, households: 20 },
  Place { name: "Cajual", km: 250, households: 30 },
  Place { name: "Dourado", km: 380, households: 40 },
]

pub fn set_up_purus() -> Crew { set_up_river(purus()) }

// `member` is the name of the crew's `ana`.
pub fn set_up_river(trip: Trip, places: List<Place> = four_places, member: Str = "ana") -> Crew {
  admin = signed_in("admin")
  river_id = admin.send(Server.rivers.add(trip))
  admin.send(Server.setup.add_places(river_id, places))
  Crew { ana: invited(member, :team, river_id).0, admin, river_id }
}

pub fn Crew.address(self, screen: Str) -> Text { "/rivers/{@river_id}/{screen}" }

pub fn Crew.listing(self, name: Str) -> Listing {
  listings = @admin.send(Server.setup.get(@river_id)).listings
  listings.first_where(it => it.place.name == name) else panic("it isn't listed")
}

pub fn Crew.set_place(self, name: Str, place: Place) { _ = @admin.send(@placing(name, place)) }

// The call that would change that settlement, from a form that's up to date now.
pub fn Crew.placing(self, name: Str, place: Place) -> ExportCall<Place> {
  saved = @listing(name)
  seen = Seen.of(@admin.send(Server.setup.get(@river_id)).findings.get(saved.id))
  Server.setup.set_place(@river_id, saved.id, Edit.of(saved.place, place), seen: seen)
}

pub fn Crew.set_total(self, name: Str, households: Int) {
  @set_place(name, Place { ..@listing(name).place, households })
}

pub fn Crew.set_trip(self, new_trip: Trip) {
  saved = @admin.send(Server.setup.get(@river_id)).trip
  _ = @admin.send(Server.setup.set_trip(@river_id, Edit.of(saved, new_trip)))
}

pub fn Crew.board(self) -> Board { @admin.send(Server.board.get(@river_id)) }

pub fn Crew.row(self, name: Str) -> BoardRow {
  rows = @board().rows
  rows.first_where(it => it.place.name == name) else panic("it isn't on the board")
}

// Its id is random, as the page's are, so that it can't pass for an earlier entry.
pub fn Crew.dispatch(self, name: Str, entry: Entry) -> Dispatch {
  row = @row(name)
  id = "{uuid.v4(Random.bytes(16))}"
  Dispatch { id, follows: row.last_entry_id, river_id: @river_id, settlement_id: row.id, entry }
}

pub fn Crew.enter(self, name: Str, entry: Entry) {
  @ana.send(Server.reports.submit(@dispatch(name, entry)))
}

pub fn Crew.report(self, name: Str, counted: Int, absent: Int, home_on: Day? = none) {
  @enter(name, :report(tally_of(counted, absent, home_on)))
}

pub fn Crew.report_groups(self, name: Str, counted: Int, absent: Int, groups: [(Int, Int)]) {
  @enter(name, :report(Tally { counted, absent, groups: groups_of(groups) }))
}

// The call that would approve these stops, from a screen that's up to date now. Each waits for its
// earliest group, unless `waits` gives its name and a day in March.
pub fn Crew.approval(self, names: [Str], waits: [(Str, Int)] = []) -> ExportCall<()> {
  choices = names.map(name => {
    row = @row(name)
    asked = waits.first_where(it => it.0 == name).map(it => march(it.1))
    Choice { id: row.id, waits_for: asked else (row.tally?.groups.first()?.home_on else march(1)) }
  })

  Server.return_trip.approve(@river_id, Seen.of(@board().plan.basis), choices)
}

pub fn Crew.approve_suggestion(self) {
  plan = @board().plan
  @admin.send(Server.return_trip.approve(@river_id, Seen.of(plan.basis), plan.suggested))
}

// Each is a stop's settlement, its day in March, and what it catches.
fn Crew.describe(self, stops: [Booking]) -> List<Text> {
  rows = @board().rows
  stops.map(stop => {
    row = rows.first_where(it => it.id == stop.id) else never
    "{row.place.name} {stop.day.day}: {stop.caught}"
  })
}

pub fn Crew.suggested(self) -> List<Text> {
  plan = @board().plan
  @describe(plan.basis.bookings_at(plan.suggested))
}

pub fn Crew.approved(self) -> List<Text> { @describe(@board().plan.basis.booked) }

// The day in March of each settlement's stop, or 0. Like `River.stop_days`, it goes downstream.
pub fn Crew.stop_days(self) -> List<Int> {
  @board().rows.reversed().map(it => Int(it.stop_day?.day else 0))
}

// The call that would give this position, once its warning has been read.
pub fn Crew.positioning(self, km: Int, sails_on: Day, km_per_day: Int = 100) -> ExportCall<()> {
  position = Position { km, sails_on, km_per_day }
  warned_of = @admin.send(Server.return_trip.try_position(@river_id, position))
  Server.return_trip.set_position(@river_id, position, warned_of)
}
