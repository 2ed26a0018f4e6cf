import ../share/trip { march, purus }

// With no stops, the boat passes these on March 10, 11, 12 and 13. Their ids are their names.
fn purus_stopping_at(names: [Text]) -> River {
  var voyage = River { trip: purus() }
  for (name, km, absent, home_on) in [
    ("Dourado", 380, 2, 4),
    ("Cajual", 250, 7, 12),
    ("Bacuri", 150, 8, 14),
    ("Ariá", 50, 5, 15),
  ] {
    voyage.add_settlement(name, Place { name, km, households: 20 })
    voyage.report(name, absent, march(home_on))
  }

  voyage.stop_at(names, on(1))
  voyage
}

// These are on March 10, 12 and 14.
fn three_stops() -> River { purus_stopping_at(["Dourado", "Cajual", "Bacuri"]) }

// Unless it's told otherwise, the boat sails on the next day, at the trip's speed.
fn River.moor(edit self, km: Int, today: Int, sails_on: Int? = none, km_per_day: Int = 100) {
  position = Position { km, sails_on: march(sails_on else (today + 1)), km_per_day }
  @set_position(position, march(today))
}

fn River.suggested(self, today: Int) -> List<Text> {
  stops = @basis(march(today)).bookings_at(suggestion_for(self, today))
  stops.map(it => "{it.id} {it.day.day}")
}

test "a slowed boat keeps the stops that it has made, recorded or not" {
  var voyage = three_stops()
  if each(true, false) { voyage.enter("Cajual", :second_visit(5), today: 12) }
  voyage.moor(200, today: 13, km_per_day: 50)
  expect voyage.stop_days() == [10, 12, 0, 0] and voyage.trip_days_used(march(13)) == 2
  expect voyage.suggested(13) == ["Bacuri 15"]
  voyage.enter("Cajual", :second_visit(6), today: 13)
  expect voyage.settlements[1].stop?.found == 6
}

test "a boat that's on time keeps all of its stops" {
  var voyage = three_stops()
  voyage.moor(250, today: 12)
  expect voyage.stop_days() == [10, 12, 14, 0] and voyage.trip_days_used(march(12)) == 2
  expect voyage.suggested(12) == ["Bacuri 14"]
}

test "a stop that the boat never got to is called off, and its day is spare again" {
  var voyage = three_stops()
  voyage.moor(300, today: 12)
  expect voyage.stop_days() == [10, 0, 14, 0] and voyage.trip_days_used(march(12)) == 1
  expect voyage.suggested(12) == ["Cajual 13", "Bacuri 15"]
}

test "a position upriver of a recorded visit is refused" {
  var voyage = three_stops()
  voyage.enter("Cajual", :second_visit(0), today: 12)
  if each(true, false) { voyage.moor(250, today: 12) }
  earlier = copy voyage
  expect voyage.moor(each(251, 300), today: 12) fails e and e.message.contains("Cajual")
  expect voyage == earlier
}

test "a late start uses no spare day" {
  var voyage = three_stops()
  voyage.moor(400, today: 10, sails_on: 12)
  today = each(10, 11, 12)
  expect voyage.stop_days() == [0, 0, 14, 0] and voyage.trip_days_used(march(today)) == 0
  expect voyage.suggested(today) == ["Cajual 13", "Bacuri 15", "Ariá 17"]
}

test "a boat that's ahead of time has passed a stop, and keeps the days that it has used" {
  var voyage = three_stops()
  voyage.moor(100, today: 13)
  expect voyage.stop_days() == [10, 12, 0, 0] and voyage.trip_days_used(march(13)) == 2
  expect voyage.suggested(13).is_empty()
  expect voyage.set_trip(purus(spare_days: 1), march(13)) fails e
    and e.message == "The boat has already used 2 spare days."

  if each(true, false) {
    voyage.set_trip(purus(spare_days: 4), march(13))
    expect voyage.suggested(13) == ["Ariá 15"]
  } else {
    voyage.moor(200, today: 13)
    expect voyage.suggested(13) == ["Bacuri 14"]
  }
}

test "days of waiting stay used only if the boat got there" {
  var voyage = purus_stopping_at(["Bacuri"])
  if each(true, false) {
    voyage.moor(150, today: 13, km_per_day: 90)
    expect voyage.stop_days() == [0, 0, 14, 0] and voyage.trip_days_used(march(13)) == 2
  }

  voyage.moor(200, today: 13)
  expect voyage.stop_days() == [0, 0, 14, 0] and voyage.trip_days_used(march(13)) == 0
  expect voyage.suggested(13) == ["Bacuri 14", "Ariá 16"]
}

test "a position that's too early, beyond the turning point or sails today is refused" {
  var voyage = three_stops()
  expect voyage.moor(400, today: 9) fails e and e.message.contains("isn't due to start back")
  expect voyage.moor(401, today: 13) fails e and e.field == "km"
  sails_today = Position { km: 200, sails_on: march(13), km_per_day: 100 }
  expect voyage.set_position(sails_today, march(13)) fails e and e.field == "sails_on"
  expect voyage == three_stops()
}

test "the timetable can be redrawn until a stop's day has come, or a position is given" {
  slower = Trip { ..purus(), km_per_day: 50 }
  var voyage = three_stops()
  expect voyage.set_trip(slower, march(13)) fails e and e.message.contains("Give its position")
  voyage.set_trip(slower, march(9))

  var waiting = purus_stopping_at(["Bacuri"])
  waiting.moor(200, today: 11)
  expect waiting.set_trip(slower, march(11)) fails e and e.message.contains("Give its position")
}

test "a settlement where the boat waited before its position can't be moved or removed" {
  var voyage = purus_stopping_at(["Bacuri"])
  voyage.moor(100, today: 13)
  voyage.enter("Bacuri", :withdrawal, today: 13)
  expect voyage.remove_settlement("Bacuri") fails e and e.message.contains("waiting at Bacuri")
  expect voyage.set_place(
    "Bacuri",
    Place { name: "Bacuri", km: 10, households: 20 },
    march(13),
  ) fails _
  voyage.moor(50, today: 14)
  expect voyage.trip_days_used(march(14)) == 2
}

// ## Positions that confirm the timetable

test "a boat that's on time may stay for the last of the stops at its km" {
  var voyage = purus_stopping_at([])
  voyage.add_settlement("Curuçá", Place { name: "Curuçá", km: 250, households: 20 })
  voyage.report("Curuçá", 3, march(13))
  voyage.stop_at(["Cajual", "Curuçá"], on(1))
  (today, sails_on) = (each(11, 12, 13), each(14, 15))
  voyage.moor(250, today, sails_on: sails_on)
  expect (voyage.route() == purus()) == (sails_on == 14)
  if sails_on == 14 { expect voyage.stop_days() == [0, 12, 13, 0, 0] }
}

test "a position at a stop that the boat isn't due at yet starts a new timetable" {
  var voyage = three_stops()
  voyage.moor(250, today: 10, sails_on: 13)
  expect voyage.stop_days() == [10, 0, 14, 0]
}

test "a position that sails sooner than the last one puts it right, even at today's stop" {
  var voyage = three_stops()
  voyage.moor(250, today: 12, sails_on: 15)
  voyage.moor(250, today: 12, sails_on: 13)
  expect voyage.suggested(12) == ["Bacuri 14"]
}

test "a boat that's confirmed at its stop doesn't go back up, nor is its trip redrawn" {
  var voyage = purus_stopping_at(["Cajual"])
  voyage.add_settlement("Curuçá", Place { name: "Curuçá", km: 260, households: 20 })
  voyage.report("Curuçá", 3, march(4))
  expect voyage.candidate_ids(11).has("Curuçá")
  voyage.moor(250, today: 11)
  expect voyage.candidate_ids(11) == ["Cajual", "Bacuri", "Ariá"]
  expect voyage.set_trip(Trip { ..purus(), km_per_day: 50 }, march(11)) fails e
    and e.message.contains("Give its position")

  voyage.moor(300, today: 11)
  expect voyage.candidate_ids(11).has("Curuçá")
}

// ## Against a boat that's sailed a day at a time

// It knows nothing of timetables. `spent_at` has the km of each spare day that it has used.
// `here` is the km where it's stopping or waiting today.
type Launch {
  km: Int = 400,
  km_per_day: Int = 100,
  sails_on: Int = 10,
  spent_at: List<Int> = [],
  here: Int? = none,
}

// April 1 is day 32.
fn Settlement.stop_day(self) -> Int? { time.days_between(march(1), try @stop?.day) + 1 }

// The day goes on the next stop if the boat gets that far, or else on sailing.
fn Launch.spend_day(edit self, today: Int, settlements: [Settlement]) {
  @here = none
  if today < @sails_on { return }
  next = settlements.first_where(it => it.stop_day() is some(day) and day >= today)
  if next is some(ahead) and @km - ahead.place.km < @km_per_day {
    @spent_at.push(ahead.place.km)
    @here = ahead.place.km
  } else {
    @km -= @km_per_day
  }
}

fn stop_days_at(km: Int, settlements: [Settlement]) -> List<Int> {
  settlements.filter(it => it.place.km == km).filter_map(it => it.stop_day())
}

fn Launch.is_on_time(self, position: Position, settlements: [Settlement]) -> Bool {
  @here == position.km
    and position.km_per_day == @km_per_day
    and stop_days_at(position.km, settlements)
      .any(day => @sails_on <= position.sails_on.day <= day + 1)
}

fn Launch.moor(edit self, position: Position, today: Int, settlements: [Settlement]) {
  @here = if stop_days_at(position.km, settlements).has(today) { position.km } else { none }
  (@km, @km_per_day, @sails_on) = (position.km, position.km_per_day, position.sails_on.day)
  @spent_at.retain(km => km >= position.km)
}

// The settlements that keep their stop: it was made, or the boat can be there that day after making
// the others further up.
fn Launch.keeps(self, settlements: [Settlement], today: Int, spare_days: Int) -> List<Text> {
  var kept = List<Settlement>()
  for settlement in settlements {
    day = settlement.stop_day() else continue
    km = settlement.place.km
    var trial = copy self
    for later in today + 1..day { trial.spend_day(later, kept + [settlement]) }

    is_there = trial.sails_on <= day and km <= @km and trial.km - km < @km_per_day
    if (day <= today and km >= @km) or (is_there and trial.spent_at.size < spare_days) {
      kept.push(settlement)
    }
  }

  kept.map(it => it.id)
}

type Mark = Int where 0 <= it <= 8
type Several = Int where 0 <= it <= 3

// A position, and whether the suggestion is approved after it. With no km, it's at the next stop,
// and with no speed, it keeps the one that it had.
data Order { km: Mark?, lost_days: Several, speed: Several?, is_replanned: Bool }

fn River.home_on(self) -> Date {
  @route()
    .day_at(0, max(0, @settlements.map(it => it.route_days_on_leaving(@route())).max() else 0))
}

// There are up to two orders on each evening from March 10.
fn follow_orders(first_plan: Several, evenings: [(Order?, Order?)]) {
  plans: List<List<Text>> = [
    ["Dourado", "Cajual", "Bacuri"],
    ["Bacuri"],
    ["Cajual", "Ariá"],
    ["Dourado", "Ariá"],
  ]
  var voyage = purus_stopping_at(plans[first_plan]), launch = Launch {}
  voyage.set_trip(purus(spare_days: 6), march(1))
  for i, (first, second) in evenings {
    today = 10 + i
    var morning: Launch? = copy launch
    launch.spend_day(today, voyage.settlements)
    for given in [first, second] {
      order = given else continue
      next_stop = voyage.settlements.first_where(it => (it.stop_day() else 0) >= today)
      position = Position {
        km: order.km.map(mark => 50 * Int(mark)) else (next_stop?.place.km else 0),
        sails_on: march(today + 1 + order.lost_days),
        km_per_day: order.speed.map(speed => 40 + 30 * Int(speed)) else launch.km_per_day,
      }

      earlier = copy voyage
      voyage.set_position(position, march(today))
      if launch.is_on_time(position, earlier.settlements) {
        expect voyage.stop_days() == earlier.stop_days() and voyage.home_on() == earlier.home_on()
        expect voyage.trip_days_used(march(today)) == earlier.trip_days_used(march(today))
      } else {
        morning = none
        launch.moor(position, today, earlier.settlements)
        expect booked(voyage.settlements).map(it => it.id)
          == launch.keeps(earlier.settlements, today, 6)
        expect voyage.trip_days_used(march(today)) == launch.spent_at.size
      }

      if not order.is_replanned { continue }
      voyage.approve(suggestion_for(voyage, today), on(today))

      // A position that's on time uses no day, so new stops can still have today.
      if morning is some(afresh) {
        launch = copy afresh
        launch.spend_day(today, voyage.settlements)
      }
    }
  }
}

test "positions keep the stops, and use the days, that a real boat would" (
  first_plan: Several,
  evenings: [(Order?, Order?); 12],
) {
  follow_orders(first_plan, evenings)
}

test "so too for any two positions at the next stop, on one evening or the next" {
  var orders = List<Order>()
  for lost_days in 0..=3 {
    for speed in [none, Several.of(0)] {
      for is_replanned in [false, true] {
        orders.push(Order { km: none, lost_days, speed, is_replanned })
      }
    }
  }

  (plan, days_out) = (each(0..4), each(0..7))
  quiet: List<(Order?, Order?)> = List.filled(days_out, (none, none))
  for first in orders {
    for second in orders {
      follow_orders(plan, quiet + [(first, second)])
      follow_orders(plan, quiet + [(first, none), (second, none)])
    }
  }
}
