// Tests of a whole River, with no server. Each part has its own tests beside it, which share the
// helpers at the top of this file.
import codec
import ../share/census { groups_of, tally_of }
import ../share/dispatch { Entry }
import ../share/trip { Day, march, purus }

pub fn on(day: Int) -> Stamp {
  Stamp { user_id: "ana", at: march(day).start_of_day() + 12h }
}

// Has a settlement every 50 km from km 400 down, with these totals. Their ids are "0", "1" and so
// on.
pub fn river_with(totals: [Int]) -> River {
  var made = River { trip: purus() }
  for i, households in totals {
    made.add_settlement("{i}", Place { name: "Vila {i}", km: 400 - 50 * i, households })
  }

  made
}

fn River.enter(edit self, id: Str, entry: Entry, today: Int = 1) {
  follows = @settlements[@index_of(id)].last_entry_id
  next_id = "{(follows.to_int() else 0) + 1}"
  _ = @take_entry(
    Dispatch { id: next_id, follows, river_id: "", settlement_id: id, entry },
    on(today),
  )
}

fn River.report(edit self, id: Str, absent: Int, home_on: Day?, today: Int = 1) {
  counted = @settlements[@index_of(id)].place.households - absent
  @enter(id, :report(tally_of(counted, absent, home_on)), today)
}

// Approves stops at those settlements, each of which waits for its earliest group.
fn River.stop_at(edit self, ids: [Text], stamp: Stamp) {
  choices = ids.map(id => {
    earliest = @settlements.first_where(it => it.id == id)?.report?.tally.groups.first()?.home_on
    Choice { id, waits_for: earliest else march(1) }
  })

  @approve(choices, stamp)
}

// `river_with([12])`, once it has a report.
pub fn reported_river() -> River {
  var reported = river_with([12])
  reported.report("0", 5, march(10))
  reported
}

// With no stops, the boat passes these on March 10, 10, 11, 11 and 12. It has three spare days.
fn five_reported() -> River {
  var made = river_with([20, 20, 20, 20, 20])
  made.report("0", 2, march(5))
  made.report("1", 3, march(12))
  made.report("2", 4, march(11))
  made.report("3", 0, march(11))
  made.report("4", 6, march(14))
  made
}

// The day in March of each settlement's stop, or 0, going downstream.
fn River.stop_days(self) -> List<Int> { @settlements.map(it => Int(it.stop?.day.day else 0)) }

fn River.candidate_ids(self, today: Int) -> List<Text> {
  @outlook(march(today)).candidates.map(it => it.id)
}

fn suggestion_for(voyage: River, today: Int) -> List<Choice> {
  voyage.outlook(march(today)).suggestion().map(it => it.choice())
}

// ## Random voyages, in which reports, approvals and changes of plan come in any order

// A voyage starts with settlements 0 to 4.
type Spot = Int where 0 <= it <= 5
type Few = Int where 0 <= it <= 5

type Step =
  | report(at: Spot, absent: Few, home_in: Few)
  | split(at: Spot, first_in: Few, second_in: Few, unknown: Few)
  | withdraw(at: Spot)
  | visit(at: Spot, found: Few)
  | approve(List<Spot>)
  | wait_for(List<(Spot, Few)>)
  | approve_suggestion
  | next_day
  | change_trip(leaves_in: Few, spare_days: Few)
  | change_course(speed: Few, turns_at: Few)
  | moor(km: Few, lost_days: Few, speed: Few)
  | move(at: Spot, km: Spot)
  | correct(at: Spot, total: Few)
  | add(at: Spot, km: Spot)
  | remove(at: Spot)

fn vila(at: Spot, km: Spot) -> Place { Place { name: "Vila {at}", km: 100 * km, households: 9 } }

fn River.place_at(self, at: Spot) -> Place { @settlements[@index_of("{at}")].place }

fn take_step(edit voyage: River, step: Step, today: Int) {
  match step {
    :report(at, absent, home_in) => voyage.report("{at}", absent, march(10 + home_in), today)
    :split(at, first_in, second_in, unknown) => {
      var groups = groups_of([(2, 10 + first_in), (1, 10 + second_in)])
      groups.extend(census.one_group(unknown, none))
      counted = Count.of(voyage.place_at(at).households - 3 - unknown) else return
      voyage.enter("{at}", :report(Tally { counted, absent: 3 + unknown, groups }), today)
    }
    :withdraw(at) => voyage.enter("{at}", :withdrawal, today)
    :visit(at, found) => voyage.enter("{at}", :second_visit(found), today)
    :approve(spots) => voyage.stop_at(spots.map(at => "{at}"), on(today))
    :wait_for(picks) => {
      candidates = voyage.outlook(march(today)).candidates
      choices = picks.filter_map(((at, group)) => {
        waits = try candidates.first_where(it => it.id == "{at}")?.waits
        Choice { id: "{at}", waits_for: waits[group % waits.size].home_on }
      })

      voyage.approve(choices, on(today))
    }
    :approve_suggestion => voyage.approve(suggestion_for(voyage, today), on(today))
    :next_day => {}
    :change_trip(leaves_in, spare_days) => voyage.set_trip(
      Trip { ..voyage.trip, leaves_on: march(8 + leaves_in), spare_days },
      march(today),
    )
    :change_course(speed, turns_at) => voyage.set_trip(
      Trip { ..voyage.trip, km_per_day: 40 + 40 * speed, turn_km: 350 + 50 * turns_at },
      march(today),
    )
    :moor(km, lost_days, speed) => voyage.set_position(
      Position {
        km: 150 + 50 * km,
        sails_on: march(today).plus_days(1 + lost_days / 3) else march(1),
        km_per_day: 40 + 30 * speed,
      },
      march(today),
    )
    :move(at, km) =>
      voyage.set_place("{at}", Place { ..voyage.place_at(at), km: 100 * km }, march(today))
    :correct(at, total) =>
      voyage.set_place("{at}", Place { ..voyage.place_at(at), households: 5 + total }, march(today))
    :add(at, km) => if not voyage.settlements.any(it => it.id == "{at}") {
      voyage.add_settlement("{at}", vila(at, km))
    }
    :remove(at) => voyage.remove_settlement("{at}")
  }
}

// The boat is about to start back, and every settlement has a report.
fn setting_out() -> River {
  var voyage = river_with([9, 9, 9, 9, 9])
  for at in 0..5 { voyage.report("{at}", at + 1, march(10 + at), 9) }

  voyage
}

// Takes the steps from that day in March on, and checks the river after each.
fn sail(take voyage: River, first_day: Int, steps: [Step]) {
  var today = first_day
  for step in steps {
    earlier = copy voyage
    (boat_was, used_was) = (earlier.boat(march(today)), earlier.trip_days_used(march(today)))
    if step is :next_day { today = min(today + 1, 31) }
    take_step(edit voyage, step, today) catch _ { expect voyage == earlier }

    boat = voyage.boat(march(today))
    used = voyage.trip_days_used(march(today))
    expect voyage.settlements.count(it => is_due(it, today)) <= used <= voyage.trip.spare_days

    // Sailing on from where it is, the boat is in time for each stop ahead.
    for settlement in boat.ahead {
      stop = settlement.stop else continue
      expect voyage.route().day_at(settlement.place.km, boat.route_days_used) <= stop.day
    }

    // Only a position, or a trip that's changed before the first stop or position, gives days back
    // or turns the boat round.
    is_under_way = earlier.mooring is not none or earlier.settlements.any(it => is_due(it, today))
    if step is not :moor(_, _, _) and (voyage.trip == earlier.trip or is_under_way) {
      expect used >= used_was
      for left in boat_was.behind {
        expect not boat.ahead.any(it => it.id == left.id and it.place == left.place)
      }
    }

    for settlement in earlier.settlements { expect_kept(settlement, voyage, step, today) }

    var approved = copy voyage
    approved.approve(suggestion_for(voyage, today), on(today))
    expect booked(approved.settlements[boat.behind.size..]).map(it => it.id)
      == suggestion_for(voyage, today).map(it => it.id)

    // Once it's approved, it catches as many as any stops could, and there's no more to gain.
    expect booked(approved.settlements[boat.behind.size..]).sum(it => it.caught)
      == most_caught(boat.ahead, voyage.route(), boat.route_days_used)

    // But a stop that begins today lets one that was to go before it, at its km, go after instead.
    begun = boat.ahead.find_where(it => {
      approved.settlements.any(now => now.id == it.id and is_due(now, today))
    })

    if begun is some(at) and at > 0 and boat.ahead[at - 1].place.km == boat.ahead[at].place.km {
      continue
    }

    planned = approved.basis(march(today))
    expect not planned.would_gain_by(planned.bookings_at(suggestion_for(approved, today)))
  }
}

// Tries every day, and none, at each settlement.
fn most_caught(ahead: [Settlement], route: Trip, route_days_used: Int) -> Int {
  here = ahead.first() else return 0
  var most = most_caught(ahead[1..], route, route_days_used)
  tally = here.report?.tally else return most
  for used in route_days_used..route.spare_days {
    day = route.day_at(here.place.km, used)
    home = tally.groups.filter(it => it.home_on is some(home_on) and home_on <= day)
    if not home.is_empty() {
      most = max(most, census.households_in(home) + most_caught(ahead[1..], route, used + 1))
    }
  }

  most
}

fn is_due(settlement: Settlement, today: Int) -> Bool {
  settlement.stop is some(stop) and stop.day <= march(today)
}

// A report changes only by an entry for its settlement, but for its absent if its total is
// corrected. A stop whose day has come goes only by a position upriver of it, and a recorded visit
// never does.
fn expect_kept(earlier: Settlement, voyage: River, step: Step, today: Int) {
  now = voyage.settlements.first_where(it => it.id == earlier.id)
  entered_at = match step {
    :report(at, _, _) | :split(at, _, _, _) | :withdraw(at) | :visit(at, _) => "{at}"
    else => ""
  }

  if step is :correct(at, _) and earlier.id == "{at}" {
    expect now?.report?.tally.counted == earlier.report?.tally.counted
    expect now?.report?.stamp == earlier.report?.stamp and now?.stop?.found == earlier.stop?.found
    expect now?.stop == earlier.stop or (now?.stop is none and now?.report?.tally.absent == 0)
  } else if step is :correct(_, _) {
    expect now == earlier
  } else if entered_at != earlier.id {
    expect now?.report == earlier.report and now?.stop?.found == earlier.stop?.found
  }

  never_got_there = step is :moor(_, _, _) and earlier.place.km < voyage.route().turn_km
  if is_due(earlier, today) and not never_got_there { expect now?.stop?.day == earlier.stop?.day }
  if earlier.stop?.found is not none {
    expect now?.stop?.found is not none and now?.stop?.day == earlier.stop?.day
  }
}

test "the suggestion can always be approved, and the boat never goes back" (steps: List<Step>) {
  sail(setting_out(), 9, steps)
}

// Random steps seldom get as far as a boat that's waiting for its families.
test "so too from part way down" (stops: List<Spot>, days_out: Few, steps: List<Step>) {
  var voyage = setting_out()
  voyage.stop_at(stops.map(at => "{at}"), on(9)) catch _ { voyage.stop_at(["2"], on(9)) }
  sail(voyage, 10 + days_out, steps)
}

test "so too when every report has several groups" (
  days: [(Few, Few); 5],
  spare_days: Few,
  steps: List<Step>,
) {
  var start: List<Step> = [:change_trip(2, spare_days)]
  for at, (first_in, second_in) in days { start.push(:split(at, first_in, second_in, at % 2)) }
  sail(setting_out(), 9, start + steps)
}

test "so too for any three steps, while the boat waits for a stop or makes it" {
  steps: List<Step> = [
    :report(2, 1, 4),
    :withdraw(2),
    :visit(2, 1),
    :approve([]),
    :approve_suggestion,
    :next_day,
    :change_trip(3, 2),
    :change_course(0, 1),
    :change_course(4, 2),
    :move(2, 1),
    :move(0, 0),
    :add(5, 3),
    :remove(2),
    :moor(3, 0, 2),
    :moor(1, 0, 2),
    :moor(4, 3, 0),
    :correct(2, 1),
    :correct(2, 5),
  ]

  var voyage = setting_out()
  voyage.report("2", 3, march(13), 9)
  voyage.stop_at(["2"], on(9))
  today = each(12, 13)
  for first in steps {
    for second in steps {
      for third in steps { sail(voyage, today, [first, second, third]) }
    }
  }
}

test "so too for any change of trip, while the boat waits or once it has given up waiting" {
  var voyage = setting_out()
  voyage.set_trip(Trip { ..voyage.trip, spare_days: 5 }, march(9))
  voyage.report("0", 2, march(13), 9)
  voyage.stop_at(["0", "4"], on(9))
  today = each(11, 12)
  if each(true, false) { voyage.stop_at(["4"], on(today)) }
  for a in 0..=5 {
    for b in 0..=5 {
      sail(voyage, today, [:change_course(a, b), :next_day])
      sail(voyage, today, [:change_trip(a, b), :next_day])
    }
  }
}

// ## Voyages with settlements at one km

// Each settlement is at km 400 or 250, and its first group is home a day after the one before.
// They are listed in `order`.
fn sharing_kms(drawn: [(Bool, Few, Few)], order: [Int]) -> River {
  var voyage = River { trip: Trip { ..river_with([]).trip, spare_days: 5 } }
  for at in order {
    (is_upper, _, _) = drawn[at]
    km = if is_upper { 400 } else { 250 }
    voyage.add_settlement("{at}", Place { name: "Vila {at}", km, households: 9 })
  }

  for at, (_, absent, later) in drawn {
    groups = groups_of([(1 + absent, 10 + at), (2, 11 + at + later)])
    voyage.enter("{at}", :report(Tally { counted: 6 - absent, absent: 3 + absent, groups }), 9)
  }

  voyage
}

fn River.timetable(self, today: Int) -> List<Booking> {
  @basis(march(today)).bookings_at(suggestion_for(self, today))
}

test "the order of the list changes no suggestion, before the boat starts or on any day after" (
  drawn: [(Bool, Few, Few); 4],
  places_in_list: [Few; 4],
  stops: List<Spot>,
) {
  by_date: List<Int> = [0, 1, 2, 3]
  var sorted = sharing_kms(drawn, by_date)
  var shuffled = sharing_kms(drawn, by_date.sorted_by(at => places_in_list[at]))
  expect shuffled.timetable(9).sum(it => it.caught)
    == most_caught(sorted.settlements, sorted.route(), 0)

  // Any stops that can be approved for one can be for the other.
  ids = stops[..min(stops.size, 2)].map(at => Text("{at % 4}"))
  _ = sorted.stop_at(ids, on(9)) catch _ {}
  _ = shuffled.stop_at(ids, on(9)) catch _ {}
  for today in 9..18 {
    expect shuffled.basis(march(today)) == sorted.basis(march(today))
  }
}

test "voyages go as well when settlements share a km" (
  drawn: [(Bool, Few, Few); 4],
  places_in_list: [Few; 4],
  days_out: Few,
  steps: List<Step>,
) {
  by_date: List<Int> = [0, 1, 2, 3]
  var voyage = sharing_kms(drawn, by_date.sorted_by(at => places_in_list[at]))
  voyage.approve(suggestion_for(voyage, 9), on(9))
  sail(voyage, 9 + days_out, steps)
}

// ## Older data

data Row { river: River }

Row is Bytes { is_saved = true }

// A release from before there were groups wrote this.
const older_row = """
  8171918725047e4301632a6a2f77a3b148c682ad427d4c1e00f0c2c1a3680643616e61861b104269127f71914fc59ef2
  19900146426572757269044550757275731997511864e000a307502d442f9c43d85d186fb6e12afa82c60d997d82ad42
  7d4c1e00f0c2c1a3680643616e6184c95ca79d0ac82ee70c40199851004131004643616a75616ce0e083df30b9b84bcc
  4643616a75616c18fa0c82c60d997d82ad427d4c1e00f0c2c1a3680643616e6184c95ca79d0ac82ee70340e009413100
  46426163757269e0e083df30b9b84bcc4642616375726918960c82c60d997d82ad427d4c1e00f0c2c1a3680643616e61
  84c95ca79d0ac82ee70740199c510541310045417269c3a1e082601fb2c5e0199c5183df30b9b84bcc45417269c3a118
  320c001e00f0c2c1a36806
  """

test "a report from before there were groups is one group, and its stop keeps its day" {
  saved = bytes.try_decode<Row>(codec.from_hex(older_row.replace("\n", "")) else never)?.river
    else panic("it can't be read")
  expect saved.settlements.map(it => it.report?.tally)
    == [some(tally_of(12, 0)), some(tally_of(3, 9)), some(tally_of(7, 5, march(15)))]
  expect saved.basis(march(1)).booked == [Booking { id: "Ariá", km: 50, day: march(15), caught: 5 }]
}
