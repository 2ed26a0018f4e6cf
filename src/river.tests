import bytes { Bytes }
import codec
import ../share/census { tally_of }
import ../share/dispatch { Entry }
import ../share/trip { Day, march, purus }

pub fn on(day: Int) -> Stamp {
  Stamp { user_id: "ana", at: march(day).start_of_day() + 12h }
}

// Has a settlement every 50 km from km 400 down, with these totals. Their ids are "0", "1" and so
// on.
pub fn river_with(totals: [Int]) -> River {
  var made = River { trip: purus() }
  for i, households in totals {
    made.add_settlement("{i}", Place { name: "Vila {i}", km: 400 - 50 * i, households })
  }

  made
}

fn River.enter(edit self, id: Str, entry: Entry, today: Int = 1) {
  follows = @settlements[@index_of(id)].last_entry_id
  next_id = "{(follows.to_int() else 0) + 1}"
  _ = @file(Dispatch { id: next_id, follows, river_id: "", settlement_id: id, entry }, on(today))
}

fn River.report(edit self, id: Str, absent: Int, home_on: Day?, today: Int = 1) {
  counted = @settlements[@index_of(id)].place.households - absent
  @enter(id, :report(tally_of(counted, absent, home_on)), today)
}

// Approves stops at those settlements, each of which waits for its earliest group.
fn River.stop_at(edit self, ids: [Text], stamp: Stamp) {
  choices = ids.map(id => {
    earliest = @settlements.first_where(it => it.id == id)?.report?.tally.groups.first()?.home_on
    Choice { id, waits_for: earliest else march(1) }
  })

  @approve(choices, stamp)
}

// `river_with([12])`, once it has a report.
pub fn reported_river() -> River {
  var reported = river_with([12])
  reported.report("0", 5, march(10))
  reported
}

test "a settlement with a report keeps it as it's renamed and moved, and isn't removed" {
  var reported = reported_river()
  place = copy reported.settlements[0].place
  expect reported.set_place("0", Place { ..place, households: 6 }, march(1)) fails _
  expect reported.remove_settlement("0") fails _
  reported.set_place("0", Place { ..place, name: "Vila Nova", km: 390 }, march(1))
  expect reported.settlements[0].report?.tally.absent == 5

  reported.enter("0", :withdrawal)
  reported.set_place("0", Place { ..place, households: 13 }, march(1))
  reported.remove_settlement("0")
}

// ## Stops

// With no stops, the boat passes these on March 10, 10, 11, 11 and 12. It has three spare days.
fn five_reported() -> River {
  var made = river_with([20, 20, 20, 20, 20])
  made.report("0", 2, march(5))
  made.report("1", 3, march(12))
  made.report("2", 4, march(11))
  made.report("3", 0, march(11))
  made.report("4", 6, march(14))
  made
}

// The day in March of each settlement's stop, or 0.
fn River.stop_days(self) -> List<Int> { @settlements.map(it => Int(it.stop?.day.day else 0)) }

fn River.candidate_ids(self, today: Int) -> List<Text> {
  @outlook(march(today)).candidates.map(it => it.id)
}

fn suggestion_for(voyage: River, today: Int) -> List<Choice> {
  voyage.outlook(march(today)).suggestion().map(it => it.choice())
}

test "each stop is on the first day that the boat is there and the families are home" {
  var made = five_reported()
  made.stop_at(["4", "0", "2"], on(1))
  expect made.stop_days() == [10, 0, 12, 0, 14]
  made.stop_at(["1"], on(1))
  expect made.stop_days() == [0, 12, 0, 0, 0]
}

test "stops that need too many days are refused" {
  var made = five_reported()
  expect made.stop_at(["1", "2"], on(1)) fails e and e.message.contains("don't fit")
  expect made.stop_at(each(["3"], ["nowhere"]), on(1)) fails e
    and e.message.contains("has to be ahead")
  expect made.stop_at(["0", each("3", "nowhere", "0")], on(1)) fails e
    and e.message.contains("has to be ahead")
  expect made == five_reported()
}

test "there's no stop for families who are home too late, or nobody knows when" {
  var made = five_reported()
  made.report("4", 6, each(some(march(15)), Date.of(2099, 12, 31), none))
  expect made.candidate_ids(1) == ["0", "1", "2"]
}

test "a report of a later return calls that stop off, and leaves the others" {
  var made = five_reported()
  made.stop_at(["0", "2", "4"], on(1))
  made.report("2", 5, march(12))
  expect made.stop_days() == [10, 0, 12, 0, 14]
  made.report("2", 5, march(13))
  expect made.stop_days() == [10, 0, 0, 0, 14] and made.has_news
  made.enter("4", :withdrawal)
  expect made.stop_days() == [10, 0, 0, 0, 0]
}

test "a changed trip keeps the stops that still fit" {
  var made = five_reported()
  made.stop_at(["0", "2", "4"], on(1))
  made.set_trip(purus(spare_days: 2), march(1))
  expect made.stop_days() == [10, 0, 12, 0, 0]
  made.set_trip(Trip { ..made.trip, leaves_on: march(11) }, march(1))
  expect made.stop_days() == [0, 0, 12, 0, 0]
  expect made.set_place("2", Place { name: "Vila 2", km: 10, households: 20 }, march(1)) fails _
}

test "once a stop's day has come, only the trip's names and its unused spare days can change" {
  var made = five_reported()
  made.stop_at(["0", "2", "4"], on(1))
  redrawn = each(
    Trip { ..purus(), leaves_on: march(9) },
    Trip { ..purus(), km_per_day: 101 },
    Trip { ..purus(), turn_km: 401 },
  )

  expect made.set_trip(redrawn, march(10)) fails e and e.message.contains("on its way back")
  expect made.set_trip(purus(spare_days: 1), march(12)) fails e
    and e.message == "The boat has already used 2 spare days."
  made.set_trip(Trip { ..purus(spare_days: 2), river: "Rio Purus", port: "Manaus" }, march(12))
  expect made.stop_days() == [10, 0, 12, 0, 0]
}

test "once the boat is under way, what's behind it stays as it was" {
  var made = five_reported()
  made.stop_at(["0"], on(1))
  expect made.candidate_ids(9) == ["0", "1", "2", "4"]
  expect made.candidate_ids(10) == ["1", "2", "4"]
  expect made.candidate_ids(11) == ["1", "2", "4"]
  expect made.candidate_ids(12) == ["2", "4"]
  expect made.candidate_ids(14) == []
  expect made.stop_at(["1"], on(12)) fails _
  expect made.report("0", 0, none, today: 10) fails e and e.message.contains("too late")
  made.stop_at(["2"], on(12))
  expect made.stop_days() == [10, 0, 12, 0, 0]
}

test "days of waiting stay used if the stop is called off" {
  var made = five_reported()
  made.stop_at(["1"], on(1))
  if each(true, false) { made.report("1", 3, none, today: 11) } else { made.stop_at([], on(11)) }
  expect made.outlook(march(12)).days_used == 1
  made.stop_at(["2"], on(12))
  expect made.stop_days() == [0, 0, 12, 0, 0]
}

test "a slower boat keeps no stop that it can't reach after the days that it has waited" {
  var made = five_reported()
  made.report("4", 6, march(1))
  made.set_trip(purus(spare_days: 4), march(1))
  made.stop_at(["1", "4"], on(1))
  made.stop_at(["4"], on(11))
  expect made.stop_days() == [0, 0, 0, 0, 13]

  // It waited at km 350 until March 11, and km 200 is now three days further on.
  made.set_trip(Trip { ..made.trip, km_per_day: 60 }, march(11))
  expect made.stop_days() == [0, 0, 0, 0, 0]
  made.stop_at(["4"], on(11))
  expect made.stop_days() == [0, 0, 0, 0, 14]
}

test "days of waiting aren't lost by moving or removing the settlement" {
  var made = five_reported()
  made.stop_at(["1"], on(1))
  made.enter("1", :withdrawal, today: 11)
  moved = Place { name: "Vila 1", km: 340, households: 20 }
  expect made.set_place("1", moved, march(11)) fails e and e.message.contains("waiting at Vila 1")
  expect made.remove_settlement("1") fails e and e.message.contains("waiting at Vila 1")
  made.set_place("1", Place { ..moved, name: "Vila Nova", km: 350 }, march(11))
  expect made.outlook(march(12)).days_used == 1
}

test "a settlement can go if its stop was called off before the boat had waited for it" {
  var made = five_reported()
  made.stop_at(["0", "1"], on(1))
  made.enter("1", :withdrawal, today: each(1, 10, 11))
  made.remove_settlement("1")
  expect made.outlook(march(12)).days_used == 1
}

test "a second visit needs a stop whose day has come, and finds no more than were missed" {
  var made = five_reported()
  made.stop_at(["2"], on(1))
  expect made.enter("0", :second_visit(1), today: 11) fails e and e.message.contains("No stop")
  expect made.enter("2", :second_visit(1), today: 10) fails e and e.message.contains("isn't due")
  expect made.enter("2", :second_visit(5), today: 11) fails e and e.message.contains("more than")
  made.enter("2", :second_visit(4), today: 11)
  expect made.settlements[2].stop == Stop { day: march(11), found: 4 }
}

test "a visit that's been made outlasts any change of plan" {
  var made = five_reported()
  made.stop_at(["2"], on(1))
  made.enter("2", :second_visit(3), today: 11)
  expect made.report("2", 2, march(11), today: 11) fails e and e.message.contains("doesn't agree")
  expect made.enter("2", :withdrawal, today: 11) fails _
  expect made.set_trip(purus(spare_days: 0), march(11)) fails e
    and e.message.contains("already used 1 spare day")
  made.stop_at([], on(11))
  expect made.settlements[2].stop?.found == 3 and made.candidate_ids(11) == ["4"]
}

// ## Older data

data Row { river: River }

Row is Bytes { is_saved = true }

// A release from before there were groups wrote this.
const older_row = """
  8171918725047e4301632a6a2f77a3b148c682ad427d4c1e00f0c2c1a3680643616e61861b104269127f71914fc59ef2
  19900146426572757269044550757275731997511864e000a307502d442f9c43d85d186fb6e12afa82c60d997d82ad42
  7d4c1e00f0c2c1a3680643616e6184c95ca79d0ac82ee70c40199851004131004643616a75616ce0e083df30b9b84bcc
  4643616a75616c18fa0c82c60d997d82ad427d4c1e00f0c2c1a3680643616e6184c95ca79d0ac82ee70340e009413100
  46426163757269e0e083df30b9b84bcc4642616375726918960c82c60d997d82ad427d4c1e00f0c2c1a3680643616e61
  84c95ca79d0ac82ee70740199c510541310045417269c3a1e082601fb2c5e0199c5183df30b9b84bcc45417269c3a118
  320c001e00f0c2c1a36806
  """

test "a report from before there were groups is one group, and its stop keeps its day" {
  saved = bytes.try_decode<Row>(codec.from_hex(older_row.replace("\n", "")) else never)?.river
    else panic("it can't be read")
  expect saved.settlements.map(it => it.report?.tally)
    == [some(tally_of(12, 0)), some(tally_of(3, 9)), some(tally_of(7, 5, march(15)))]
  expect saved.basis(march(1)).booked == [Booking { id: "Ariá", km: 50, day: march(15), caught: 5 }]
}
