// Plays out random voyages, in which reports, approvals and changes of plan come in any order.
import ../share/trip { march }

type Spot = Int where 0 <= it <= 4
type Few = Int where 0 <= it <= 5

type Step =
  | report(at: Spot, absent: Few, home_in: Few)
  | withdraw(at: Spot)
  | visit(at: Spot, found: Few)
  | approve(List<Spot>)
  | approve_suggestion
  | next_day
  | change_trip(leaves_in: Few, spare_days: Few)
  | move(at: Spot, km: Spot)

fn take_step(edit voyage: River, step: Step, today: Int) {
  match step {
    :report(at, absent, home_in) => voyage.report("{at}", absent, march(10 + home_in), today)
    :withdraw(at) => voyage.enter("{at}", :withdrawal, today)
    :visit(at, found) => voyage.enter("{at}", :second_visit(found), today)
    :approve(spots) => voyage.approve(spots.map(at => "{at}"), on(today))
    :approve_suggestion => voyage.approve(suggested_ids(voyage, today), on(today))
    :next_day => {}
    :change_trip(leaves_in, spare_days) => voyage.set_trip(
      Trip { ..voyage.trip, leaves_on: march(8 + leaves_in), spare_days },
      march(today),
    )
    :move(at, km) =>
      voyage.set_place("{at}", Place { name: "Vila {at}", km: 100 * km, households: 9 })
  }
}

fn suggested_ids(voyage: River, today: Int) -> List<Text> {
  voyage.outlook(march(today)).suggestion().map(it => it.id)
}

fn booked_ids(voyage: River, today: Int) -> List<Text> {
  ahead = voyage.settlements[voyage.boat(march(today)).next..]
  ahead.filter(it => it.stop is not none).map(it => it.id)
}

test "the suggestion can always be approved, and the boat never goes back" (steps: List<Step>) {
  var voyage = river_with([9, 9, 9, 9, 9]), today = 9
  for at in 0..5 { voyage.report("{at}", at + 1, march(10 + at), today) }

  for step in steps {
    (earlier, boat_was) = (copy voyage, voyage.boat(march(today)))
    if step is :next_day { today = min(today + 1, 31) }
    take_step(edit voyage, step, today) catch _ { expect voyage == earlier }

    boat = voyage.boat(march(today))
    expect boat.days_used <= voyage.trip.spare_days
    if step is not :change_trip(_, _) | :move(_, _) {
      expect boat.next >= boat_was.next and boat.days_used >= boat_was.days_used
    }

    var approved = copy voyage
    approved.approve(suggested_ids(voyage, today), on(today))
    expect booked_ids(approved, today) == suggested_ids(voyage, today)
  }
}

test "a trip that's moved earlier doesn't use more days than it has" {
  var voyage = river_with([9])
  voyage.report("0", 1, march(10))
  voyage.approve(["0"], on(9))
  voyage.set_trip(Trip { ..voyage.trip, leaves_on: march(8), spare_days: 0 }, march(9))
  expect voyage.boat(march(9)).days_used == 0
}
