// All that's saved about one river. It's a single row, so that the census's rules can be conditions
// on its type, which no mutation can skip.
part fieldwork
part register

import calls
import unicode
import ../share/census { Place, Tally }
import ../share/dispatch { Dispatch, EntryId }
import ../share/trip { Trip }

// Who did something, and when.
pub data Stamp { user_id: Text, at: Moment }

pub data Report { tally: Tally, stamp: Stamp }

pub data Settlement { id: Text, place: Place, report: Report? = none, last_entry_id: EntryId = "" }
  where adds_up(place, report)

fn adds_up(place: Place, report: Report?) -> Bool {
  tally = report?.tally else return true
  tally.counted + tally.absent == place.households
}

// The settlements are in the order that the boat passes them on its way back.
pub data River { trip: Trip, settlements: List<Settlement> = [] }
  where is_downstream(trip, settlements)

fn is_downstream(trip: Trip, settlements: [Settlement]) -> Bool {
  every i, upper in settlements {
    upper.place.km <= trip.turn_km
      and every j in i + 1..settlements.size { settlements[j].place.km <= upper.place.km }
  }
}

pub fn River.position(self, id: Str) -> Size {
  claim if succeeds { result < @settlements.size and @settlements[result].id == id }

  @settlements.find_where(it => it.id == id)
    else fail calls.not_found("That settlement has been removed.")
}
