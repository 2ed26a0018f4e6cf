// A river's trip. Places on it are measured in kilometers from the port, so downstream is less.
//
// The *route* is the part of the trip that the timetable now follows. It runs from the last
// position that didn't just confirm the timetable, or else from the turning point. So spare days
// are counted in two ways, and a count's name says which:
// - *trip days* are the spare days used since the turning point
// - *route days* are those used since the route began
import bytes { Bytes }
import json { Json }
import time { Date }

// A form shows the message that follows each `where`.
pub type Name = Text
  where not it.is_blank() and it.char_count() <= 60, "Enter a name of up to 60 characters."

pub type Km = Int where 0 <= it <= 7_000, "Enter a distance from 0 to 7,000 km."
pub type Speed = Int where 5 <= it <= 1_000, "Enter a distance from 5 to 1,000 km."
pub type SpareDays = Int where 0 <= it <= 60, "Enter a number of days from 0 to 60."

// The range catches a mistyped year, and leaves room to count days on from any date in it.
pub type Day = Date where 2000 <= it.year <= 2099, "Enter a date from 2000 to 2099."

// The boat goes up to `turn_km`, and starts back from there on the morning of `leaves_on`.
pub data Trip {
  river: Name,
  port: Name,
  turn_km: Km,
  leaves_on: Day,
  km_per_day: Speed,
  spare_days: SpareDays,
}

// Where the boat is moored tonight on its way back, and when and how fast it sails on.
pub data Position { km: Km, sails_on: Day, km_per_day: Speed }

// A position, with the day that it was given and the spare days that were used by that night.
pub data Mooring { position: Position, day: Date, trip_days_used: SpareDays }

// Saved rivers, and a page that was left open, have the older name.
pub Mooring is Json, Bytes { trip_days_used as "days_used" }

// The last position that was given. A `confirmation` is always the later of the two, since a new
// `mooring` clears it.
pub fn last_position(mooring: Mooring?, confirmation: Mooring?) -> Mooring? {
  confirmation else mooring
}

// The route, which is a Trip too: it's as if the boat turned back at its mooring, with the spare
// days that it had left. The methods below count from a Trip's own start, so a route's give route
// days.
pub fn Trip.onward_from(self, mooring: Mooring?) -> Trip {
  require (mooring?.trip_days_used else 0) <= @spare_days

  last = mooring else return self
  Trip {
    ..self,
    turn_km: last.position.km,
    leaves_on: last.position.sails_on,
    km_per_day: last.position.km_per_day,
    spare_days: @spare_days - last.trip_days_used,
  }
}

// How many whole days the boat sails before it reaches `km` on the way back.
pub fn Trip.sailing_days(self, km: Km) -> Int { max(0, @turn_km - km) / @km_per_day }

// The day on which the boat is at `km`, if it has used this many spare days by then.
pub fn Trip.day_at(self, km: Km, days_used: Int) -> Date {
  claim @days_used_by(km, result) == days_used
  claim result == @date_at(km, days_used)

  @leaves_on.plus_days(@sailing_days(km) + days_used) else panic("no trip lasts for centuries")
}

// `day_at` for proofs, whose numbers have no limit.
pub spec fn Trip.date_at(self, km: Km, days_used: Int) -> Date {
  time.date_of_epoch_day(time.epoch_day(@leaves_on) + @sailing_days(km) + days_used)
}

// The spare days that the boat has used, if it's at `km` on that day. It's negative if the boat
// can't be there so soon.
pub fn Trip.days_used_by(self, km: Km, day: Date) -> Int {
  time.days_between(@leaves_on, day) - @sailing_days(km)
}

// The date in Manaus, whose clocks are four hours behind UTC all year.
pub fn local_day(now: Moment) -> Date { time.date(now - 4h) }
