// All that's saved about one river.
import ../share/trip { Trip }

pub data River { trip: Trip }
