// Keeps the made-up rivers from passing for real ones.
import ../../share/trip { Trip }
import ../../src/board { Board }

// The rivers that go into the overall figures. Samples do only until there's a real one.
pub fn counted(boards: [Board]) -> List<Board> {
  has_real = boards.any(it => not it.is_sample)
  boards.filter(it => not (has_real and it.is_sample))
}

// For where there's no room for a badge.
pub fn river_name(trip: Trip, is_sample: Bool) -> Text {
  if is_sample { "{trip.river} (sample)" } else { trip.river }
}

pub view SampleBadge(is_sample: Bool) {
  if is_sample { " "<span class="badge warning sample">"Sample"</span> }
}
