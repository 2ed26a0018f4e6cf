// Who may see and do what. Queries and mutations get their rows from these functions, and don't
// test the user themselves. What's only for supervisors takes a `Staff` too.
import server/backend { User }
import server/private_rows { Private }
import ./river { River }
import ./roles { Role }
import ./state { State }

// The only way to look inside a private row. Returns none if the user may not.
pub fn open<T>(rank: Int, stored: Private<T>) -> read T? {
  from stored

  claim (result is not none) == (rank >= Role.supervisor.rank())

  if rank < Role.supervisor.rank() { return none }
  stored.read(private_rows.read_as(stored.owner))
}

// The rivers that the user may see, each with its id.
pub fn rivers(db: State, user: User) -> List<(Text, River)> {
  var found = List<(Text, River)>()
  for row in db.rivers.all() {
    if open(user.role, row.value()) is some(visible) { found.push((row.key(), visible)) }
  }

  found
}
