// Who may see and do what. Queries and mutations get their rows from these functions, and don't
// test the user themselves. What's only for supervisors takes a `Staff` too.
import calls
import server/backend { Tx, User }
import server/private_rows { Private }
import ./river { River }
import ./roles { Role }
import ./state { State }

// The only way to look inside a private row, whose owner is its river. Returns none if the user
// may not.
pub fn open<T>(db: State, user_id: Str, rank: Int, stored: Private<T>) -> read T? {
  from stored

  claim (result is not none) == (rank >= 1 or db.postings.row(user_id) == stored.owner)

  if rank < Role.supervisor.rank() and db.postings.get(user_id) != stored.owner { return none }
  stored.read(private_rows.read_as(stored.owner))
}

// Another team's river gets the same answer as one that doesn't exist.
pub fn river(db: State, user_id: Str, rank: Int, id: Str) -> River {
  if db.rivers.get(id) is some(stored)
      and stored.owner == id
      and open(db, user_id, rank, stored) is some(visible) {
    return visible
  }

  fail calls.not_found("That river doesn't exist, or you aren't on its team.")
}

pub fn river_to_change(db: State, tx: Tx, id: Str) -> River { river(db, tx.user_id, tx.role, id) }

// The rivers that the user may see, each with its id.
pub fn rivers(db: State, user: User) -> List<(Text, River)> {
  var found = List<(Text, River)>()
  for row in db.rivers.all() {
    if open(db, user.id, user.role, row.value()) is some(visible) {
      found.push((row.key(), visible))
    }
  }

  found
}
