// Who may see and do what. Queries and mutations get their rows from these functions, and don't
// test the user themselves. What's only for supervisors takes a `Staff` too.
//
// These take a `User` or a `Tx`, which only the server library makes. So an export can't ask as
// anyone but its caller.
import calls
import server/backend { Tx, User }
import server/private_rows { Private }
import ./river { River }
import ./roles { Role }
import ./state { State }

// A supervisor or an admin may see every river, and a team just its own.
pub spec fn may_see(db: State, user_id: Str, rank: Int, river_id: Str) -> Bool {
  rank >= 1 or db.postings.row(user_id) == river_id
}

// Looks inside a private row, whose owner is its river. Returns none if the user may not.
pub fn open<T>(db: State, user: User, stored: Private<T>) -> read T? {
  from stored

  claim (result is not none) == may_see(db, user.id, user.role, stored.owner)

  open_as(db, user.id, user.role, stored)
}

pub fn river(db: State, user: User, id: Str) -> River {
  claim succeeds == (may_see(db, user.id, user.role, id) and db.rivers.row(id)?.owner == id)

  river_as(db, user.id, user.role, id)
}

pub fn river_to_change(db: State, tx: Tx, id: Str) -> River {
  claim succeeds == (may_see(db, tx.user_id, tx.role, id) and db.rivers.row(id)?.owner == id)
  claim if succeeds { db.rivers.row(id) == Private(id, result) }

  river_as(db, tx.user_id, tx.role, id)
}

// The rivers that the user may see, each with its id. For a team, it doesn't look at the others.
pub fn rivers(db: State, user: User) -> List<(Text, River)> {
  if user.role < Role.supervisor.rank() {
    id = db.postings.get(user.id) else return []
    return [(id, river(db, user, id) catch _ { return [] })]
  }

  var found = List<(Text, River)>()
  for row in db.rivers.all() {
    if open(db, user, row.value()) is some(visible) { found.push((row.key(), visible)) }
  }

  found
}

// Another team's river gets the same answer as one that doesn't exist.
fn river_as(db: State, user_id: Str, rank: Int, id: Str) -> River {
  if db.rivers.get(id) is some(stored)
      and stored.owner == id
      and open_as(db, user_id, rank, stored) is some(visible) {
    return visible
  }

  fail calls.not_found("That river doesn't exist, or you aren't on its team.")
}

fn open_as<T>(db: State, user_id: Str, rank: Int, stored: Private<T>) -> read T? {
  from stored

  if rank < Role.supervisor.rank() and db.postings.get(user_id) != stored.owner { return none }
  stored.read(private_rows.read_as(stored.owner))
}
