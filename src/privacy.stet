// Proves that what a team is sent doesn't depend on any other river. Nothing calls this code. It
// calls the queries themselves, so add a function here for each new one that a team may use.
import server/backend { Now, User }
import server/private_rows { Private }
import ./board
import ./logbook
import ./river { River }
import ./rivers
import ./state { LogLine, State }

// A refusal could give a secret away too.
type Outcome<T, E> = replied(T) | refused(E)

fn outcome<T, E>(ask: fn() -> T fails E) -> Outcome<T, E> {
  :replied(ask() catch refusal { return :refused(refusal) })
}

// Whether the user is on a team, but not that river's. This doesn't call access.stet, or a mistake
// there would change the rule along with the code.
fn is_outsider(db: State, user: User, river_id: Str) -> Bool {
  user.role < 1 and db.postings.get(user.id) != river_id
}

// What may be different on the other river: its trip, reports, stops and visits, or a line of its
// logbook. With none, it isn't there at all.
pub type Secret = river(River?) | line(id: Text, line: LogLine?)

fn replace(edit db: State, river_id: Text, other: Secret) {
  match other {
    :river(some(saved)) => db.put_river(river_id, saved)
    :river(none) => db.rivers.remove(river_id)
    :line(id, some(line)) => db.logbook.put((river_id, id), Private(river_id, line))
    :line(id, none) => db.logbook.remove((river_id, id))
  }
}

pub fn board_keeps_secret(
  edit db: State,
  user: User,
  now: Now,
  asked_id: Text,
  river_id: Text,
  other: Secret,
) -> ProofOnly<Bool> fails nothing {
  claim result

  if not is_outsider(db, user, river_id) { return proof_only(true) }
  before = outcome(() => board.get(user, db, now, asked_id))
  replace(edit db, river_id, other)
  after = outcome(() => board.get(user, db, now, asked_id))
  proof_only(identical(before, after))
}

pub fn all_boards_keep_secret(
  edit db: State,
  user: User,
  now: Now,
  river_id: Text,
  other: Secret,
) -> ProofOnly<Bool> fails nothing {
  claim result

  if not is_outsider(db, user, river_id) { return proof_only(true) }
  before = outcome(() => board.all(user, db, now))
  replace(edit db, river_id, other)
  after = outcome(() => board.all(user, db, now))
  proof_only(identical(before, after))
}

pub fn list_keeps_secret(
  edit db: State,
  user: User,
  river_id: Text,
  other: Secret,
) -> ProofOnly<Bool> fails nothing {
  claim result

  if not is_outsider(db, user, river_id) { return proof_only(true) }
  before = outcome(() => rivers.list(user, db))
  replace(edit db, river_id, other)
  after = outcome(() => rivers.list(user, db))
  proof_only(identical(before, after))
}

// A proof can't compare two walks of a logbook that has changed, so this leaves out the other
// river's lines. `logbook.page` claims that it sends none of those.
pub fn logbook_keeps_secret(
  edit db: State,
  user: User,
  asked_id: Text,
  cursor: Text,
  river_id: Text,
  other: River?,
) -> ProofOnly<Bool> fails nothing {
  claim result

  if not is_outsider(db, user, river_id) { return proof_only(true) }
  before = outcome(() => logbook.page(user, db, asked_id, cursor))
  replace(edit db, river_id, :river(other))
  after = outcome(() => logbook.page(user, db, asked_id, cursor))
  proof_only(identical(before, after))
}
