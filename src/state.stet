// What the server saves, and who may change it. Rows are held in memory, and each change is synced
// to a log on disk before the reply is sent.
import time { Date }
import server/members
import server/private_rows { Private }
import server/saved_state
import server/store
import ../share/census { Households }
import ../share/dispatch { Entry }
import ../share/findings { Findings }
import ../share/trip { Position, Trip }
import ./river { River, Stamp }
import ./roles { Role }

// A form shows the message that follows each `where`.
pub type UserName = Text
  where not it.is_blank() and it.char_count() <= 100, "Enter a name of up to 100 characters."

pub data DatedStop { name: Text, day: Date }

// A settlement's old and new totals, and its findings once they've been corrected.
pub data Correction { name: Text, was: Households, now: Households, findings: Findings }

// An event has its settlement's name, so that it still reads well if the settlement is removed.
pub type Event =
  | entered(place_name: Text, entry: Entry)
  | approved(List<DatedStop>)
  | called_off(DatedStop)
  | trip_changed(Trip)
  | position_given(Position)
  | total_corrected(Correction)

pub data LogLine { event: Event, stamp: Stamp }

pub type State {
  // By user id. Show these to others, and not email addresses.
  pub names: store.Table<Text, UserName> = store.Table(),

  // The id of each team member's river, by user id.
  pub postings: store.Table<Text, Text> = store.Table(),

  // By river id, which is also each row's owner.
  pub rivers: store.Table<Text, Private<River>> = store.Table(),

  // By river id and then in the order that they were written. Each row's owner is its river.
  pub logbook: store.Table<(Text, Text), Private<LogLine>> = store.Table(),
}

pub State is store.Tables

pub const database = saved_state.Database<State>.new()

// Users sign in with an email address that they've shown is theirs. Their session is in a cookie.
pub const store_options: saved_state.Options = saved_state.Options {
  members: members.Options {
    token_transport: :cookie,
    names: :confirmed_emails,
    top_role: Role.admin.rank(),  // So that an admin who leaves can be removed by another.
  },
}

pub State is saved_state.Stored {
  keeps_members = true
  keeps_jobs = true
  staff_role = Role.supervisor.rank()  // The lowest rank for an export that takes `Staff`.

  // This runs after every change, whichever mutation, job or sign-up made it. If a rule is broken,
  // nothing is saved. Each is also proved for every mutation. The rules of the census itself are
  // on the types in river.stet.
  fn rules(before: State, after: State, edit tx: saved_state.Tx) {
    State { names, postings, rivers, logbook } = after
    is_supervisor = tx.role >= Role.supervisor.rank()

    only_own_name = names.all_changes(before.names, (member_id, _, _) => member_id == tx.user_id)
    kept_names =
      tx.keeps_rule("only a supervisor can set someone else's name", is_supervisor or only_own_name)
    proved require kept_names

    no_new_postings = postings.all_changes(before.postings, (_, _, _) => false)
    kept_postings =
      tx.keeps_rule("only a supervisor puts people on a river", is_supervisor or no_new_postings)
    proved require kept_postings

    own_river = before.postings.get(tx.user_id)
    only_own_river = rivers.all_changes(before.rivers, (id, _, _) => own_river == id)
      and logbook.all_changes(before.logbook, (key, _, _) => own_river == key.0)
    kept_own_river =
      tx.keeps_rule("a team changes only its own river", is_supervisor or only_own_river)
    proved require kept_own_river

    only_fieldwork = rivers.all_changes(before.rivers, (id, old_row, new_row) => {
      reader = private_rows.read_as(id)
      (some(old_stored), some(new_stored)) = (old_row, new_row) else return false
      old_stored.read(reader) is some(old_river)
        and new_stored.read(reader) is some(new_river)
        and new_river.is_fieldwork_on(old_river, trip.local_day(tx.now))
    })

    kept_fieldwork =
      tx.keeps_rule("a team changes nothing but reports", is_supervisor or only_fieldwork)
    proved require kept_fieldwork

    // This one binds supervisors too.
    made_stops_stay = rivers.all_changes(before.rivers, (id, old_row, new_row) => {
      reader = private_rows.read_as(id)
      old_stored = old_row else return true
      old_river = old_stored.read(reader) else return true
      new_stored = new_row else return old_river.is_sample or old_river.settlements.is_empty()
      new_stored.read(reader) is some(new_river)
        and new_river.keeps_made_stops(old_river, trip.local_day(tx.now))
    })

    kept_made_stops = tx.keeps_rule("a stop that has been made stays", made_stops_stay)
    proved require kept_made_stops

    only_added_to = logbook.all_changes(
      before.logbook,
      (key, old_line, _) => old_line is none or not rivers.has(key.0),
    )
    kept_logbook =
      tx.keeps_rule("a logbook is only added to, for as long as its river is there", only_added_to)
    proved require kept_logbook
  }

  // This runs after every change too, and on all the rows when a new release starts. It's checked
  // and not proved, since a proof doesn't know that a new id is unused.
  fn invariants(before: State, after: State, edit checks: saved_state.Checks) {
    ids_differ = after.rivers.all_changes(before.rivers, (_, _, new_row) => {
      stored = new_row else return true
      stored.read(private_rows.read_as(stored.owner)) is some(saved) and saved.has_distinct_ids()
    })

    checks.guard_rule("no two of a river's settlements have the same id", ids_differ)
  }
}

pub fn State.put_river(edit self, id: Str, take changed: River) {
  @rivers.put(id, Private(id, changed))
}
