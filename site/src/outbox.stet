// A boat is mostly out of signal. So each entry is first stored on the device, and is sent from
// there, oldest first, whenever there's a connection.
import calls { CallError }
import json { Json }
import storage
import widgets/toasts
import ../../share/dispatch { Dispatch, EntryId }
import ../../src/board { BoardRow }
import ../../src/reports

pub data Refusal { message: Text, is_overtaken: Bool }

// A letter that's refused stays until its writer sends it again or discards it.
pub data Letter { key id: Text, sent: Dispatch, place_name: Text, refusal: Refusal? = none }

pub Refusal is Json

// A letter may outlast the release that wrote it, so this records the versions of what's in it.
pub Letter is Json { is_saved = true }

live stored = storage.slot("outbox", List<Letter>(), area: :unsent)

pub live waiting = @stored.value.filter(letter => letter.refusal is none)
pub live refused = @stored.value.filter(letter => letter.refusal is not none)

// What the server has taken from this tab. The signal may fail before the board hears of it.
var delivered: List<Dispatch> = []

// A new report takes the place of one that was refused, and so does a new count of a visit.
pub fn post(sent: Dispatch, place_name: Str) {
  @stored.change(letters => {
    letters.retain(it => it.refusal is none or not replaces(sent, it.sent))
    letters.push(Letter { id: sent.id, sent, place_name })
  })
}

fn replaces(later: Dispatch, earlier: Dispatch) -> Bool {
  later.settlement_id == earlier.settlement_id
    and (later.entry is :second_visit(_)) == (earlier.entry is :second_visit(_))
}

// Has a refused letter wait its turn again, to go on top of the entry `follows`.
pub fn send_again(id: Str, follows: EntryId) {
  @stored.change(letters => {
    at = letters.find_where(it => it.id == id) else return
    letters[at].refusal = none
    letters[at].sent.follows = follows

    // This undoes what `set_aside` did to the letters that were written on top of it.
    resent = copy letters[at].sent
    for edit later in letters[at + 1..] {
      if later.sent.settlement_id == resent.settlement_id and later.sent.follows == follows {
        later.sent.follows = resent.id
      }
    }
  })
}

pub fn discard(id: Str) { @stored.change(letters => letters.retain(it => it.id != id)) }

pub fn has_waiting(row: BoardRow) -> Bool { @waiting.any(it => it.sent.settlement_id == row.id) }

pub fn has_unshown(row: BoardRow) -> Bool { @delivered.any(it => comes_next(it, row)) }

fn comes_next(sent: Dispatch, row: BoardRow) -> Bool {
  sent.settlement_id == row.id and sent.follows == row.last_entry_id
}

// The row with what's been entered for it since, so that a form goes on from there.
pub fn as_entered(take row: BoardRow) -> BoardRow {
  for sent in @delivered {
    if comes_next(sent, row) { enter(edit row, sent) }
  }

  for letter in @waiting {
    if letter.sent.settlement_id == row.id { enter(edit row, letter.sent) }
  }

  row
}

// The entry that `as_entered` ends with, and then those that it falls back to if waiting ones are
// refused. It leaves out an entry on the board that's hidden behind a waiting one.
pub fn entries_behind(row: BoardRow) -> List<EntryId> {
  var ids: List<EntryId> = [as_entered(row).last_entry_id]
  for letter in @waiting {
    if letter.sent.settlement_id == row.id { ids.push(letter.sent.follows) }
  }

  ids
}

fn enter(edit row: BoardRow, sent: Dispatch) {
  row.last_entry_id = sent.id
  match sent.entry {
    :report(tally) => row.tally = tally
    :withdrawal => row.tally = none
    :second_visit(found) => row.found = found
  }
}

// Runs until nothing is waiting. A letter may be sent twice, which the server allows for.
pub action deliver_all() {
  skip if running

  while @waiting.first() is some(letter) { await deliver(copy letter.sent) }
}

fn deliver(sent: Dispatch) {
  await Server.reports.submit(sent) catch error {
    if error.kind is :unreachable | :uncertain | :signed_out {
      await sleep(10s)
    } else {
      set_aside(sent, error)
      toasts.show("An entry wasn't saved. The top of the page says why.", kind: :error)
    }

    return
  }

  @delivered.push(sent)
  discard(sent.id)
}

fn set_aside(sent: Dispatch, error: CallError) {
  refusal = Refusal { message: error.message, is_overtaken: error.code == dispatch.overtaken }
  @stored.change(letters => {
    for edit letter in letters {
      if letter.id == sent.id { letter.refusal = refusal }

      // A letter that was written on top of this one now follows what this did.
      if letter.sent.follows == sent.id { letter.sent.follows = sent.follows }
    }
  })
}
