// A boat is mostly out of signal. So each entry is first stored on the device, and is sent from
// there, oldest first, whenever there's a connection.
import calls { CallError }
import json { Json }
import storage
import widgets/toasts
import ../../share/dispatch { Dispatch }
import ../../src/board { BoardRow }
import ../../src/reports

pub data Refusal { message: Text, is_overtaken: Bool }

// A letter that's refused stays until its writer sends it again or discards it.
pub data Letter { key id: Text, sent: Dispatch, place_name: Text, refusal: Refusal? = none }

pub Refusal is Json
pub Letter is Json

live stored = storage.slot("outbox", List<Letter>(), area: :unsent)

pub live waiting = @stored.value.filter(letter => letter.refusal is none)
pub live refused = @stored.value.filter(letter => letter.refusal is not none)

// This replaces any letter about the same settlement that was refused.
pub fn post(sent: Dispatch, place_name: Str) {
  @stored.change(letters => {
    letters.retain(it => it.refusal is none or it.sent.settlement_id != sent.settlement_id)
    letters.push(Letter { id: sent.id, sent, place_name })
  })
}

pub fn discard(id: Str) { @stored.change(letters => letters.retain(it => it.id != id)) }

pub fn has_waiting(row: BoardRow) -> Bool { @waiting.any(it => it.sent.settlement_id == row.id) }

// The row with what's been entered for it since, so that a form goes on from there.
pub fn as_entered(take row: BoardRow) -> BoardRow {
  for letter in @waiting {
    if letter.sent.settlement_id != row.id { continue }
    row.last_entry_id = letter.id
    match letter.sent.entry {
      :report(tally) => row.tally = tally
      :withdrawal => row.tally = none
      :second_visit(found) => row.found = found
    }
  }

  row
}

// Runs until nothing is waiting. A letter may be sent twice, which the server allows for.
pub action deliver_all() {
  skip if running

  while @waiting.first() is some(letter) { await deliver(copy letter.sent) }
}

fn deliver(sent: Dispatch) {
  await Server.reports.file(sent) catch error {
    if error.kind is :unreachable | :uncertain | :signed_out {
      await sleep(10s)
    } else {
      set_aside(sent, error)
      toasts.show("An entry wasn't saved. The top of the page says why.", kind: :error)
    }

    return
  }

  discard(sent.id)
}

fn set_aside(sent: Dispatch, error: CallError) {
  refusal = Refusal { message: error.message, is_overtaken: error.code == dispatch.overtaken }
  @stored.change(letters => {
    for edit letter in letters {
      if letter.id == sent.id { letter.refusal = refusal }

      // A letter that was written on top of this one now follows what this did.
      if letter.sent.follows == sent.id { letter.sent.follows = sent.follows }
    }
  })
}
