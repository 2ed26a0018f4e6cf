// A boat is mostly out of signal. So each entry is first stored on the device, and is sent from
// there, oldest first, whenever there's a connection.
import calls { CallError }
import json { Json }
import page
import storage
import widgets/toasts
import ../../share/dispatch { Dispatch, Entry, EntryId }
import ../../src/board { BoardRow }
import ../../src/reports

pub data Refusal { message: Text, is_overtaken: Bool }

// A letter that's refused stays until its writer sends it again or discards it.
pub data Letter { key id: Text, sent: Dispatch, place_name: Text, refusal: Refusal? = none }

pub Refusal is Json

// A letter may outlast the release that wrote it, so this records the versions of what's in it.
pub Letter is Json { is_saved = true }

live stored = storage.slot("outbox", List<Letter>(), area: :unsent)

pub live waiting = @stored.value.filter(letter => letter.refusal is none)
pub live refused = @stored.value.filter(letter => letter.refusal is not none)

// What the server has taken from this tab. The signal may fail before the board hears of it.
var delivered: List<Dispatch> = []

// `entered` is the settlement's row as its form now has it. A new report takes the place of one
// that was refused, and so does a new count of a visit.
pub fn post(river_id: Str, entered: BoardRow, entry: Entry, footing: Footing) {
  follows = footing.entry_to_follow(entered)
  sent = Dispatch { id: page.uuid(), follows, river_id, settlement_id: entered.id, entry }
  @stored.change(letters => {
    letters.retain(it => it.refusal is none or not replaces(sent, it.sent))
    letters.push(Letter { id: sent.id, sent, place_name: entered.place.name })
  })
}

fn replaces(later: Dispatch, earlier: Dispatch) -> Bool {
  later.settlement_id == earlier.settlement_id
    and (later.entry is :second_visit(_)) == (earlier.entry is :second_visit(_))
}

pub fn discard(id: Str) { @stored.change(letters => letters.retain(it => it.id != id)) }

pub fn has_waiting(row: BoardRow) -> Bool { @waiting.any(it => it.sent.settlement_id == row.id) }

// The board says "Sent" of such a row, since its figures are out of date.
pub fn is_sent_but_not_on_board(row: BoardRow) -> Bool {
  @delivered.any(sent => goes_on_top_of(sent, row))
}

// Runs until nothing is waiting. A letter may be sent twice, which the server allows for.
pub action deliver_all() {
  skip if running

  while @waiting.first() is some(letter) { await deliver(copy letter.sent) }
}

fn deliver(sent: Dispatch) {
  await Server.reports.submit(sent) catch error {
    if error.kind is :unreachable | :uncertain | :signed_out {
      await sleep(10s)
    } else {
      set_aside(sent, error)
      toasts.show("An entry wasn't saved. The top of the page says why.", kind: :error)
    }

    return
  }

  @delivered.push(sent)
  discard(sent.id)
}

// ## Which entry a new one follows
// The server takes an entry only if the one that it `follows` is still the settlement's last. So to
// replace nothing unseen, an entry follows the last one that its writer was shown:
// 1. A form shows the board's row with this device's later entries on top, by `as_entered`.
// 2. It notes its `Footing` as it opens, which then gives its entry the one to follow.
// 3. If a letter is refused, `set_aside` takes it out from under those that were written on top of
//    it, and `send_again` puts it back.

// The row with what's been entered for it since, so that a form goes on from there.
pub fn as_entered(take row: BoardRow) -> BoardRow {
  for sent in @delivered {
    if goes_on_top_of(sent, row) { enter(edit row, sent) }
  }

  for letter in @waiting {
    if letter.sent.settlement_id == row.id { enter(edit row, letter.sent) }
  }

  row
}

fn goes_on_top_of(sent: Dispatch, row: BoardRow) -> Bool {
  sent.settlement_id == row.id and sent.follows == row.last_entry_id
}

fn enter(edit row: BoardRow, sent: Dispatch) {
  row.last_entry_id = sent.id
  match sent.entry {
    :report(tally) => row.tally = tally
    :withdrawal => row.tally = none
    :second_visit(found) => row.found = found
  }
}

// What a form's writer knew of when it opened. `shown` is the entry whose figures it had, and
// `fallbacks` are those that the row goes back to if waiting ones are refused. Someone else's entry
// that's hidden behind a waiting one is in neither.
pub type Footing { shown: EntryId, fallbacks: List<EntryId> }

pub fn footing_on(row: BoardRow) -> Footing {
  here = @waiting.filter(letter => letter.sent.settlement_id == row.id)
  Footing {
    shown: as_entered(row).last_entry_id,
    fallbacks: here.map(letter => letter.sent.follows),
  }
}

// If the row has moved on to an entry that the writer didn't know of, theirs still follows the one
// that they were shown. The server then refuses it, and they choose between the two.
fn Footing.entry_to_follow(self, entered: BoardRow) -> EntryId {
  if @fallbacks.has(entered.last_entry_id) { entered.last_entry_id } else { @shown }
}

fn set_aside(sent: Dispatch, error: CallError) {
  refusal = Refusal { message: error.message, is_overtaken: error.code == dispatch.overtaken }
  @stored.change(letters => {
    for edit letter in letters {
      if letter.id == sent.id { letter.refusal = refusal }

      // A letter that was written on top of this one now follows what this did.
      if letter.sent.follows == sent.id { letter.sent.follows = sent.follows }
    }
  })
}

// Has a refused letter wait its turn again, to go on top of the entry `follows`.
pub fn send_again(id: Str, follows: EntryId) {
  @stored.change(letters => {
    at = letters.find_where(it => it.id == id) else return
    letters[at].refusal = none
    letters[at].sent.follows = follows

    // This undoes what `set_aside` did to the letters that were written on top of it.
    resent = copy letters[at].sent
    for edit later in letters[at + 1..] {
      if later.sent.settlement_id == resent.settlement_id and later.sent.follows == follows {
        later.sent.follows = resent.id
      }
    }
  })
}
