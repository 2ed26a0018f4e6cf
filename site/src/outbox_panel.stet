// Sends what's in the outbox, and shows whatever hasn't reached the server.
import icons { Icon }
import ../../share/dispatch { EntryId }
import ../../src/board { BoardRow }
import ./figures { describe }
import ./outbox { Letter }
import ./recount

pub view OutboxPanel() {
  task deliver {
    restart on outbox.waiting

    outbox.deliver_all()
  }

  if not outbox.waiting.is_empty() { <WaitingNotice/> }
  for letter in outbox.refused { <RefusedLetter letter={letter}/> }
}

view WaitingNotice() {
  // On a good connection the letter has gone before this would be read.
  var is_slow = not Window.is_online()

  task notice_delay {
    await sleep(2s)
    @is_slow = true
  }

  if not @is_slow { return }

  // This line stays in view as the page scrolls. The list would cover too much of a phone.
  <p class="alert warning unsent" role="status">
    <Icon name={icons.cloud_off}/>
    <strong>"{outbox.waiting.size.with_noun("entry", "entries")} waiting for a connection"</strong>
  </p>
  <div class="outbox waiting">
    <div>
      for letter in outbox.waiting { <p>"{letter.place_name}: {describe(letter.sent.entry)}"</p> }
      <small>
        "They're kept on this device. Leave this page open, and they'll be sent when there's a signal."
      </small>
    </div>
  </div>
}

// One that was overtaken is shown beside the entry that got there first, and can take its place.
view RefusedLetter(letter: Letter) {
  live shown = Server.board.get(letter.sent.river_id)
  live row = @shown?.rows.first_where(it => it.id == letter.sent.settlement_id)

  // A report may have been written before its writer knew of a visit.
  fn send_again(follows: EntryId) {
    if letter.sent.entry is :report(tally) and @row is some(row) {
      if not await recount.confirm(outbox.as_entered(row), tally) { return }
    }

    outbox.send_again(letter.id, follows)
  }

  refusal = letter.refusal else return

  <div class="alert danger outbox" role="alert">
    <Icon name={icons.triangle_alert}/>
    <div>
      <strong>"Your entry for {letter.place_name} wasn't saved"</strong>
      <p>{refusal.message}</p>
      <p>"Yours: {describe(letter.sent.entry)}"</p>
      if refusal.is_overtaken and @row is some(row) { <p>"On the board: {describe_row(row)}"</p> }
      <div class="row">
        if not refusal.is_overtaken {
          <button class="small" on.click={await send_again(letter.sent.follows)}>
            "Try again"
          </button>
        } else if @row is some(row) {
          <button class="small" on.click={await send_again(row.last_entry_id)}>
            "Send mine anyway"
          </button>
        }
        <button class="small" on.click={outbox.discard(letter.id)}>"Discard mine"</button>
      </div>
    </div>
  </div>
}

fn describe_row(row: BoardRow) -> Text {
  tally = row.tally else return "no report"
  found = row.found else return describe(:report(tally))
  "{describe(:report(tally))}; {describe(:second_visit(found))}"
}
