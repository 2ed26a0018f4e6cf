// Sends what's in the outbox, and shows whatever hasn't reached the server.
import icons { Icon }
import ../../src/board { BoardRow }
import ./figures { describe }
import ./outbox { Letter }

pub view OutboxPanel() {
  task deliver {
    restart on outbox.waiting

    outbox.deliver_all()
  }

  if not outbox.waiting.is_empty() { <WaitingNotice/> }
  for letter in outbox.refused { <RefusedLetter letter={letter}/> }
}

view WaitingNotice() {
  // On a good connection the letter has gone before this would be read.
  var is_slow = not Window.is_online()

  task notice_delay {
    await sleep(2s)
    @is_slow = true
  }

  if not @is_slow { return }

  // This line stays in view as the page scrolls. The list would cover too much of a phone.
  <p class="alert warning unsent" role="status">
    <Icon name={icons.cloud_off}/>
    <strong>"{outbox.waiting.size.with_noun("entry", "entries")} waiting for a connection"</strong>
  </p>
  <div class="outbox waiting">
    <div>
      for letter in outbox.waiting { <p>"{letter.place_name}: {describe(letter.sent.entry)}"</p> }
      <small>
        "They're kept on this device. Leave this page open, and they'll be sent when there's a signal."
      </small>
    </div>
  </div>
}

view RefusedLetter(letter: Letter) {
  refusal = letter.refusal else return

  <div class="alert danger outbox" role="alert">
    <Icon name={icons.triangle_alert}/>
    <div>
      <strong>"Your entry for {letter.place_name} wasn't saved"</strong>
      <p>{refusal.message}</p>
      <p>"Yours: {describe(letter.sent.entry)}"</p>
      if refusal.is_overtaken {
        <Overrule letter={letter}/>
      } else {
        <div class="row">
          <button class="small" on.click={outbox.send_again(letter.id, letter.sent.follows)}>
            "Try again"
          </button>
          <button class="small" on.click={outbox.discard(letter.id)}>"Discard mine"</button>
        </div>
      }
    </div>
  </div>
}

// Shows the entry that got there first, and lets the person put theirs in its place.
view Overrule(letter: Letter) {
  live shown = Server.board.get(letter.sent.river_id)
  live row = @shown?.rows.first_where(it => it.id == letter.sent.settlement_id)

  if @row is some(row) { <p>"On the board: {describe_row(row)}"</p> }
  <div class="row">
    if @row is some(row) {
      <button class="small" on.click={outbox.send_again(letter.id, row.last_entry_id)}>
        "Send mine anyway"
      </button>
    }
    <button class="small" on.click={outbox.discard(letter.id)}>"Discard mine"</button>
  </div>
}

fn describe_row(row: BoardRow) -> Text {
  tally = row.tally else return "no report"
  found = row.found else return describe(:report(tally))
  "{describe(:report(tally))}; {describe(:second_visit(found))}"
}
