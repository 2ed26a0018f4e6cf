// The first screen. A supervisor sees every river here, and a team member goes on to their own.
import editing { Draft }
import icons { Icon }
import router
import widgets/dialog
import ../../share/trip { Trip }
import ../../src/account
import ../../src/board { Board }
import ../../src/rivers
import ../../src/sample
import ./figures { Totals }
import ./layout { Shell }
import ./river_card { RiverCard }
import ./samples
import ./trip_fields { TripFields }

view HomeScreen() at "/" in Shell {
  live me = await Server.account.me()
  live boards = await Server.board.all()

  if @me.role is not :team {
    <Overview boards={@boards}/>
  } else if @boards.first() is some(own) {
    <GoToBoard id={own.id}/>
  } else {
    <h1>"Welcome, {@me.name}"</h1>
    <p class="empty">
      "You aren't on a river yet. Its board will open here once a supervisor puts you on one."
    </p>
  }
}

view GoToBoard(id: Text) {
  task go { router.replace("/rivers/{id}/board") }
}

view Overview(boards: List<Board>) {
  live counted = samples.counted(boards)
  live awaiting = @counted.count(it => it.plan.awaits_approval)
  var is_adding = false

  <title>"Rivers"</title>
  <header>
    <hgroup>
      <h1>"Rivers"</h1>
      if @awaiting > 0 {
        <p>"{@awaiting.with_noun("return trip awaits", "return trips await")} approval."</p>
      }
    </hgroup>
    <button on.click={@is_adding = true}><Icon name={icons.plus}/>"Add a river"</button>
  </header>
  if boards.is_empty() {
    <div class="empty">
      <p>"There are no rivers yet. Add one, list its settlements, and then invite its team."</p>
      <button on.click={await Server.sample.load()}>"Load sample rivers"</button>
    </div>
  } else {
    <Totals rows={@counted.flat_map(it => it.rows)}/>
    <ul class="river-cards">
      for shown in boards { <RiverCard shown={shown}/> }
    </ul>
  }
  if @is_adding { <NewRiverDialog on.close={@is_adding = false}/> }
}

view NewRiverDialog(on.close) {
  var draft = Draft<Trip>.blank()

  <dialog.AlertDialog aria-label="New river" on.close={on.close()}>
    <h2>"New river"</h2>
    <form
      edits={edit @draft}
      key={1}
      on.submit={
        id = await Server.rivers.add(form)
        router.push("/rivers/{id}/setup")
      }
    >
      <TripFields draft={edit @draft}/>
      <footer>
        <button type="button" on.click={on.close()}>"Cancel"</button>
        <button class="primary">"Add the river"</button>
      </footer>
    </form>
  </dialog.AlertDialog>
}
