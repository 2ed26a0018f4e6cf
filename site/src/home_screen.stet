// The first screen, which lists the rivers.
import editing { Draft }
import icons { Icon }
import router
import widgets/dialog
import ../../share/trip { Trip }
import ../../src/account
import ../../src/rivers
import ./layout { Shell }
import ./trip_fields { TripFields }

view HomeScreen() at "/" in Shell {
  live me = await Server.account.me()
  live listed = await Server.rivers.list()
  var is_adding = false

  <title>"Rivers"</title>
  <header>
    <h1>"Rivers"</h1>
    if @me.role is not :team {
      <button on.click={@is_adding = true}><Icon name={icons.plus}/>"Add a river"</button>
    }
  </header>
  <ul class="list">
    for river in @listed {
      <li><h2><a href="/rivers/{river.id}/board">{river.trip.river}</a></h2></li>
    }
  </ul>
  if @is_adding { <NewRiverDialog on.close={@is_adding = false}/> }
}

view NewRiverDialog(on.close) {
  var draft = Draft<Trip>.blank()

  <dialog.Dialog aria-label="New river" on.close={on.close()}>
    <h2>"New river"</h2>
    <form
      edits={edit @draft}
      key={1}
      on.submit={
        id = await Server.rivers.add(form)
        router.push("/rivers/{id}/setup")
      }
    >
      <TripFields draft={edit @draft}/>
      <footer>
        <button type="button" on.click={on.close()}>"Cancel"</button>
        <button class="primary">"Add the river"</button>
      </footer>
    </form>
  </dialog.Dialog>
}
