// What the screens share.
import avatar { Avatar }
import icons { Icon }
import router
import widgets/dialog
import widgets/toasts
import ../../src/account
import ../../src/board
import ./outbox_panel { OutboxPanel }
import ./sign_in { SignInAgain }

// Goes around every screen.
pub view Layout(children: view()) {
  <title>"Catch Them Going Downriver"</title>
  if Server.session_ended { <SignInAgain/> }

  // An invisible screen keeps its typing and its scroll position.
  <div class.signed-out={Server.session_ended}>children()</div>
  <dialog.ConfirmDialog/>
  <toasts.ToastList/>

  // The last title wins, and the screen's may be private.
  if Server.session_ended { <title>"Sign in again"</title> }
}

// Goes around the screens that a visitor can see.
pub view Doorway(children: view()) in Layout { <Welcome>children()</Welcome> }

pub view Welcome(children: view()) {
  <div class="doorway">
    <aside>
      <Icon name={icons.ship}/>
      <p class="motto">"Catch them going downriver"</p>
      <p>"Who was away when the census boat called, and where to stop again on the way back."</p>
    </aside>
    <main class="flow narrow">children()</main>
  </div>
}

// Goes around the screens that need an account.
pub view Shell(children: view()) in Layout {
  live me = await Server.account.me()

  // Shows what other people have done meanwhile.
  task live { await Server.follow_changes() }

  <div class="shell">
    <header>
      if @me.river_id is some(id) {
        <HoldBoard id={id}/>
        <Brand href="/rivers/{id}/board"/>
      } else {
        <Brand href="/"/>
      }
      if @me.role is not :team { <SupervisorNav/> }
      <div class="row">
        <a class="me" href="/account" aria-label="Your account">
          <Avatar name={@me.name}/><span class="wide-only">{@me.name}</span>
        </a>
        <button class="ghost small" on.click={Server.sign_out("/")}>"Sign out"</button>
      </div>
    </header>
    <main class="flow">
      <OutboxPanel/>
      children()
    </main>
  </div>
}

view Brand(...a) {<a class="brand" ...><Icon name={icons.ship}/>"Downriver"</a>}

// With no signal, a screen opens only if the page is already holding its queries' results. So a
// team's board is held on every screen.
view HoldBoard(id: Text) { live _board = Server.board.get(id) }

view SupervisorNav() {
  live section = router.segments().first() else "rivers"

  <nav>
    <a href="/" aria-current={if @section == "rivers" { "page" }}>
      <Icon name={icons.waves}/>"Rivers"
    </a>
    <a href="/no-report" aria-current={if @section == "no-report" { "page" }}>
      <Icon name={icons.radio}/>"No report"
    </a>
    <a href="/people" aria-current={if @section == "people" { "page" }}>
      <Icon name={icons.users}/>"People"
    </a>
  </nav>
}

// An input and its label. If what's typed is refused, Stet puts the reason after the label, inside
// the div.
pub view Field(label: Str, ...input) {<div><label>{label} <input .../></label></div>}
