// The frames that go around the screens.
import avatar { Avatar }
import icons { Icon }
import router
import tab
import widgets/dialog
import widgets/toasts
import widgets/tooltips
import ../../src/account { Me }
import ../../src/attention { Counts }
import ./sign_in { SignInAgain }

// Goes around every screen.
pub view Layout(children: view()) {
  <title>"Tonight's Overflow"</title>
  if Server.session_ended { <SignInAgain/> }

  // An invisible screen keeps its typing and its scroll position.
  <div class.signed-out={Server.session_ended}>children()</div>

  // The last title wins, and the screen's may be private.
  if Server.session_ended { <title>"Sign in again"</title> }
}

// Goes around the screens that need no account.
pub view Plain(children: view()) in Layout { <main class="flow narrow">children()</main> }

// Goes around the screens of someone who has signed in.
pub view Shell(children: view()) in Layout {
  live me = await Server.account.me()
  live counts = await Server.attention.counts()

  task live { await Server.follow_changes() }

  // A desk keeps this tab behind its own booking system, and still has to notice a request.
  task refresh_while_hidden {
    run while not tab.visible

    loop {
      await sleep(30s)
      Server.refresh()
    }
  }

  <div class="shell side">
    <header class="dark">
      <a class="brand" href="/"><Icon name={icons.moon_star}/>"Tonight's Overflow"</a>
      <Menu me={@me} counts={@counts}/>
      <WhoAmI me={@me}/>
    </header>
    <main class="flow">children()</main>
  </div>
  <dialog.ConfirmDialog/>
  <toasts.ToastList/>
  <tooltips.Tooltips/>
  if @counts.requests_to_answer > 0 {
    <title>"{@counts.requests_to_answer.with_noun("request", "requests")} to answer"</title>
  }
}

view WhoAmI(me: Me) {
  <div class="row whoami">
    <a href="/account" aria-label="Your account">
      <Avatar name={me.name}/>
      <span class="wide-only">
        <bdi>{me.name}</bdi> <small><bdi>{me.hotel_name else "No desk"}</bdi></small>
      </span>
    </a>
    <button
      class="ghost icon"
      aria-label="Sign out"
      data-tip="Sign out"
      on.click={Server.sign_out("/")}
    >
      <Icon name={icons.log_out}/>
    </button>
  </div>
}

view Menu(me: Me, counts: Counts) {
  <nav>
    <NavLink section="" href="/"><Icon name={icons.layout_list}/>"Board"</NavLink>
    if me.hotel_name is not none {
      <NavLink section="overflow" href="/overflow">
        <Icon name={icons.luggage}/>"Overflow" <Count count={counts.parties_to_place}/>
      </NavLink>
      <NavLink section="rooms" href="/rooms">
        <Icon name={icons.bed_double}/>"Our rooms" <Count count={counts.requests_to_answer}/>
      </NavLink>
      <NavLink section="ledger" href="/ledger">
        <Icon name={icons.book_open}/>"Ledger"
      </NavLink>
    }
    if me.is_coordinator {
      <NavLink section="hotels" href="/hotels"><Icon name={icons.hotel}/>"Hotels"</NavLink>
      <NavLink section="people" href="/people"><Icon name={icons.users}/>"People"</NavLink>
    }
  </nav>
}

view NavLink(section: Str, children: view(), ...a) {
  <a aria-current={if (router.segments().first() else "") == section { "page" }} ...>
    children()
  </a>
}

view Count(count: Int) {
  if count > 0 { <span class="count">"{count}"</span> }
}
