// The frames that go around the screens.
import avatar { Avatar }
import icons { Icon }
import router
import widgets/dialog
import widgets/toasts
import widgets/tooltips
import ./sign_in { SignInAgain }
import ../../src/account

// Goes around every screen.
pub view Layout(children: view()) {
  <title>"Helium Credit"</title>
  if Server.session_ended { <SignInAgain/> }

  // An invisible screen keeps its typing and its scroll position.
  <div class.signed-out={Server.session_ended}>children()</div>
  <dialog.ConfirmDialog/>
  <toasts.ToastList class.signed-out={Server.session_ended}/>
  <tooltips.Tooltips delay={50ms}/>

  // The last title wins, and the screen's may be private.
  if Server.session_ended { <title>"Sign in again"</title> }
}

// Goes around the screens that a visitor can see.
pub view Doorway(children: view()) in Layout {
  <Centered>children()</Centered>
}

pub view Centered(children: view()) {
  <div class="doorway"><main class="stack">children()</main></div>
}

// Goes around the screens that need an account.
pub view Shell(children: view()) in Layout {
  live me = await Server.account.me()

  task live { await Server.follow_changes() }

  <div class="shell side">
    <header>
      <a class="brand" href="/"><Logo/>"Helium Credit"</a>
      <Navigation me={@me}/>
      <div class="row whoami">
        <a href="/account" aria-label="Your account">
          <Avatar name={@me.name}/>
          <span class="wide-only">{@me.name}</span>
        </a>
        <button
          class="ghost icon"
          aria-label="Sign out"
          data-tip="Sign out"
          on.click={Server.sign_out("/")}
        >
          <Icon name={icons.log_out}/>
        </button>
      </div>
    </header>
    <main class="flow">children()</main>
  </div>
}

view Navigation(me: account.Me) {
  <nav>
    <a href="/" aria-current={current([])}><Icon name={icons.chart_line}/>"Overview"</a>
    for lab in me.labs {
      <a href="/labs/{lab.id}" aria-current={current(["labs", lab.id])}>
        <Icon name={icons.magnet}/>{lab.name}
      </a>
    }
    if me.has_books and (me.role is :facility_manager or not me.labs.is_empty()) {
      <a href="/months" aria-current={current(["months"])}>
        <Icon name={icons.receipt_text}/>"Bills"
      </a>
    }
    if me.role is :facility_manager {
      if me.has_books {
        <a href="/labs" aria-current={current(["labs"])}>
          <Icon name={icons.flask_conical}/>"Labs"
        </a>
      }
      <a href="/people" aria-current={current(["people"])}><Icon name={icons.users}/>"People"</a>
      if me.has_books {
        <a href="/settings" aria-current={current(["settings"])}>
          <Icon name={icons.settings}/>"Settings"
        </a>
      }
    }
  </nav>
}

// The `aria-current` of a link to the part of the app whose addresses begin with `path`.
fn current(path: List<Text>) -> Literal? {
  segments = router.segments()
  is_inside = segments.size >= path.size and segments[..path.size] == path
  if is_inside and path.is_empty() == segments.is_empty() { "page" } else { none }
}

// Helium's square in the periodic table.
pub view Logo() { <span class="logo" aria-hidden="true"></span> }
