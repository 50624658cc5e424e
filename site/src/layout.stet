// What the screens share.
import avatar { Avatar }
import icons { Icon }
import router
import widgets/dialog
import widgets/menus
import widgets/toasts
import widgets/tooltips
import ../../src/account
import ./sign_in { SignInAgain }

// Goes around every screen.
pub view Layout(children: view()) {
  <title>"Edit Time"</title>
  if Server.session_ended { <SignInAgain/> }

  // An invisible screen keeps its typing and its scroll position.
  <div class.signed-out={Server.session_ended}>children()</div>
  <dialog.ConfirmDialog/>
  <toasts.ToastList/>
  <tooltips.Tooltips/>

  // The last title wins, and the screen's may be private.
  if Server.session_ended { <title>"Sign in again"</title> }
}

// Goes around the screens that need no account.
pub view Plain(children: view()) in Layout { <main class="flow narrow">children()</main> }

// Goes around the newsroom's screens, and keeps them up to date with everyone's changes.
pub view Shell(children: view()) in Layout {
  live me = await Server.account.me()

  task live { await Server.follow_changes() }

  <div class="shell">
    <header>
      <a class="brand" href="/"><Icon name={icons.clapperboard}/>"Edit Time"</a>
      <nav>
        <a href="/" aria-current={current("")}><Icon name={icons.list_ordered}/>"Lineup"</a>
        <a href="/log" aria-current={current("log")}><Icon name={icons.scroll_text}/>"Log"</a>
        <a href="/wall" class="wide-only"><Icon name={icons.tv}/>"Wall display"</a>
        if @me.duties.has(:plan_day) {
          <a href="/plan" aria-current={current("plan")}><Icon name={icons.calendar}/>"Day plan"</a>
          <a href="/people" aria-current={current("people")}><Icon name={icons.users}/>"People"</a>
        }
      </nav>
      <AccountMenu me={@me}/>
    </header>
    <main class="flow">children()</main>
  </div>
}

fn current(screen: Str) -> Literal? {
  if (router.segments().first() else "") == screen { "page" } else { none }
}

view AccountMenu(me: account.Me) {
  <menus.Menu aria-label="Account menu" class="ghost account">
    view label() {
      <Avatar name={me.name}/>
      <span class="wide-only">{me.name}<small>{me.role.name}</small></span>
    }
    <menus.MenuLink href="/account">"Your account"</menus.MenuLink>
    <menus.MenuItem on.click={Server.sign_out("/")}>"Sign out"</menus.MenuItem>
  </menus.Menu>
}

// An input and its label. If what's typed is refused, Stet puts the reason after the label, inside
// the div.
pub view Field(label: Str, ...input) {<div><label>{label} <input .../></label></div>}
