// What the screens share.
import avatar { Avatar }
import calls { CallError }
import icons { Icon }
import router
import widgets/dialog
import widgets/toasts
import widgets/tooltips
import ../../src/account
import ./sign_in { SignInAgain }

// Goes around every screen, including the sign-in form.
pub view Layout(children: view()) {
  <title>"Kesim"</title>
  if Server.session_ended { <SignInAgain/> }

  // An invisible screen keeps its typing and its scroll position.
  <div class.signed-out={Server.session_ended}>children()</div>
  <dialog.ConfirmDialog/>
  <toasts.ToastList/>
  <tooltips.Tooltips/>

  // The last title wins, and the screen's may be private.
  if Server.session_ended { <title>"Sign in again"</title> }
}

// Goes around the screens that need no account.
pub view Lobby(children: view()) in Layout { <main class="flow narrow">children()</main> }

// Goes around the screens that need an account, and keeps them up to date with colleagues' work.
pub view Shell(children: view()) in Layout {
  live me = await Server.account.me()
  live place = Text(router.segments().first() else "rolls")

  task live { await Server.follow_changes() }

  <div class="shell">
    <header>
      <a class="brand" href="/"><Icon name={icons.scissors}/>"Kesim"</a>
      <nav>
        <a href="/" aria-current={if @place == "rolls" { "page" }}>
          <Icon name={icons.cylinder}/>"Rolls"
        </a>
        if @me.may_manage {
          <a href="/buyers" aria-current={if @place == "buyers" { "page" }}>
            <Icon name={icons.handshake}/>"Buyers"
          </a>
          <a href="/orders" aria-current={if @place == "orders" { "page" }}>
            <Icon name={icons.clipboard_list}/>"Orders"
          </a>
          <a href="/output" aria-current={if @place == "output" { "page" }}>
            <Icon name={icons.chart_column}/>"Output"
          </a>
          <a href="/people" aria-current={if @place == "people" { "page" }}>
            <Icon name={icons.users}/>"People"
          </a>
        }
      </nav>
      <div class="row">
        <a class="me" href="/account" aria-label="Your account">
          <Avatar name={@me.name}/>
          <span class="wide-only">{@me.name} <small>{@me.role.name}</small></span>
        </a>
        <button class="ghost" on.click={Server.sign_out("/")}>"Sign out"</button>
      </div>
    </header>
    <main class="flow">children()</main>
  </div>
}

// An input and its label. If what's typed is refused, Stet puts the reason after the label, inside
// the div.
pub view Field(label: Str, ...input) {<div><label>{label} <input .../></label></div>}

// Takes the place of a query's result until that has come, or says why it hasn't.
pub view Loading(failure: CallError?) {
  if failure is some(error) {
    <p class="alert danger">{error.message}</p>
  } else {
    <div class="skeleton" style.height="16rem"></div>
  }
}
